// Walks a folder as a sync daemon would, reading each .syncignore on the way, and prints what it
// would copy. Symbolic links count as files, and aren't followed into folders. With
// --copy-lists, the lists themselves are included unless a final line matches them.
#define _GNU_SOURCE
#include <dirent.h>
#include <err.h>
#include <errno.h>
#include <fcntl.h>
#include <limits.h>
#include <stdio.h>
#include <stdlib.h>
#include <string.h>
#include <sys/stat.h>
#include <unistd.h>

#include "pathskip.h"

#define LIST_NAME ".syncignore"

static pathskip_Bytes bytes(const char *text) {
  return (pathskip_Bytes){.data = (const uint8_t *)text, .size = strlen(text)};
}

// Anyone may name a file or write a list, and a control character could fake or hide a line of the
// report. So those are printed in octal, as in \012.
static void show(FILE *out, pathskip_Bytes text) {
  for (size_t i = 0; i < text.size; i++) {
    uint8_t byte = text.data[i];
    if (byte < ' ' || byte == 0x7f) {
      fprintf(out, "\\%03o", byte);
    } else {
      putc(byte, out);
    }
  }
}

static _Noreturn void stop(const char *path, const char *why) {
  fputs("syncwalk: ", stderr);
  show(stderr, bytes(path));
  fprintf(stderr, ": %s\n", why);
  exit(1);
}

// The caller frees the result. A path that's too long for the system to open couldn't be copied.
static char *join(const char *folder, const char *name) {
  char *path;
  if (asprintf(&path, "%s%s%s", folder, *folder ? "/" : "", name) < 0) stop(name, strerror(errno));
  if (strlen(path) >= PATH_MAX) stop(path, strerror(ENAMETOOLONG));
  return path;
}

// Going on without a list could copy files that were meant to stay private, so the walk ends.
static _Noreturn void refuse(const char *path, const pathskip_Refusal *refusal) {
  pathskip_Text why = pathskip_explain(refusal);
  char message[200];
  snprintf(message, sizeof message, "%.*s", (int)why.size, why.data);
  pathskip_drop_Text(&why);
  stop(path, message);
}

static void report(const char *verdict, const char *path, pathskip_LineOrNone cited) {
  printf("%-7s ", verdict);
  show(stdout, bytes(*path ? path : "."));
  if (cited.is_some) {
    pathskip_Line line = cited.value;
    printf("  (");
    show(stdout, line.folder);
    printf("%s" LIST_NAME ":%lld: ", line.folder.size > 0 ? "/" : "", (long long)line.number);
    show(stdout, line.text);
    putchar(')');
  }
  putchar('\n');
}

// A folder that's being walked. Any name on its path could become a link at any moment, so the path
// is never given to the system. What's in the folder is reached by one name from its descriptor.
typedef struct Folder {
  struct Folder *parent;  // NULL for the top, which is the current folder.
  const char *path, *name;
  int descriptor;

  // These tell it from a folder that has taken its place.
  dev_t device;
  ino_t inode;
  bool was_closed;
  struct statx_timestamp birth;  // This is only known if it was closed.
} Folder;

// What a folder has in place of a descriptor. One that has gone stays gone, since if it came back
// its entries would be judged without its list.
enum { NOT_OPEN = -1, GONE = -2 };

// A new folder may get the inode number of one that was deleted, unless that's still open. This
// gives 0 where the system doesn't say when a folder was made.
static struct statx_timestamp birth_of(int descriptor) {
  struct statx status;
  bool is_known = statx(descriptor, "", AT_EMPTY_PATH, STATX_BTIME, &status) == 0 &&
                  (status.stx_mask & STATX_BTIME);
  return is_known ? status.stx_btime : (struct statx_timestamp){0};
}

// Folders may be nested more deeply than files may be open. So if that's why a call has just
// failed, this closes the shallowest open folder above the given one, and returns true.
static bool make_room(Folder *folder) {
  if (errno != EMFILE) return false;
  Folder *shallowest = folder;
  while (shallowest->parent && shallowest->parent->descriptor >= 0) shallowest = shallowest->parent;
  if (shallowest == folder) return false;

  shallowest->was_closed = true;
  shallowest->birth = birth_of(shallowest->descriptor);
  close(shallowest->descriptor);
  shallowest->descriptor = NOT_OPEN;
  return true;
}

static int open_in(Folder *folder, const char *name, int flags) {
  int descriptor;
  do descriptor = openat(folder->descriptor, name, flags);
  while (descriptor < 0 && make_room(folder));
  return descriptor;
}

static bool is_replaced(const Folder *folder, const struct stat *opened) {
  // Opening a folder for the first time may mount another device on it.
  if (opened->st_dev != folder->device) return folder->was_closed;
  if (opened->st_ino != folder->inode) return true;
  if (!folder->was_closed) return false;

  struct statx_timestamp birth = birth_of(folder->descriptor);
  return birth.tv_sec != folder->birth.tv_sec || birth.tv_nsec != folder->birth.tv_nsec;
}

// Opens the very folder that was found, unless it's open already. Returns false if it has gone.
static bool enter(Folder *folder) {
  if (folder->descriptor != NOT_OPEN) return folder->descriptor != GONE;
  folder->descriptor = GONE;
  if (!enter(folder->parent)) return false;

  // O_PATH needs no right to list the folder, whose own list may yet have it skipped.
  int descriptor = open_in(folder->parent, folder->name, O_PATH | O_DIRECTORY | O_NOFOLLOW);
  if (descriptor < 0 && errno == ENOENT) return false;

  struct stat opened;
  if (descriptor < 0 || fstat(descriptor, &opened) != 0) stop(folder->path, strerror(errno));
  folder->descriptor = descriptor;
  if (is_replaced(folder, &opened)) stop(folder->path, "replaced during the walk");
  folder->device = opened.st_dev;
  folder->inode = opened.st_ino;
  return true;
}

// Returns false if the folder has no such entry. `path` is the entry's, for a message.
static bool find(Folder *folder, const char *name, const char *path, struct stat *status) {
  if (!enter(folder)) return false;
  if (fstatat(folder->descriptor, name, status, AT_SYMLINK_NOFOLLOW) == 0) return true;
  if (errno != ENOENT) stop(path, strerror(errno));
  return false;
}

// Returns NULL if there's no list. Reading a pipe or a device might never end, so those are refused.
static FILE *open_list(Folder *folder, const char *path) {
  // `open` can't tell this from a link to a list that has gone.
  struct stat status;
  if (!find(folder, LIST_NAME, path, &status)) return NULL;

  int descriptor = open_in(folder, LIST_NAME, O_RDONLY | O_NONBLOCK);
  if (descriptor < 0 || fstat(descriptor, &status) != 0) stop(path, strerror(errno));
  if (!S_ISREG(status.st_mode)) stop(path, "not a regular file");

  FILE *file = fdopen(descriptor, "rb");
  if (!file) stop(path, strerror(errno));
  return file;
}

// Gives the tree a folder's list, and returns whether there is one.
static bool load_list(pathskip_Tree *tree, Folder *folder) {
  char *path = join(folder->path, LIST_NAME);
  FILE *file = open_list(folder, path);
  bool has_list = file != NULL;
  if (has_list) {
    uint8_t *text = NULL;
    size_t size = 0;
    for (size_t room = 4096; !feof(file); room *= 2) {
      if (!(text = realloc(text, room))) stop(path, strerror(errno));
      size += fread(text + size, 1, room - size, file);
      if (ferror(file)) stop(path, strerror(errno));
    }

    pathskip_Bytes list = {.data = text, .size = size};
    pathskip_NothingOrRefusal set = pathskip_Tree_set_list(tree, bytes(folder->path), list);
    free(text);  // The tree has its own copy.
    fclose(file);
    if (set.kind == pathskip_NothingOrRefusal_failed) refuse(path, &set.failed);
  }
  free(path);
  return has_list;
}

static pathskip_Outlook look_below(const pathskip_Tree *tree, const char *folder) {
  pathskip_OutlookOrRefusal outlook = pathskip_Tree_look_below(tree, bytes(folder));
  if (outlook.kind == pathskip_OutlookOrRefusal_failed) refuse(folder, &outlook.failed);
  return outlook.ok;
}

static void walk(pathskip_Tree *tree, Folder *folder);

static void visit(pathskip_Tree *tree, Folder *parent, const char *name, const char *path) {
  struct stat status;
  if (!find(parent, name, path, &status)) return;  // It has gone since the folder was listed.
  pathskip_Kind kind = S_ISDIR(status.st_mode) ? pathskip_Kind_folder : pathskip_Kind_file;

  pathskip_DecisionOrRefusal decision = pathskip_Tree_decide(tree, bytes(path), kind);
  if (decision.kind == pathskip_DecisionOrRefusal_failed) refuse(path, &decision.failed);
  report(decision.ok.is_included ? "include" : "exclude", path, decision.ok.line);

  // An excluded folder may still hold included files, so only look_below can prune it.
  if (kind == pathskip_Kind_folder) {
    Folder folder = {.parent = parent, .path = path, .name = name, .descriptor = NOT_OPEN,
                     .device = status.st_dev, .inode = status.st_ino};
    walk(tree, &folder);
    if (folder.descriptor >= 0) close(folder.descriptor);
  }
}

// Returns the number of entries, which is 0 for a folder that has gone. The caller frees them.
static int list_entries(Folder *folder, struct dirent ***entries) {
  *entries = NULL;
  if (!enter(folder)) return 0;

  int count;
  do count = scandirat(folder->descriptor, ".", entries, NULL, alphasort);
  while (count < 0 && make_room(folder));
  if (count < 0 && errno == ENOENT) return 0;
  if (count < 0) stop(*folder->path ? folder->path : ".", strerror(errno));
  return count;
}

static void walk(pathskip_Tree *tree, Folder *folder) {
  // Nothing in a sealed folder is opened. Any other's own list may change the answer.
  pathskip_Outlook outlook = look_below(tree, folder->path);
  if (!outlook.is_sealed && load_list(tree, folder)) outlook = look_below(tree, folder->path);
  if (outlook.is_safe_to_skip) {
    report("skip", folder->path, outlook.line);
    return;
  }

  struct dirent **entries;
  int count = list_entries(folder, &entries);
  for (int i = 0; i < count; i++) {
    const char *name = entries[i]->d_name;
    if (strcmp(name, ".") != 0 && strcmp(name, "..") != 0) {
      char *path = join(folder->path, name);
      visit(tree, folder, name, path);
      free(path);
    }
    free(entries[i]);
  }
  free(entries);
}

int main(int argc, char **argv) {
  bool copies_lists = argc > 1 && strcmp(argv[1], "--copy-lists") == 0;
  if (argc != (copies_lists ? 3 : 2)) errx(2, "usage: syncwalk [--copy-lists] FOLDER");
  const char *top = argv[argc - 1];
  if (chdir(top) != 0) stop(top, strerror(errno));

  pathskip_Tree tree;
  pathskip_Tree_new(&tree);
  if (copies_lists) {
    pathskip_NothingOrRefusal set = pathskip_Tree_set_list_name(&tree, bytes(LIST_NAME));
    if (set.kind == pathskip_NothingOrRefusal_failed) refuse(LIST_NAME, &set.failed);
  }
  walk(&tree, &(Folder){.path = "", .descriptor = AT_FDCWD});
  pathskip_drop_Tree(&tree);

  if (fflush(stdout) != 0 || ferror(stdout)) errx(1, "can't write the report");
  return 0;
}
