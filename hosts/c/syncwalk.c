// Walks a folder as a sync daemon would, reading each .syncignore on the way, and prints what it
// would copy. Symbolic links count as files, and aren't followed into folders. With
// --copy-lists, the lists themselves are included unless a final line matches them.
#define _GNU_SOURCE
#include <dirent.h>
#include <err.h>
#include <errno.h>
#include <fcntl.h>
#include <stdio.h>
#include <stdlib.h>
#include <string.h>
#include <sys/stat.h>
#include <unistd.h>

#include "pathskip.h"

#define LIST_NAME ".syncignore"

static pathskip_Bytes bytes(const char *text) {
  return (pathskip_Bytes){.data = (const uint8_t *)text, .size = strlen(text)};
}

// Anyone may name a file or write a list, and a control character could fake or hide a line of the
// report. So those are printed in octal, as in \012.
static void show(FILE *out, pathskip_Bytes text) {
  for (size_t i = 0; i < text.size; i++) {
    uint8_t byte = text.data[i];
    if (byte < ' ' || byte == 0x7f) {
      fprintf(out, "\\%03o", byte);
    } else {
      putc(byte, out);
    }
  }
}

static _Noreturn void stop(const char *path, const char *why) {
  fputs("syncwalk: ", stderr);
  show(stderr, bytes(path));
  fprintf(stderr, ": %s\n", why);
  exit(1);
}

// The caller frees the result.
static char *join(const char *folder, const char *name) {
  char *path;
  if (asprintf(&path, "%s%s%s", folder, *folder ? "/" : "", name) < 0) stop(name, strerror(errno));
  return path;
}

// Going on without a list could copy files that were meant to stay private, so the walk ends.
static _Noreturn void refuse(const char *path, const pathskip_Refusal *refusal) {
  pathskip_Text why = pathskip_explain(refusal);
  char message[200];
  snprintf(message, sizeof message, "%.*s", (int)why.size, why.data);
  pathskip_drop_Text(&why);
  stop(path, message);
}

static void report(const char *verdict, const char *path, pathskip_LineOrNone cited) {
  printf("%-7s ", verdict);
  show(stdout, bytes(*path ? path : "."));
  if (cited.is_some) {
    pathskip_Line line = cited.value;
    printf("  (");
    show(stdout, line.folder);
    printf("%s" LIST_NAME ":%lld: ", line.folder.size > 0 ? "/" : "", (long long)line.number);
    show(stdout, line.text);
    putchar(')');
  }
  putchar('\n');
}

// Returns NULL if there's no list. Reading a pipe or a device might never end, so those are refused.
static FILE *open_list(const char *path) {
  // `open` can't tell this from a link to a list that has gone.
  struct stat status;
  if (lstat(path, &status) != 0 && errno == ENOENT) return NULL;

  int descriptor = open(path, O_RDONLY | O_NONBLOCK);
  if (descriptor < 0 || fstat(descriptor, &status) != 0) stop(path, strerror(errno));
  if (!S_ISREG(status.st_mode)) stop(path, "not a regular file");

  FILE *file = fdopen(descriptor, "rb");
  if (!file) stop(path, strerror(errno));
  return file;
}

// Gives the tree a folder's list, and returns whether there is one.
static bool load_list(pathskip_Tree *tree, const char *folder) {
  char *path = join(folder, LIST_NAME);
  FILE *file = open_list(path);
  bool has_list = file != NULL;
  if (has_list) {
    uint8_t *text = NULL;
    size_t size = 0;
    for (size_t room = 4096; !feof(file); room *= 2) {
      if (!(text = realloc(text, room))) stop(path, strerror(errno));
      size += fread(text + size, 1, room - size, file);
      if (ferror(file)) stop(path, strerror(errno));
    }

    pathskip_NothingOrRefusal set =
        pathskip_Tree_set_list(tree, bytes(folder), (pathskip_Bytes){.data = text, .size = size});
    free(text);  // The tree has its own copy.
    fclose(file);
    if (set.kind == pathskip_NothingOrRefusal_failed) refuse(path, &set.failed);
  }
  free(path);
  return has_list;
}

static pathskip_Outlook look_below(const pathskip_Tree *tree, const char *folder) {
  pathskip_OutlookOrRefusal outlook = pathskip_Tree_look_below(tree, bytes(folder));
  if (outlook.kind == pathskip_OutlookOrRefusal_failed) refuse(folder, &outlook.failed);
  return outlook.ok;
}

static void walk(pathskip_Tree *tree, const char *folder);

static void visit(pathskip_Tree *tree, const char *path) {
  struct stat status;
  if (lstat(path, &status) != 0) stop(path, strerror(errno));
  pathskip_Kind kind = S_ISDIR(status.st_mode) ? pathskip_Kind_folder : pathskip_Kind_file;

  pathskip_DecisionOrRefusal decision = pathskip_Tree_decide(tree, bytes(path), kind);
  if (decision.kind == pathskip_DecisionOrRefusal_failed) refuse(path, &decision.failed);
  report(decision.ok.is_included ? "include" : "exclude", path, decision.ok.line);

  // An excluded folder may still hold included files, so only look_below can prune it.
  if (kind == pathskip_Kind_folder) walk(tree, path);
}

static void walk(pathskip_Tree *tree, const char *folder) {
  // Nothing in a sealed folder is opened. Any other's own list may change the answer.
  pathskip_Outlook outlook = look_below(tree, folder);
  if (!outlook.is_sealed && load_list(tree, folder)) outlook = look_below(tree, folder);
  if (outlook.is_safe_to_skip) {
    report("skip", folder, outlook.line);
    return;
  }

  struct dirent **entries;
  const char *on_disk = *folder ? folder : ".";
  int count = scandir(on_disk, &entries, NULL, alphasort);
  if (count < 0) stop(on_disk, strerror(errno));
  for (int i = 0; i < count; i++) {
    const char *name = entries[i]->d_name;
    if (strcmp(name, ".") != 0 && strcmp(name, "..") != 0) {
      char *path = join(folder, name);
      visit(tree, path);
      free(path);
    }
    free(entries[i]);
  }
  free(entries);
}

int main(int argc, char **argv) {
  bool copies_lists = argc > 1 && strcmp(argv[1], "--copy-lists") == 0;
  if (argc != (copies_lists ? 3 : 2)) errx(2, "usage: syncwalk [--copy-lists] FOLDER");
  const char *top = argv[argc - 1];
  if (chdir(top) != 0) stop(top, strerror(errno));

  pathskip_Tree tree;
  pathskip_Tree_new(&tree);
  if (copies_lists) {
    pathskip_NothingOrRefusal set = pathskip_Tree_set_list_name(&tree, bytes(LIST_NAME));
    if (set.kind == pathskip_NothingOrRefusal_failed) refuse(LIST_NAME, &set.failed);
  }
  walk(&tree, "");
  pathskip_drop_Tree(&tree);

  if (fflush(stdout) != 0 || ferror(stdout)) errx(1, "can't write the report");
  return 0;
}
