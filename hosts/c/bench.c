// Times the library on large made-up inputs, and checks its answers as it goes. Each benchmark
// starts from an empty tree.
#include <err.h>
#include <stdio.h>
#include <stdlib.h>
#include <string.h>
#include <time.h>

#include "testing.h"

enum { PATHS = 1000000, LISTS = 100000, DEPTH = 2000, HUGE_LIST = 2000000 };
enum { PLAIN_LINES = 20000 };

#define LIST_WITH_EXCEPTION "/out/\n*.class\n!/out/report.html\n"
#define LIST_WITHOUT_EXCEPTION "/out/\n"

static clock_t lap_start;

static void lap(const char *what, int calls) {
  double seconds = (double)(clock() - lap_start) / CLOCKS_PER_SEC;
  printf("%-36s %8d calls %9.2f us each\n", what, calls, seconds * 1e6 / calls);
  lap_start = clock();
}

// Gives the top of the tree 200 lines, in the shapes that real lists have.
static void set_top_list(pathskip_Tree *tree) {
  static const char *shapes[] = {"*.%s\n", "*.%sx\n",  "%s/\n",     ".%s\n",       "/%s\n",
                                 "%s-*\n", "%s.txt\n", "**/%s/*\n", "*.%s.[0-9]\n", "!/%s/keep\n"};
  static const char *words[] = {"aux", "bak",  "cache", "dist", "egg", "flat", "gen",
                                "heap", "idea", "jar",   "key",  "log", "map",  "node_modules",
                                "obj", "pyc",  "queue", "run",  "swp", "tmp"};
  char text[8000], *end = text;
  for (int i = 0; i < 200; i++) end += sprintf(end, shapes[i % 10], words[i / 10]);
  set_list(tree, "", text);
}

// Gives the same list to 100,000 projects, which 100 users have in `home`.
static void set_project_lists(pathskip_Tree *tree, const char *text) {
  for (int i = 0; i < LISTS; i++) {
    char folder[40];
    sprintf(folder, "home/user%d/project%d", i % 100, i);
    set_list(tree, folder, text);
  }
}

static void set_ordinary_lists(pathskip_Tree *tree) {
  set_top_list(tree);
  set_project_lists(tree, LIST_WITH_EXCEPTION);
}

static void time_set_list(pathskip_Tree *tree) {
  set_top_list(tree);
  lap_start = clock();
  set_project_lists(tree, LIST_WITH_EXCEPTION);
  lap("set_list", LISTS);
}

static void time_decide(pathskip_Tree *tree) {
  set_ordinary_lists(tree);
  lap_start = clock();
  for (int i = 0; i < PATHS; i++) {
    char path[100];
    sprintf(path, "home/user%d/project%d/src/widgets/file%d.%s", i / 10 % 100, i / 10, i,
            i % 10 ? "c" : "log");
    assert(is_included(tree, path) == (i % 10 != 0));
  }
  lap("decide", PATHS);
}

static void time_look_below(pathskip_Tree *tree) {
  set_ordinary_lists(tree);
  lap_start = clock();
  for (int i = 0; i < PATHS; i++) {
    char path[100];
    sprintf(path, "home/user%d/project%d/src/%s", i / 10 % 100, i / 10,
            i % 10 ? "widgets" : "node_modules");
    assert(can_skip(tree, path) == (i % 10 == 0));
  }
  lap("look_below", PATHS);
}

// This is about as deep as a path can be on Linux.
static void time_nested_lists(pathskip_Tree *tree) {
  set_ordinary_lists(tree);
  char path[2 * DEPTH + 20] = "a";
  for (int i = 0; i < DEPTH; i++) {
    set_list(tree, path, "**/a/**/a/**/b\n");
    strcat(path, "/a");
  }
  lap_start = clock();
  assert(is_included(tree, path) && !can_skip(tree, path));
  lap("2,000 levels, with a list at each", 2);
}

// Anyone who shares a folder can write its list. Each of these is 2 MB of one piece over and over,
// which would take many minutes if reading or matching it took quadratic time.
static void time_huge_lists(pathskip_Tree *tree) {
  static const struct {
    const char *start, *piece, *end;
    bool is_refused, matches;  // Whether it matches the file 7/b.
  } lists[] = {
      {"", "*", "b", false, true},           {"", "*a", "", false, false},
      {"", "**/", "b", false, true},         {"", "a/", "b", false, false},
      {"[", "[:alpha:]", "]", false, true},  {"[", "a-b/", "]", false, false},
      {"b", " ", "", false, true},           {"", "\\\\", " ", false, false},
      {"b\n", "*.c\n", "", false, true},     {"", "\r\n", "b", false, true},
      {"", "\xf0\x9f", "", false, false},    {"", "[", "", true, false},
      {"[[:", "a", "", true, false},         {"", "b\n", "[", true, false},
  };
  enum { COUNT = sizeof lists / sizeof *lists };
  set_ordinary_lists(tree);
  char *text = malloc(HUGE_LIST + 100);
  assert(text);
  lap_start = clock();
  for (int i = 0; i < COUNT; i++) {
    char *end = stpcpy(text, lists[i].start);
    while (end < text + HUGE_LIST) end = stpcpy(end, lists[i].piece);
    strcpy(end, lists[i].end);

    set_list(tree, "shared", "");
    pathskip_NothingOrRefusal set = pathskip_Tree_set_list(tree, bytes("shared"), bytes(text));
    assert((set.kind == pathskip_NothingOrRefusal_failed) == lists[i].is_refused);
    assert(is_included(tree, "shared/7/b") != lists[i].matches);
    assert(!can_skip(tree, "shared/7"));
  }
  lap("a hostile list of 2 MB", COUNT);
  free(text);
}

// Each of 300,000 exclusions is undone, which would take minutes if every pair of lines were tried.
static void time_many_undone_lines(pathskip_Tree *tree) {
  set_ordinary_lists(tree);  // The top list excludes `*.log` and `node_modules`.
  char *text = malloc(HUGE_LIST + 100);
  assert(text);
  char *end = text;
  while (end < text + HUGE_LIST) end = stpcpy(end, "/7\n!/7\n");
  set_list(tree, "shared", text);
  free(text);

  lap_start = clock();
  assert(is_included(tree, "shared/7/b") && !is_included(tree, "shared/7/b.log"));
  assert(!can_skip(tree, "shared/7") && can_skip(tree, "shared/7/node_modules"));
  lap("2 MB of lines that undo each other", 4);
}

// A line that spells out a path or a name should cost nothing to a question about another. Here it
// may cost 1 ns on average, which is too little to try it, and far more than is needed.
static void time_plain_list(pathskip_Tree *tree, const char *start, const char *mark,
                            const char *line, const char *path) {
  char *text = malloc(strlen(start) + 100 * PLAIN_LINES), *end = text;
  assert(text);
  end = stpcpy(end, start);
  for (int i = 0; i < PLAIN_LINES; i++) {
    end = stpcpy(end, mark);
    end += sprintf(end, line, 2 * i);
    end = stpcpy(end, "\n");
  }
  strcpy(end, "final: *.key\n");
  set_list(tree, "", text);
  free(text);

  bool is_exception = *mark == '!';
  clock_t limit = clock() + CLOCKS_PER_SEC * (4e-9 * PLAIN_LINES * PLAIN_LINES);
  for (int i = 0; i < 2 * PLAIN_LINES; i++) {
    char folder[100], file[110];
    sprintf(folder, path, i);
    sprintf(file, "%s/a", folder);
    bool is_named = i % 2 == 0;
    assert(is_included(tree, file) == (is_named == is_exception));
    bool is_skipped = can_skip(tree, folder);
    assert(is_exception ? !(is_named && is_skipped) : is_skipped == is_named);
    if (i % 1000 == 0 && clock() > limit) errx(1, "lines like %s%s are slow", mark, line);
  }
}

static void time_plain_lists(pathskip_Tree *tree) {
  static const struct { const char *line, *path; } shapes[] = {
      {"/photos/IMG_%05d.jpg", "photos/IMG_%05d.jpg"},
      {"IMG_%05d.jpg", "photos/IMG_%05d.jpg"},
      {"**/IMG_%05d.jpg", "photos/IMG_%05d.jpg"},
      {"/album_%05d_x/cover", "album_%05d_x/cover"},
      {"photos/trip_%05d_x/raw/", "photos/trip_%05d_x/raw"},
      {"/photos/trip_%05d_x/**", "photos/trip_%05d_x"},
      {"/photos/\\[%05d\\]\\ a", "photos/[%05d] a"},
      {"/\u5199\u771f/\xff%05d\u00e9", "\u5199\u771f/\xff%05d\u00e9"},
  };
  enum { COUNT = sizeof shapes / sizeof *shapes };
  set_project_lists(tree, LIST_WITHOUT_EXCEPTION);
  set_list_name(tree, ".syncignore");
  lap_start = clock();
  for (int i = 0; i < COUNT; i++) {
    time_plain_list(tree, "", "", shapes[i].line, shapes[i].path);
    time_plain_list(tree, "", "final: ", shapes[i].line, shapes[i].path);
    time_plain_list(tree, "/*\n", "!", shapes[i].line, shapes[i].path);
  }

  // Each of these exceptions could name something in any folder.
  char *start = malloc(100 * PLAIN_LINES), *end = start;
  assert(start);
  end = stpcpy(end, "/*\n");
  for (int i = 0; i < PLAIN_LINES; i++) end += sprintf(end, "!IMG_%05d.png\n", i);
  time_plain_list(tree, start, "!", shapes[0].line, shapes[0].path);
  free(start);
  lap("under 20,000 plain lines", (3 * COUNT + 1) * 4 * PLAIN_LINES);
}

// Each of the 100,000 lists has an exception, and stays in the tree when its folder is sealed.
static void time_sealed_lists(pathskip_Tree *tree) {
  set_project_lists(tree, LIST_WITH_EXCEPTION);
  set_list(tree, "", "home/\nfinal: user*/\n");
  lap_start = clock();
  for (int i = 0; i < 100; i++) assert(can_skip(tree, "home"));
  lap("above 100 sealed folders", 100);

  set_list(tree, "", "home/\nfinal: project*/\n");
  assert(can_skip(tree, "home"));
  lap("above 100,000 sealed folders", 1);

  set_list(tree, "", "home/\n");
  assert(!can_skip(tree, "home"));
}

// The lists lose their exceptions, so that only their list files can hold a folder open.
static void time_list_files(pathskip_Tree *tree) {
  set_project_lists(tree, LIST_WITH_EXCEPTION);
  set_project_lists(tree, LIST_WITHOUT_EXCEPTION);
  set_list(tree, "", "home/\n");
  assert(can_skip(tree, "home"));

  lap_start = clock();
  set_list_name(tree, ".syncignore");
  lap("set_list_name", 1);

  for (int i = 0; i < LISTS; i++) assert(!can_skip(tree, "home"));
  lap("above 100,000 included list files", LISTS);

  set_list(tree, "", "home/\nfinal: user*/\n");
  for (int i = 0; i < 100; i++) assert(can_skip(tree, "home"));
  lap("above 100 sealed folders of them", 100);

  set_list(tree, "", "home/\nfinal: .syncignore\n");
  assert(can_skip(tree, "home"));
  lap("above 100,000 excluded list files", 1);
}

int main(void) {
  with_new_tree(time_set_list);
  with_new_tree(time_decide);
  with_new_tree(time_look_below);
  with_new_tree(time_nested_lists);
  with_new_tree(time_huge_lists);
  with_new_tree(time_many_undone_lines);
  with_new_tree(time_sealed_lists);
  with_new_tree(time_list_files);
  with_new_tree(time_plain_lists);
  return 0;
}
