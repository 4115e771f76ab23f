// Tests what only shows from C: who owns which bytes, how refusals arrive, and threads.
#undef NDEBUG
#include <assert.h>
#include <pthread.h>
#include <stdio.h>
#include <string.h>

#include "pathskip.h"

static pathskip_Bytes bytes(const char *text) {
  return (pathskip_Bytes){.data = (const uint8_t *)text, .size = strlen(text)};
}

static bool equals(pathskip_Bytes actual, const char *expected) {
  return actual.size == strlen(expected) && memcmp(actual.data, expected, actual.size) == 0;
}

static void set_list(pathskip_Tree *tree, const char *folder, const char *text) {
  pathskip_NothingOrRefusal set = pathskip_Tree_set_list(tree, bytes(folder), bytes(text));
  assert(set.kind == pathskip_NothingOrRefusal_ok);
}

static pathskip_Decision decide(const pathskip_Tree *tree, const char *path) {
  pathskip_DecisionOrRefusal decision = pathskip_Tree_decide(tree, bytes(path), pathskip_Kind_file);
  assert(decision.kind == pathskip_DecisionOrRefusal_ok);
  return decision.ok;
}

static bool can_skip(const pathskip_Tree *tree, const char *folder) {
  pathskip_OutlookOrRefusal outlook = pathskip_Tree_look_below(tree, bytes(folder));
  assert(outlook.kind == pathskip_OutlookOrRefusal_ok);
  return outlook.ok.is_safe_to_skip;
}

static void a_citation_outlives_the_callers_buffers(pathskip_Tree *tree) {
  char folder[] = "src", text[] = "# objects\n*.o\n", path[] = "src/caf\xe9.o";
  set_list(tree, folder, text);
  pathskip_Decision decision = decide(tree, path);
  memset(folder, 'x', sizeof folder);
  memset(text, 'x', sizeof text);
  memset(path, 'x', sizeof path);

  assert(!decision.is_included && decision.line.is_some && decision.line.value.number == 2);
  assert(equals(decision.line.value.folder, "src") && equals(decision.line.value.text, "*.o"));
}

static void empty_bytes_may_be_null(pathskip_Tree *tree) {
  pathskip_Bytes nothing = {.data = NULL, .size = 0};
  set_list(tree, "", "*");
  assert(pathskip_Tree_look_below(tree, nothing).ok.is_safe_to_skip);
  assert(pathskip_Tree_set_list(tree, nothing, nothing).kind == pathskip_NothingOrRefusal_ok);
  assert(!can_skip(tree, ""));
}

static void bad_input_is_refused(pathskip_Tree *tree) {
  pathskip_NothingOrRefusal set = pathskip_Tree_set_list(tree, bytes(""), bytes("a\n[z-a]"));
  assert(set.kind == pathskip_NothingOrRefusal_failed);
  assert(set.failed.kind == pathskip_Refusal_bad_line && set.failed.bad_line.number == 2);
  assert(set.failed.bad_line.mistake == pathskip_Mistake_backward_range);

  pathskip_Bytes with_terminator = {.data = (const uint8_t *)"a", .size = 2};
  pathskip_DecisionOrRefusal decision =
      pathskip_Tree_decide(tree, with_terminator, pathskip_Kind_file);
  assert(decision.kind == pathskip_DecisionOrRefusal_failed);
  assert(decision.failed.kind == pathskip_Refusal_bad_path);
}

static void a_removed_list_stops_counting(pathskip_Tree *tree) {
  set_list(tree, "", "build/");
  set_list(tree, "build/docs", "!*.pdf");
  assert(!can_skip(tree, "build"));
  assert(pathskip_Tree_remove_list(tree, bytes("build/docs")).kind == pathskip_NothingOrRefusal_ok);
  assert(can_skip(tree, "build"));
}

static void answers_say_what_is_final(pathskip_Tree *tree) {
  set_list(tree, "", "final: keys/\nbuild/");
  assert(decide(tree, "keys/a").is_final && !decide(tree, "keys/a").is_included);
  assert(!decide(tree, "build/a").is_final && !decide(tree, "a").is_final);
  assert(pathskip_Tree_look_below(tree, bytes("keys")).ok.is_sealed && can_skip(tree, "keys"));
  assert(!pathskip_Tree_look_below(tree, bytes("build")).ok.is_sealed && can_skip(tree, "build"));

  pathskip_NothingOrRefusal set = pathskip_Tree_set_list(tree, bytes(""), bytes("final: !a"));
  assert(set.kind == pathskip_NothingOrRefusal_failed);
  assert(set.failed.bad_line.mistake == pathskip_Mistake_final_exception);
}

static void the_tree_keeps_its_own_copy_of_the_name(pathskip_Tree *tree) {
  char name[] = ".syncignore";
  set_list(tree, "", "*");
  assert(pathskip_Tree_set_list_name(tree, bytes(name)).kind == pathskip_NothingOrRefusal_ok);
  pathskip_Bytes with_terminator = {.data = (const uint8_t *)"a", .size = 2};
  pathskip_NothingOrRefusal set = pathskip_Tree_set_list_name(tree, with_terminator);
  assert(set.kind == pathskip_NothingOrRefusal_failed);
  assert(set.failed.kind == pathskip_Refusal_bad_path);
  memset(name, 'x', sizeof name);

  pathskip_Decision decision = decide(tree, ".syncignore");
  assert(decision.is_included && !decision.line.is_some && !decision.is_final);
  assert(!can_skip(tree, ""));

  pathskip_Bytes nothing = {.data = NULL, .size = 0};
  assert(pathskip_Tree_set_list_name(tree, nothing).kind == pathskip_NothingOrRefusal_ok);
  assert(!decide(tree, ".syncignore").is_included && can_skip(tree, ""));
}

static void *ask_many_times(void *tree) {
  for (int i = 0; i < 20000; i++) {
    char path[40];
    snprintf(path, sizeof path, "build/docs/%d.%s", i, i % 2 ? "pdf" : "aux");
    assert(decide(tree, path).is_included == i % 2);
    assert(can_skip(tree, "build/obj") && !can_skip(tree, "build"));
    assert(decide(tree, "build/lib/.syncignore").is_included && !can_skip(tree, "build/lib"));
  }
  return NULL;
}

static void threads_can_ask_at_once(pathskip_Tree *tree) {
  set_list(tree, "", "build/");
  set_list(tree, "build/docs", "!*.pdf");
  set_list(tree, "build/a", "final: *\n!*.pdf");
  set_list(tree, "build/lib", "");
  assert(pathskip_Tree_set_list_name(tree, bytes(".syncignore")).kind ==
         pathskip_NothingOrRefusal_ok);
  pthread_t threads[4];
  for (int i = 0; i < 4; i++) assert(pthread_create(&threads[i], NULL, ask_many_times, tree) == 0);
  for (int i = 0; i < 4; i++) assert(pthread_join(threads[i], NULL) == 0);
}

static void run(void (*test)(pathskip_Tree *)) {
  pathskip_Tree tree;
  pathskip_Tree_new(&tree);
  test(&tree);
  pathskip_drop_Tree(&tree);
}

int main(void) {
  run(a_citation_outlives_the_callers_buffers);
  run(empty_bytes_may_be_null);
  run(bad_input_is_refused);
  run(a_removed_list_stops_counting);
  run(answers_say_what_is_final);
  run(the_tree_keeps_its_own_copy_of_the_name);
  run(threads_can_ask_at_once);
  return 0;
}
