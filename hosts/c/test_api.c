// Tests what only shows from C: who owns which bytes, how refusals arrive, and threads.
#include <stdio.h>
#include <string.h>

#include "testing.h"

static void a_citation_outlives_the_callers_buffers(pathskip_Tree *tree) {
  char folder[] = "src", text[] = "# objects\n*.o\n", path[] = "src/caf\xe9.o";
  set_list(tree, folder, text);
  pathskip_Decision decision = decide(tree, path);
  memset(folder, 'x', sizeof folder);
  memset(text, 'x', sizeof text);
  memset(path, 'x', sizeof path);

  assert(!decision.is_included && decision.line.is_some && decision.line.value.number == 2);
  assert(equals(decision.line.value.folder, "src") && equals(decision.line.value.text, "*.o"));
}

static void empty_bytes_may_be_null(pathskip_Tree *tree) {
  pathskip_Bytes nothing = {.data = NULL, .size = 0};
  set_list(tree, "", "*");
  assert(pathskip_Tree_look_below(tree, nothing).ok.is_safe_to_skip);
  assert(pathskip_Tree_set_list(tree, nothing, nothing).kind == pathskip_NothingOrRefusal_ok);
  assert(!can_skip(tree, ""));
}

static void bad_input_is_refused(pathskip_Tree *tree) {
  pathskip_NothingOrRefusal set = pathskip_Tree_set_list(tree, bytes(""), bytes("a\n[z-a]"));
  assert(set.kind == pathskip_NothingOrRefusal_failed);
  assert(set.failed.kind == pathskip_Refusal_bad_line && set.failed.bad_line.number == 2);
  assert(set.failed.bad_line.mistake == pathskip_Mistake_backward_range);

  pathskip_Bytes with_terminator = {.data = (const uint8_t *)"a", .size = 2};
  pathskip_DecisionOrRefusal decision =
      pathskip_Tree_decide(tree, with_terminator, pathskip_Kind_file);
  assert(decision.kind == pathskip_DecisionOrRefusal_failed);
  assert(decision.failed.kind == pathskip_Refusal_bad_path);
}

static void a_removed_list_stops_counting(pathskip_Tree *tree) {
  set_list(tree, "", "build/");
  set_list(tree, "build/docs", "!*.pdf");
  assert(!can_skip(tree, "build"));
  assert(pathskip_Tree_remove_list(tree, bytes("build/docs")).kind == pathskip_NothingOrRefusal_ok);
  assert(can_skip(tree, "build"));
}

static void answers_say_what_is_final(pathskip_Tree *tree) {
  set_list(tree, "", "final: keys/\nbuild/");
  assert(decide(tree, "keys/a").is_final && !decide(tree, "keys/a").is_included);
  assert(!decide(tree, "build/a").is_final && !decide(tree, "a").is_final);
  assert(pathskip_Tree_look_below(tree, bytes("keys")).ok.is_sealed && can_skip(tree, "keys"));
  assert(!pathskip_Tree_look_below(tree, bytes("build")).ok.is_sealed && can_skip(tree, "build"));

  pathskip_NothingOrRefusal set = pathskip_Tree_set_list(tree, bytes(""), bytes("final: !a"));
  assert(set.kind == pathskip_NothingOrRefusal_failed);
  assert(set.failed.bad_line.mistake == pathskip_Mistake_final_exception);
}

static void the_tree_keeps_its_own_copy_of_the_name(pathskip_Tree *tree) {
  char name[] = ".syncignore";
  set_list(tree, "", "*");
  set_list_name(tree, name);
  pathskip_Bytes with_terminator = {.data = (const uint8_t *)"a", .size = 2};
  pathskip_NothingOrRefusal set = pathskip_Tree_set_list_name(tree, with_terminator);
  assert(set.kind == pathskip_NothingOrRefusal_failed);
  assert(set.failed.kind == pathskip_Refusal_bad_path);
  memset(name, 'x', sizeof name);

  pathskip_Decision decision = decide(tree, ".syncignore");
  assert(decision.is_included && !decision.line.is_some && !decision.is_final);
  assert(!can_skip(tree, ""));

  pathskip_Bytes nothing = {.data = NULL, .size = 0};
  assert(pathskip_Tree_set_list_name(tree, nothing).kind == pathskip_NothingOrRefusal_ok);
  assert(!decide(tree, ".syncignore").is_included && can_skip(tree, ""));
}

static void *ask_many_times(void *tree) {
  for (int i = 0; i < 20000; i++) {
    char path[40];
    snprintf(path, sizeof path, "build/docs/%d.%s", i, i % 2 ? "pdf" : "aux");
    assert(decide(tree, path).is_included == i % 2);
    assert(can_skip(tree, "build/obj") && !can_skip(tree, "build"));
    assert(decide(tree, "build/lib/.syncignore").is_included && !can_skip(tree, "build/lib"));
  }
  return NULL;
}

static void threads_can_ask_at_once(pathskip_Tree *tree) {
  set_list(tree, "", "build/");
  set_list(tree, "build/docs", "!*.pdf");
  set_list(tree, "build/a", "final: *\n!*.pdf");
  set_list(tree, "build/lib", "");
  set_list_name(tree, ".syncignore");
  in_threads(ask_many_times, tree);
}

int main(void) {
  with_new_tree(a_citation_outlives_the_callers_buffers);
  with_new_tree(empty_bytes_may_be_null);
  with_new_tree(bad_input_is_refused);
  with_new_tree(a_removed_list_stops_counting);
  with_new_tree(answers_say_what_is_final);
  with_new_tree(the_tree_keeps_its_own_copy_of_the_name);
  with_new_tree(threads_can_ask_at_once);
  return 0;
}
