// Tests questions in guarded calls, on a tree that was made in guarded calls with one heap.
#include <stdlib.h>

#include "testing.h"

// test/hosts.py takes this from README.md.
#include "readme_guarded.h"

enum { BAD_KIND = 2 };

static pathskip_Heap heap;
static pathskip_Tree tree;

// A thread runs out of memory after this many allocations, or never if it's negative.
static _Thread_local int allocations_left = -1;

static bool has_memory(void) {
  if (allocations_left == 0) return false;
  if (allocations_left > 0) allocations_left--;
  return true;
}

static void *allocate(size_t size) { return has_memory() ? malloc(size) : NULL; }
static void *allocate_zeros(size_t size) { return has_memory() ? calloc(1, size) : NULL; }
static void *resize(void *block, size_t size) { return has_memory() ? realloc(block, size) : NULL; }

static const pathskip_Allocator allocator = {allocate, allocate_zeros, resize, free};

static void guarded_set_list(const char *folder, const char *text) {
  assert(pathskip_TRY(&heap, set_list(&tree, folder, text)) == pathskip_RETURNED);
}

static bool cites(pathskip_LineOrNone line, int number, const char *text) {
  return line.is_some && line.value.number == number && equals(line.value.text, text);
}

// The answer has to be right if the call returns.
static pathskip_TryStatus ask_about_key(const char *path, pathskip_Kind kind) {
  pathskip_DecisionOrRefusal answer;
  pathskip_TryStatus status = guarded_decide(&tree, bytes(path), kind, &answer);
  if (status == pathskip_RETURNED) {
    assert(answer.kind == pathskip_DecisionOrRefusal_ok);
    assert(!answer.ok.is_included && cites(answer.ok.line, 1, "*.key"));
  }
  return status;
}

static pathskip_TryStatus ask_about_file(void) {
  return ask_about_key("x/y/a.key", pathskip_Kind_file);
}

static void *ask_many_times(void *unused) {
  for (int i = 0; i < 100000; i++) assert(ask_about_file() == pathskip_RETURNED);
  return unused;
}

static pathskip_TryStatus ask_about_folder(void) {
  pathskip_OutlookOrRefusal answer;
  pathskip_TryStatus status = guarded_look_below(&tree, bytes("x/build"), &answer);
  if (status == pathskip_RETURNED) {
    assert(answer.kind == pathskip_OutlookOrRefusal_ok);
    assert(answer.ok.is_safe_to_skip && cites(answer.ok.line, 1, "build/"));
  }
  return status;
}

// Has each of a question's allocations fail in turn, and asks again after each.
static void run_out_of_memory(pathskip_TryStatus (*ask)(void)) {
  for (int count = 0;; count++) {
    allocations_left = count;
    pathskip_TryStatus status = ask();
    allocations_left = -1;
    assert(ask() == pathskip_RETURNED);
    if (count > 0 && status == pathskip_RETURNED) return;
    assert(status == pathskip_OUT_OF_MEMORY);
  }
}

// However a question stops, the tree still answers, in this thread and in the others.
static void *stop_in_every_way(void *unused) {
  for (int kind = BAD_KIND; kind <= UINT8_MAX; kind++) {
    assert(ask_about_key("a.key", kind) == pathskip_PANICKED);
    assert(ask_about_file() == pathskip_RETURNED);
    run_out_of_memory(ask_about_file);
    run_out_of_memory(ask_about_folder);
  }
  return unused;
}

int main(void) {
  pathskip_use_allocator(&allocator);
  assert(pathskip_TRY(&heap, pathskip_Tree_new(&tree)) == pathskip_RETURNED);
  guarded_set_list("", "*.key");
  in_threads(ask_many_times, NULL);

  assert(ask_about_key("a.key", BAD_KIND) == pathskip_PANICKED);
  assert(ask_about_key("a.key", pathskip_Kind_file) == pathskip_RETURNED);

  guarded_set_list("x", "build/\nfinal: sealed/");
  guarded_set_list("x/build/sealed", "!a");
  stop_in_every_way(NULL);
  in_threads(stop_in_every_way, NULL);

  assert(pathskip_TRY(&heap, pathskip_drop_Tree(&tree)) == pathskip_RETURNED);
  return 0;
}
