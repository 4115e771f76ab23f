// Tests questions in guarded calls, on a tree that was made in guarded calls with one heap.
#undef NDEBUG
#include <assert.h>
#include <pthread.h>
#include <string.h>

#include "pathskip.h"

enum { THREADS = 4, BAD_KIND = 2 };

static pathskip_Heap heap;
static pathskip_Tree tree;

static pathskip_TryStatus guarded_decide(const pathskip_Tree *tree, pathskip_Bytes path,
                                         pathskip_Kind kind, pathskip_DecisionOrRefusal *answer) {
  return pathskip_TRY(&heap, *answer = pathskip_Tree_decide(tree, path, kind));
}

static pathskip_Bytes bytes(const char *text) {
  return (pathskip_Bytes){.data = (const uint8_t *)text, .size = strlen(text)};
}

static void set_list(const char *folder, const char *text) {
  pathskip_NothingOrRefusal set;
  assert(pathskip_TRY(&heap, set = pathskip_Tree_set_list(&tree, bytes(folder), bytes(text))) ==
         pathskip_RETURNED);
  assert(set.kind == pathskip_NothingOrRefusal_ok);
}

static bool cites(pathskip_LineOrNone line, int number, const char *text) {
  return line.is_some && line.value.number == number && line.value.text.size == strlen(text) &&
         memcmp(line.value.text.data, text, strlen(text)) == 0;
}

// The answer has to be right if the call returns.
static pathskip_TryStatus ask_about_key(const char *path, pathskip_Kind kind) {
  pathskip_DecisionOrRefusal answer;
  pathskip_TryStatus status = guarded_decide(&tree, bytes(path), kind, &answer);
  if (status == pathskip_RETURNED) {
    assert(answer.kind == pathskip_DecisionOrRefusal_ok);
    assert(!answer.ok.is_included && cites(answer.ok.line, 1, "*.key"));
  }
  return status;
}

static void *ask_many_times(void *unused) {
  for (int i = 0; i < 100000; i++) {
    assert(ask_about_key("x/y/a.key", pathskip_Kind_file) == pathskip_RETURNED);
  }
  return unused;
}

static void in_threads(void *(*work)(void *)) {
  pthread_t threads[THREADS];
  for (int i = 0; i < THREADS; i++) assert(pthread_create(&threads[i], NULL, work, NULL) == 0);
  for (int i = 0; i < THREADS; i++) assert(pthread_join(threads[i], NULL) == 0);
}

int main(void) {
  assert(pathskip_TRY(&heap, pathskip_Tree_new(&tree)) == pathskip_RETURNED);
  set_list("", "*.key");
  in_threads(ask_many_times);

  assert(ask_about_key("a.key", BAD_KIND) == pathskip_PANICKED);
  assert(ask_about_key("a.key", pathskip_Kind_file) == pathskip_RETURNED);

  assert(pathskip_TRY(&heap, pathskip_drop_Tree(&tree)) == pathskip_RETURNED);
  return 0;
}
