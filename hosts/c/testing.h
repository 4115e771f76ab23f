// What the C tests and the benchmark share. These helpers abort if the library refuses a call.
// syncwalk.c doesn't use them, so that it can be copied alone.
#ifndef TESTING_H
#define TESTING_H

#undef NDEBUG
#include <assert.h>
#include <pthread.h>
#include <string.h>

#include "pathskip.h"

static inline pathskip_Bytes bytes(const char *text) {
  return (pathskip_Bytes){.data = (const uint8_t *)text, .size = strlen(text)};
}

static inline bool equals(pathskip_Bytes actual, const char *expected) {
  return actual.size == strlen(expected) && memcmp(actual.data, expected, actual.size) == 0;
}

static inline void set_list(pathskip_Tree *tree, const char *folder, const char *text) {
  pathskip_NothingOrRefusal set = pathskip_Tree_set_list(tree, bytes(folder), bytes(text));
  assert(set.kind == pathskip_NothingOrRefusal_ok);
}

static inline void set_list_name(pathskip_Tree *tree, const char *name) {
  pathskip_NothingOrRefusal set = pathskip_Tree_set_list_name(tree, bytes(name));
  assert(set.kind == pathskip_NothingOrRefusal_ok);
}

// Asks about a file.
static inline pathskip_Decision decide(const pathskip_Tree *tree, const char *path) {
  pathskip_DecisionOrRefusal decision = pathskip_Tree_decide(tree, bytes(path), pathskip_Kind_file);
  assert(decision.kind == pathskip_DecisionOrRefusal_ok);
  return decision.ok;
}

static inline bool is_included(const pathskip_Tree *tree, const char *path) {
  return decide(tree, path).is_included;
}

static inline bool can_skip(const pathskip_Tree *tree, const char *folder) {
  pathskip_OutlookOrRefusal outlook = pathskip_Tree_look_below(tree, bytes(folder));
  assert(outlook.kind == pathskip_OutlookOrRefusal_ok);
  return outlook.ok.is_safe_to_skip;
}

static inline void with_new_tree(void (*work)(pathskip_Tree *)) {
  pathskip_Tree tree;
  pathskip_Tree_new(&tree);
  work(&tree);
  pathskip_drop_Tree(&tree);
}

// Has several threads do the same work at once, and waits for them all.
static inline void in_threads(void *(*work)(void *), void *argument) {
  enum { THREADS = 4 };
  pthread_t threads[THREADS];
  for (int i = 0; i < THREADS; i++) assert(pthread_create(&threads[i], NULL, work, argument) == 0);
  for (int i = 0; i < THREADS; i++) assert(pthread_join(threads[i], NULL) == 0);
}

#endif
