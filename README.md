# pathskip

A library for C programs that walk a tree under nested ignore lists. It says whether a path is
included, cites the line that decided, and says when a whole folder is safe to skip. It's written in
Stet, and never touches the disk.

## Build it

    stet release pathskip.stet --lib c -o out
    cc -O2 -iquote out hosts/c/syncwalk.c out/libpathskip.a -pthread -o out/syncwalk
    out/syncwalk hosts

`syncwalk` is a small walker to start from. It reads each `.syncignore` in the folder that it's
given, and prints lines like these:

    exclude build  (.syncignore:2: build/)
    include build/docs/guide.pdf  (.syncignore:4: !/build/docs/*.pdf)
    skip    build/obj  (.syncignore:2: build/)

## Call it

```c
#include <stdio.h>
#include <string.h>
#include "pathskip.h"

static pathskip_Bytes bytes(const char *text) {
  return (pathskip_Bytes){.data = (const uint8_t *)text, .size = strlen(text)};
}

int main(void) {
  pathskip_Tree tree;
  pathskip_Tree_new(&tree);
  pathskip_NothingOrRefusal set =
      pathskip_Tree_set_list(&tree, bytes(""), bytes("build/\n!/build/docs/*.pdf\n"));
  if (set.kind == pathskip_NothingOrRefusal_failed) return 1;

  pathskip_DecisionOrRefusal file =
      pathskip_Tree_decide(&tree, bytes("build/main.o"), pathskip_Kind_file);
  if (file.kind == pathskip_DecisionOrRefusal_failed) return 1;
  if (!file.ok.is_included) printf("excluded by line %d\n", (int)file.ok.line.value.number);

  pathskip_OutlookOrRefusal below = pathskip_Tree_look_below(&tree, bytes("build"));
  if (below.kind == pathskip_OutlookOrRefusal_failed) return 1;
  puts(below.ok.is_safe_to_skip ? "skip build" : "walk build");  // Line 2 keeps it open.

  pathskip_drop_Tree(&tree);
}
```

| `pathskip_…` | What it does |
|-|-|
| `Tree_set_list(tree, folder, text)` | Sets or replaces a folder's list. Lists may come in any order. |
| `Tree_remove_list(tree, folder)` | Forgets a folder's list. |
| `Tree_decide(tree, path, kind)` | Gives `is_included`, and the deciding line if one matched. |
| `Tree_look_below(tree, folder)` | Gives `is_safe_to_skip`, and the line that closes the folder or holds it open. |
| `explain(refusal)` | Puts a refusal in words. Free them with `pathskip_drop_Text`. |

- A path starts at the top of the tree, as in `src/main.c`, and the top is `""`. It's refused if it
  has a leading, trailing or doubled slash, a `.` or `..`, or a zero byte. It needn't be UTF-8.
- Prune by `look_below` alone, since an excluded folder may hold included files. It only knows the
  lists that you've set, so set a folder's own list before you ask.
- `look_below` errs toward walking. After `build/`, `!build/a.txt` and `*.txt`, it still has you
  walk `build`, though the last line cancels the exception.
- A cited line has a folder, a number and a text. They point into the tree, have no zero byte at
  the end, and last until the tree is changed or dropped.
- Any number of threads may ask at once, but none while a list is being set or removed.
- Running out of memory, or a `kind` that's neither file nor folder, aborts the process unless the
  call is in `pathskip_TRY` (pathskip_rt.h).

## Write a list

| Line | What it matches |
|-|-|
| `*.log` | That name, at any depth. `*` is any run of characters in a name, and `?` is one. |
| `[a-c]`, `[!a-c]`, `[[:digit:]]` | One character that's in a set, or isn't. |
| `/todo`, `doc/*.html` | A path from the list's own folder, as it has a slash before its end. |
| `build/` | Only a folder. |
| `a/**/b` | `b`, with any number of folders after `a`. |
| `cache/*`, `cache/**` | All that's in `cache`, but not `cache` itself. |
| `!keep.log` | The same as without the `!`, but it includes the path. |
| `# note` | Nothing. A backslash makes the next character plain, as in `\#`, `\!` or `\*`. |

A line that matches a folder matches all that's in it. A deeper list overrides a shallower one, and
within a list the last matching line wins. A path that no line matches is included.

The syntax is gitignore's, but **exceptions reach further than git's.** One can bring a file back
from an excluded folder, and one that matches a folder brings back all that earlier lines excluded
from it. So put lines for secrets, and for folders that should never be walked, after the exceptions.

## What's proved

These hold for all lists and paths, given how each line was parsed and which names each wildcard
matches:

- No path inside a folder that's called safe to skip would be included, while the lists stay the same.
- An excluded folder is called safe to skip unless an exception is cited. That's either in a list
  within the folder, or fits the folder's path as far as its first `**`.
- Setting or removing a list changes neither the verdict nor the line for a path outside its folder.
- The line that's cited for a path matches it and gives the verdict, and no line that's later or in
  a deeper list matches. Nothing is excluded without a line.
- A list that's accepted keeps every line that isn't blank or a comment, with its true number and
  text. A call that's refused changes nothing.
- `decide` and `look_below` always end, and never panic, short of running out of memory.

## What's only tested

- How a line's text becomes a pattern, which names a wildcard or a set matches, and which paths and
  lines are refused. These have examples, and all but sets, escapes and refusals are also compared
  with a slow model, in tests/model.tests.
- The C interface, threads and the walker, by test/hosts.sh.
- Speed, by hosts/c/bench.c. With 200 lines at the top of a tree and 100,000 lists below it, a
  question takes about 5 µs, and the tree about 180 MB. The time grows with a path's depth and the
  number of lines above it.
