# pathskip

pathskip is a library for C programs that walk a tree of folders, as a file sync daemon does. You
give it the ignore lists that you find, which are much like `.gitignore` files. It says whether each
path is included, which line decided that, and when a whole folder is safe to skip.

It never touches the disk, and needs nothing from the system but memory. It's written in Stet, and
its main rules are [proved](#whats-proved).

## Try it

You need Linux, `stet` and a C compiler. From this folder, build the library and `syncwalk`, which
is a small walker that uses it:

```sh
stet build pathskip.stet --lib c -o out
cc -O2 -iquote out hosts/c/syncwalk.c out/libpathskip.a -pthread -o out/syncwalk
```

Then make a folder that has a list, and walk it. The walker reads each `.syncignore` that it meets.

```sh
mkdir -p out/demo/build/docs out/demo/build/obj
touch out/demo/main.c out/demo/build/docs/guide.pdf out/demo/build/obj/main.o
printf '%s\n' 'build/' '!/build/docs/*.pdf' > out/demo/.syncignore
out/syncwalk out/demo
```

It prints this:

```
include .syncignore
exclude build  (.syncignore:1: build/)
exclude build/docs  (.syncignore:1: build/)
include build/docs/guide.pdf  (.syncignore:2: !/build/docs/*.pdf)
exclude build/obj  (.syncignore:1: build/)
skip    build/obj  (.syncignore:1: build/)
include main.c
```

Line 1 excludes `build`, but line 2 brings a file back, so that folder is still walked. Nothing in
`build/obj` could be included, so that one is skipped.

To ship the library, use `stet release` in place of `stet build`. It first runs the proofs and the
Stet tests, which takes a few minutes.

## Call it

This program asks about one file and one folder. Compile it as you did `syncwalk.c`.

```c
#include <stdio.h>
#include <string.h>
#include "pathskip.h"

static pathskip_Bytes bytes(const char *text) {
  return (pathskip_Bytes){.data = (const uint8_t *)text, .size = strlen(text)};
}

int main(void) {
  pathskip_Tree tree;
  pathskip_Tree_new(&tree);
  pathskip_NothingOrRefusal set =
      pathskip_Tree_set_list(&tree, bytes(""), bytes("build/\n!/build/docs/*.pdf\n"));
  if (set.kind == pathskip_NothingOrRefusal_failed) return 1;

  pathskip_DecisionOrRefusal file =
      pathskip_Tree_decide(&tree, bytes("build/main.o"), pathskip_Kind_file);
  if (file.kind == pathskip_DecisionOrRefusal_failed) return 1;
  if (!file.ok.is_included) printf("excluded by line %d\n", (int)file.ok.line.value.number);

  pathskip_OutlookOrRefusal below = pathskip_Tree_look_below(&tree, bytes("build"));
  if (below.kind == pathskip_OutlookOrRefusal_failed) return 1;
  puts(below.ok.is_safe_to_skip ? "skip build" : "walk build");  // Line 2 has it walked.

  pathskip_drop_Tree(&tree);
}
```

| `pathskip_…` | What it does |
|-|-|
| `Tree_set_list(tree, folder, text)` | Sets or replaces a folder's list. Lists may come in any order. |
| `Tree_remove_list(tree, folder)` | Forgets a folder's list. |
| `Tree_decide(tree, path, kind)` | Says whether a path is included, and cites the deciding line if there is one. |
| `Tree_look_below(tree, folder)` | Says whether a folder is [safe to skip](#skip-a-folder), and why. |
| `Tree_set_list_name(tree, name)` | Has [the lists themselves](#copy-the-lists-too) included. |
| `explain(refusal)` | Puts a refusal in words. Free them with `pathskip_drop_Text`. |

- A path starts at the top of the tree, as in `src/main.c`, and the top is `""`. It's refused if it
  has a leading, trailing or doubled slash, a `.` or `..`, or a zero byte. It needn't be UTF-8.
- Only skip a folder when `look_below` says so, since an excluded folder may hold included files. It
  only knows the lists that you've set, so set the folder's own list first.
- A cited line has a folder, a number and a text. They point into the tree, have no zero byte at
  the end, and last until the tree is changed or dropped.
- Any number of threads may ask at once, but none while the tree is being changed.
- Running out of memory, or a `kind` that's neither file nor folder, aborts the process, unless you
  [guard the call](#ask-in-a-guarded-call).

Start your own walker from hosts/c/syncwalk.c, which copes with folders that change during the walk.
It leaves out an entry that has gone, and never enters a folder through a link below the top. If a
folder is replaced, it goes on with the one that it found, or stops with status 1 and names it. To
do the same, reach each entry from its folder's descriptor, and not by its path.

## Write a list

| Line | What it names |
|-|-|
| `*.log` | That name, at any depth. `*` is any run of characters in a name, and `?` is one. |
| `[a-c]`, `[!a-c]`, `[[:digit:]]` | One character that's in a set, or isn't. |
| `/todo`, `doc/*.html` | A path from the list's own folder, as it has a slash before its end. |
| `build/` | Only a folder. |
| `a/**/b` | `b`, with any number of folders after `a`. |
| `cache/*` | What's directly in `cache`, but not `cache` itself. |
| `cache/**` | What's in `cache` at every depth, but not `cache` itself. |
| `!keep.log` | The same as without the `!`, but it's an exception, and not an exclusion. |
| `final: *.key` | The same as without the `final:`, but no exception can undo it. |
| `# note` | Nothing. A backslash makes the next character plain, as in `\#`, `\!` or `\*`. |

A line *names* a file or folder when its pattern fits that very path, and *matches* that and all
that's inside it. Its *depth* on a path is that of the deepest thing it names, among the path and
the folders above it. One line is *stronger* than another if it's in a deeper list, or later in the
same one. Apart from [final lines](#say-never) and [copied lists](#copy-the-lists-too), the lines
that match a path decide it like this:

- An exception *undoes* an exclusion if it's stronger, and its depth is at least as great. So an
  exception for a folder undoes exclusions of that folder and of those above it, but not of things
  inside it.
- If any exclusion isn't undone, the path is excluded, and the strongest such exclusion is cited.
- Otherwise it's included. The strongest exception that undoes an exclusion is cited, or else the
  strongest exception. If no line matches, none is cited.

Take the lines `build/`, `*.o` and `!/build/docs/`:

| Path | Verdict | Why |
|-|-|-|
| `build/a.pdf` | Excluded by line 1 | No exception matches. |
| `build/docs/a.pdf` | Included by line 3 | It names `build/docs`, which is deeper than `build`. |
| `build/docs/a.o` | Excluded by line 2 | It names the file, which is deeper than `build/docs`. |

To bring back everything in a folder, write `!/build/docs/**`. As in git, `*`, `!*/` and `!*.c` keep
only folders and C files.

## Skip a folder

A line *closes* a folder when it excludes all that's in it. So `cache/`, `cache/*` and `cache/**`
close `cache`, and `*` closes its own list's folder. An exception *holds the folder open* if it
might bring something in it back, and the folder then has to be walked. `look_below` cites the line
that closes a folder, or the one that holds it open.

An excluded folder is safe to skip unless an exception that's stronger than its exclusion could name
something inside it. After `obj/`, `!docs/` holds `docs/obj` open, and `!/docs/` doesn't.

`look_below` errs toward walking. After `build/`, `!build/a.txt` and `*.txt`, it still has you walk
`build`, though the last line cancels the exception.

## Say "never"

A line that begins with exactly `final:` is a *final* exclusion. Spaces and tabs after the colon are
dropped, and the rest is a pattern. If that's empty, or begins with `!` or `#`, the list is refused.
Write `final: \!a` for the name `!a`, and `\final:a` for an ordinary exclusion of the name
`final:a`.

A path that a final line matches is excluded, whatever exceptions there are in any list, and its
verdict has `is_final`. If several match, the last one in the shallowest list is cited. Any other
path is decided as if those lines weren't there.

A folder is *sealed* if a final line closes it, and every folder inside it is then sealed too. It's
always safe to skip, its answer has `is_sealed`, and a final line is cited in the same way. If it's
sealed without its own list, you needn't open it at all. The exceptions in that list hold no folder
open, not even one above it. The list can still be set, refused and removed, and it counts again
once the seal is gone.

Take the lines `final: node_modules/`, `.env*` and `!.env.example`:

| Path | Answer | Why |
|-|-|-|
| `.env.example` | Included by line 3 | It undoes line 2. |
| `.env` | Excluded by line 2 | That isn't final, so an exception could bring it back. |
| `node_modules/p/.env.example` | Excluded by line 1 | That's final, so line 3 can't undo it. |
| `app/node_modules` | Sealed by line 1 | It's safe to skip, and `syncwalk` doesn't even open its list. |

Whoever can write a list can take its final lines out. So to guard a shared folder, put them in a
list above it.

## Copy the lists too

`.*` excludes each `.syncignore` along with the other hidden files. The other machine then has no
lists, and sends back what they keep out. To have them copied, tell the tree their name, before or
after you set any lists:

```c
pathskip_NothingOrRefusal named = pathskip_Tree_set_list_name(&tree, bytes(".syncignore"));
if (named.kind == pathskip_NothingOrRefusal_failed) return 1;
```

`syncwalk --copy-lists FOLDER` does just that. The name isn't a pattern, and case matters. Another
name replaces it, and the empty name turns this off, which is how a new tree starts. A name that has
a slash or a zero byte, or is `.` or `..`, is refused as a bad path.

While a folder has a list, even an empty one, the file of that name directly in it is a *list file*.
It's included and cites no line, whatever ordinary exclusions and exceptions match it. Only a final
line excludes it. Every other path is decided as it would be with no name, including a folder of
that name, and such a file in a folder that has no list.

A folder is never safe to skip while a list file in it, at any depth, is included. So after
`build/`, a list in `build` has that folder walked. If nothing else holds it open, `look_below`
cites no line. To keep a list from being copied, write a line such as `final: /p/.syncignore`. To
have a folder skipped whatever lists it has, write `final: build/`.

## Ask in a guarded call

A call that's *guarded* by `pathskip_TRY`, from pathskip_rt.h, gives a status where it would have
aborted. Even then, don't use a tree again if a call ran out of memory while changing it.

**Always ask with `NULL` for the heap,** whatever heap the tree was made with. The tree's own heap
is only for the calls that make, change or drop it.

```c
static pathskip_TryStatus guarded_decide(const pathskip_Tree *tree, pathskip_Bytes path,
                                         pathskip_Kind kind, pathskip_DecisionOrRefusal *answer) {
  return pathskip_TRY(NULL, *answer = pathskip_Tree_decide(tree, path, kind));
}

static pathskip_TryStatus guarded_look_below(const pathskip_Tree *tree, pathskip_Bytes folder,
                                             pathskip_OutlookOrRefusal *answer) {
  return pathskip_TRY(NULL, *answer = pathskip_Tree_look_below(tree, folder));
}
```

Any number of threads may call these at once. There's an answer just if the status is
`pathskip_RETURNED`. A question that stops leaves the tree as it was, though one that ran out of
memory leaks what it had allocated.

If you ask with the tree's heap instead, threads that ask at once corrupt memory, and
`pathskip_HEAP_BUSY` won't save them. Even in one thread, a question that stops then frees the whole
tree. Later calls with that heap give `pathskip_HEAP_LOST`, and others read freed memory.

## Limits

Of lists:

- Unlike in git, an exception such as `!*.md` keeps the walker in every folder that a weaker line
  excluded. Use final lines for folders that should never be walked.
- Git takes `final: *.key` for a file's name, so add a plain `*.key` if it reads the list too.
- Some mistakes are accepted, and miss their files: `Final: *.key`, `final *.key`, `\./a`, `a[/]b`,
  a line after a second byte order mark, and lines that end in CR alone.
- Nothing limits a list's size, so that's your job. A list can take 140 times its size in memory.

Of `syncwalk`:

- It never finds a list deeper in a folder that it skips. After `build/`, it misses a `!keep` in
  `build/a/.syncignore`. With `--copy-lists`, a list in `build` itself has that one read and obeyed.
- It reads no list above the folder that it's given, not even one with final lines.
- It can read a list as empty while that's rewritten in place, so rename a new one over it instead.
- It keeps every list that it has read in memory.
- It stops at any list that it can't use, unless a list above has sealed that folder. So a
  `lost+found` that it may not enter needs `final: /lost+found/`.
- `--copy-lists` includes a linked list as a link, whose target may be excluded.

## Speed

With 200 lines at the top of a tree and 100,000 lists below it, a question takes about 5 µs, and the
tree about 190 MB. Lines that spell out a path or a name stay fast in any number, unless about a
third of their list is like `*.jpg`. A walk of 60,000 files under 30,000 of them takes about 0.3 s.

`look_below` takes about 1 µs more for each sealed folder or excluded list file that it passes over.
Hostile lists of 2 MB, with paths of 4 KB, have made one question take 43 s.

## What's proved

These hold for all lists and paths, byte for byte. "Names", "matches", "closes" and "bad" mean what
src/syntax.stet says, in definitions that share nothing with the code. The proofs are about the
lists that you've set, so a folder that's safe to skip may still hold an unread list.

- **Skipping loses nothing.** No path in a folder that's called safe to skip would be included,
  until you change the tree.
- **A list stays in its folder.** Setting or removing it changes no verdict or line for a path
  outside. It can only change whether its own folder, one above it or one inside it is safe to skip.
- **Each verdict and its cited line follow this page,** for ordinary lines, final lines and list
  files. So no exception brings back what a final line matches, or undoes the exclusion of something
  deeper than what it names. The lists' name changes no other path's verdict or line.
- **An excluded folder is only walked for a reason.** Either an included list file is inside it, or
  a stronger exception could name something there.
- **A folder is called sealed just if a final line closes it,** and is then safe to skip. Once a
  list above has sealed it, the lists in it and inside it change no answer.
- **A call is refused just if its path, name or list is bad,** and nothing then changes. The refusal
  of a list gives the number of its first bad line. A list that's accepted keeps every line but its
  blanks and comments, with its true number and text.
- **Each call in the table above ends and never panics,** short of running out of memory. The proof
  doesn't say how soon it ends.

`stet prove --list-claims` prints every claim.

## What's only tested

- Tests check that src/syntax.stet says what this page does. They compare the library with a
  separate slow model in tests/, which has all of the syntax but the byte order mark, bytes that
  aren't UTF-8, and classes other than `digit`. Those have examples.
- The same model checks which mistake a refusal names. The words of `explain` have a few examples.
- Random lines check that one which spells out a path matches it, whatever is escaped.
- Random trees check that final lines and sealed lists change no answer for what no final line
  matches or seals. They also check that the lists' name only changes `look_below`'s answer where
  skipping would lose a list file.
- Tests run the C interface, threads, and this page's walk and guarded questions. The walker isn't
  proved, so tests cover its finding and reading lists, and folders that change as it walks.
- The proof that no call panics assumes that the library needs nothing but memory. A test runs
  hosts/c/bench.c with all else refused, apart from its clock and its output.
- Speed is only measured, by that benchmark and by hand. Tests only limit it for long lists of lines
  that spell out a path or a name.

## Run the proofs and tests

```sh
stet prove --thorough
stet test --thorough --scripts
```

The proofs take a few minutes, and need only `stet`. So do the tests without `--scripts`. With it,
test/hosts.py also tests the C callers. That needs Linux with ptrace and seccomp allowed, Python 3.9
or later, and a C compiler with a static libc. To run just some of those tests, give it a word from
their names, as in `test/hosts.py copy_lists`.
