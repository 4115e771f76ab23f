# pathskip

A library for C programs that walk a tree under nested ignore lists. It says whether a path is
included, cites the line that decided, and says when a whole folder is safe to skip. It's written in
Stet, never touches the disk, and needs nothing from the system but memory.

## Build it

    stet release pathskip.stet --lib c -o out
    cc -O2 -iquote out hosts/c/syncwalk.c out/libpathskip.a -pthread -o out/syncwalk
    out/syncwalk hosts

`syncwalk` is a small walker to start from. It reads each `.syncignore` in the folder that it's
given, and prints lines like these:

    exclude build  (.syncignore:2: build/)
    include build/docs/guide.pdf  (.syncignore:4: !/build/docs/*.pdf)
    skip    build/obj  (.syncignore:2: build/)

With `--copy-lists` before the folder, it [includes the lists themselves](#copy-the-lists-too).

It's for Linux, and the folder may change as it's walked. An entry that has gone is left out. Below
the folder that it's given, it never enters a folder through a link. If a folder is replaced, it
either goes on with the one that it found, or stops with status 1 and names it. A walker of your own
should do as it does, and reach each entry from its folder's descriptor, and not by its path.

## Call it

```c
#include <stdio.h>
#include <string.h>
#include "pathskip.h"

static pathskip_Bytes bytes(const char *text) {
  return (pathskip_Bytes){.data = (const uint8_t *)text, .size = strlen(text)};
}

int main(void) {
  pathskip_Tree tree;
  pathskip_Tree_new(&tree);
  pathskip_NothingOrRefusal set =
      pathskip_Tree_set_list(&tree, bytes(""), bytes("build/\n!/build/docs/*.pdf\n"));
  if (set.kind == pathskip_NothingOrRefusal_failed) return 1;

  pathskip_DecisionOrRefusal file =
      pathskip_Tree_decide(&tree, bytes("build/main.o"), pathskip_Kind_file);
  if (file.kind == pathskip_DecisionOrRefusal_failed) return 1;
  if (!file.ok.is_included) printf("excluded by line %d\n", (int)file.ok.line.value.number);

  pathskip_OutlookOrRefusal below = pathskip_Tree_look_below(&tree, bytes("build"));
  if (below.kind == pathskip_OutlookOrRefusal_failed) return 1;
  puts(below.ok.is_safe_to_skip ? "skip build" : "walk build");  // Line 2 keeps it open.

  pathskip_drop_Tree(&tree);
}
```

| `pathskip_…` | What it does |
|-|-|
| `Tree_set_list(tree, folder, text)` | Sets or replaces a folder's list. Lists may come in any order. |
| `Tree_remove_list(tree, folder)` | Forgets a folder's list. |
| `Tree_set_list_name(tree, name)` | Gives the name of the list files, so that they're included. |
| `Tree_decide(tree, path, kind)` | Gives `is_included`, `is_final`, and the deciding line if there is one. |
| `Tree_look_below(tree, folder)` | Gives `is_safe_to_skip`, `is_sealed`, and the line that closes the folder or holds it open. |
| `explain(refusal)` | Puts a refusal in words. Free them with `pathskip_drop_Text`. |

- A path starts at the top of the tree, as in `src/main.c`, and the top is `""`. It's refused if it
  has a leading, trailing or doubled slash, a `.` or `..`, or a zero byte. It needn't be UTF-8.
- Prune by `look_below` alone, since an excluded folder may hold included files. It only knows the
  lists that you've set, so set a folder's own list before you rely on its answer. But if it calls
  the folder sealed without that list, you needn't open the folder at all.
- An excluded folder is safe to skip unless an exception that's stronger than its exclusion could
  name something inside it. After `obj/`, `!docs/` holds `docs/obj` open, and `!/docs/` doesn't.
  An included list file inside a folder holds it open too.
- `look_below` errs toward walking. After `build/`, `!build/a.txt` and `*.txt`, it still has you
  walk `build`, though the last line cancels the exception. So it does for `!build/a[/]b`, which no
  name fits.
- A cited line has a folder, a number and a text. They point into the tree, have no zero byte at
  the end, and last until the tree is changed or dropped.
- Any number of threads may ask at once, but none while a list or the name is being changed. In a
  guarded call, that takes [one more rule](#ask-in-a-guarded-call).
- Running out of memory, or a `kind` that's neither file nor folder, stops the call. That aborts the
  process unless the call is *guarded*, by `pathskip_TRY` (pathskip_rt.h). Even then, don't use a
  tree again if a call ran out of memory while changing it.

## Ask in a guarded call

**Always ask with `NULL` for the heap,** whatever heap the tree was made with. The tree's own heap
is only for the calls that make, change or drop it.

```c
static pathskip_TryStatus guarded_decide(const pathskip_Tree *tree, pathskip_Bytes path,
                                         pathskip_Kind kind, pathskip_DecisionOrRefusal *answer) {
  return pathskip_TRY(NULL, *answer = pathskip_Tree_decide(tree, path, kind));
}

static pathskip_TryStatus guarded_look_below(const pathskip_Tree *tree, pathskip_Bytes folder,
                                             pathskip_OutlookOrRefusal *answer) {
  return pathskip_TRY(NULL, *answer = pathskip_Tree_look_below(tree, folder));
}
```

Any number of threads may call these at once. There's an answer just if the status is
`pathskip_RETURNED`. A question that stops leaves the tree as it was, though one that ran out of
memory leaks what it had allocated.

If you ask with the tree's heap instead:

- Threads that ask at once corrupt memory, and usually crash the process. Don't count on
  `pathskip_HEAP_BUSY`, since that test isn't safe between threads.
- Even in one thread, a question that stops frees the whole tree. Later calls with that heap give
  `pathskip_HEAP_LOST`. Any other call reads freed memory, and may include an excluded file.

## Write a list

| Line | What it names |
|-|-|
| `*.log` | That name, at any depth. `*` is any run of characters in a name, and `?` is one. |
| `[a-c]`, `[!a-c]`, `[[:digit:]]` | One character that's in a set, or isn't. |
| `/todo`, `doc/*.html` | A path from the list's own folder, as it has a slash before its end. |
| `build/` | Only a folder. |
| `a/**/b` | `b`, with any number of folders after `a`. |
| `cache/*` | What's directly in `cache`, but not `cache` itself. |
| `cache/**` | What's in `cache` at every depth, but not `cache` itself. |
| `!keep.log` | The same as without the `!`, but it's an exception, and not an exclusion. |
| `final: *.key` | The same as without the `final:`, but no exception can undo it. |
| `# note` | Nothing. A backslash makes the next character plain, as in `\#`, `\!` or `\*`. |

A line *names* a file or folder when its pattern fits that very path, and *matches* that and all
that's inside it. Its *depth* on a path is that of the deepest thing it names, among the path and
the folders above it. One line is *stronger* than another if it's in a deeper list, or later in the
same one. Of the lines that match a path, if none is final and the path isn't a list file:

- An exception *undoes* an exclusion if it's stronger, and its depth is at least as great. So an
  exception for a folder undoes exclusions of that folder and of those above it, but not of things
  inside it.
- If any exclusion isn't undone, the path is excluded, and the strongest such exclusion is cited.
- Otherwise it's included. The strongest exception that undoes an exclusion is cited, or else the
  strongest exception. If no line matches, none is cited.

Take the lines `build/`, `*.o` and `!/build/docs/`:

| Path | Verdict | Why |
|-|-|-|
| `build/a.pdf` | Excluded by line 1 | No exception matches. |
| `build/docs/a.pdf` | Included by line 3 | It names `build/docs`, which is deeper than `build`. |
| `build/docs/a.o` | Excluded by line 2 | It names the file, which is deeper than `build/docs`. |

To bring back everything in a folder, write `!/build/docs/**`. As in git, `*`, `!*/` and `!*.c` keep
only folders and C files.

## Say "never"

A line that begins with exactly `final:` is a *final* exclusion. Spaces and tabs after the colon are
dropped, and the rest is a pattern. If that's empty, or begins with `!` or `#`, the list is refused.
Write `final: \!a` for the name `!a`, and `\final:a` for an ordinary exclusion of the name
`final:a`.

A path that a final line matches is excluded, whatever exceptions there are in any list, and its
verdict has `is_final`. If several match, the last one in the shallowest list is cited. Any other
path is decided as if those lines weren't there.

A folder is *sealed* if a final line closes it, as `cache/`, `cache/*` and `cache/**` close `cache`,
and as `*` closes its own list's folder. Every folder inside it is then sealed too. A sealed folder
is always safe to skip, and cites a final line that's chosen in the same way. The exceptions in its
list hold no folder open, not even one above it. That list can still be set, refused and removed,
and it counts again once the seal is gone.

Take the lines `final: node_modules/`, `.env*` and `!.env.example`:

| Path | Answer | Why |
|-|-|-|
| `.env.example` | Included by line 3 | It undoes line 2. |
| `.env` | Excluded by line 2 | That isn't final, so an exception could bring it back. |
| `node_modules/p/.env.example` | Excluded by line 1 | That's final, so line 3 can't undo it. |
| `app/node_modules` | Sealed by line 1 | It's safe to skip, and `syncwalk` doesn't even open its list. |

Whoever can write a list can take its final lines out. So to guard a shared folder, put them in a
list above it.

## Copy the lists too

`.*` excludes each `.syncignore` along with the other hidden files. The other machine then has no
lists, and sends back what they keep out. To have them copied, tell the tree their name, before or
after you set any lists:

```c
pathskip_NothingOrRefusal named = pathskip_Tree_set_list_name(&tree, bytes(".syncignore"));
if (named.kind == pathskip_NothingOrRefusal_failed) return 1;
```

It's a plain name and not a pattern, and case matters. Another name replaces it, and the empty name
turns this off, which is how a new tree starts. A name that has a slash or a zero byte, or is `.` or
`..`, is refused as a bad path, and nothing changes.

While a folder has a list, even an empty one, the file of that name directly in it is a *list file*.
It's included and cites no line, whatever ordinary exclusions and exceptions match it. Only a final
line excludes it. Every other path is decided as it would be with no name, including a folder of
that name, and such a file in a folder that has no list.

`syncwalk --copy-lists FOLDER` gives the name `.syncignore`. With the list `.*` at the top, and the
list `secret.txt` in `p`, it prints:

    exclude .env  (.syncignore:1: .*)
    include .syncignore
    include p
    include p/.syncignore
    exclude p/secret.txt  (p/.syncignore:1: secret.txt)

A folder is never safe to skip while a list file in it, at any depth, is included. So after
`build/`, a list in `build` has that folder walked. If nothing else holds it open, `look_below`
cites no line. To keep a list from being copied, write a line such as `final: /p/.syncignore`. To
have a folder skipped whatever lists it has, write `final: build/`.

## Limits

- **Git and older builds of this library take a final line for a file's name.** They read
  `final: *.key` without a word, and exclude no key. If they read the list too, add a plain `*.key`.
  This build does the same with a line that's nearly final, such as `Final: *.key` or `final *.key`.
- **Unlike in git, an exception can bring something back from an excluded folder.** So one for any
  depth, such as `!*.md` or `!*/`, keeps the walker in every folder that a weaker line excluded. Use
  final lines for folders that should never be walked.
- **A list counts only once the caller has given it.** After `build/`, `syncwalk` skips `build`, and
  so misses a `!keep` in `build/a/.syncignore`, until a line such as `!*.md` makes it walk there.
  Nor does `--copy-lists` find that list. But a list in `build` itself then makes it walk `build`,
  so the one in `build/a` is read, copied and obeyed.
- **Limiting a list's size is the caller's job.** Neither the library nor `syncwalk` does. A list
  can take about 140 times its size in memory, and a hostile one can make each question take
  seconds.
- **Only plain lines stay fast in any number.** A line is plain if it spells out a path or a name,
  as `/photos/a.jpg`, `!a.jpg` and `final: cache/**` do. A question tries every line like `*.jpg`,
  and every one like `/photos/*.jpg` if it's about `photos`. It tries all of a list if that has up
  to 250 lines, or if about a third of them are like `*.jpg`.
- **`syncwalk` stops at any list that it can't use,** even in an excluded folder, since that list
  might have an exception. So a `lost+found` that it may not enter ends the whole walk, unless a
  list above has sealed it, as `final: /lost+found/` does.
- **Sealed lists that you've set still take time.** To pass over their exceptions, `look_below` on a
  folder above them asks a few more questions for each outermost sealed folder that holds any. It's
  about 1 µs for each with ordinary lists, however many lists the folder holds.
- **So do list files that final lines exclude.** Before it calls a folder safe to skip, `look_below`
  tries each list file inside, passing over sealed folders as above. It's about 1 µs for each with
  ordinary lists. While there's a name, the tree also keeps a sorted copy of its lists' folders,
  which `set_list_name` makes afresh.
- **Some lines are accepted and miss their files,** as in git: `\./a`, `a[/]b`, a line that begins
  with a second byte order mark, as when two lists are joined, and lines that end in CR alone.

## What's proved

These hold for all lists and paths, byte for byte. "Names", "matches", "closes" and "bad" mean what
src/syntax.stet says, in definitions that share nothing with the code.

They're about the lists that you've set. Finding and reading lists is the caller's job, and in
`syncwalk` it's only tested. So a folder that's safe to skip may hold an unread list with an
exception. And `--copy-lists` can have more lists read, and so more files included: see
[Limits](#limits).

Calls:

- A call is refused just if its path or name is bad, or its list has a bad line. Nothing then
  changes. For a list, the refusal gives the number of the first bad line.
- A list that's accepted keeps just the lines that aren't blank or comments, with their true numbers
  and text. It makes no difference whether the last line has its LF.
- A new tree has no name for its lists, and only `set_list_name` changes that name.
- `set_list`, `remove_list`, `set_list_name`, `decide`, `look_below` and `explain` always end, and
  never panic, short of running out of memory. The proof doesn't say how soon.

Verdicts:

- No exception brings back a path that a final line matches. Just those verdicts are called final,
  and they cite the last such line in the shallowest list that has one.
- A list file that no final line matches is included, and cites no line. The name of the lists
  changes no verdict or line for any other path.
- If a path isn't a list file and no final line matches it:
  - It gets the verdict and the line that [the rule of undoing](#write-a-list) gives.
  - An exception never undoes the exclusion of something deeper than what it names. So `!/docs/`
    doesn't bring back `docs/a.o` after `*.o`.
  - If every folder above it is included, the strongest line that names it, if any does, gives the
    verdict. Another line may be the one that's cited.
- A line that's cited matches the path, and nothing is excluded without a line.
- Setting or removing a list changes no verdict or line for a path outside its folder.
- A line that's a name of ASCII letters, digits, `.`, `_` and `-`, such as `.env`, matches just the
  paths that have that name somewhere below its list's folder.

Skipping:

- No path inside a folder that's called safe to skip would be included, not even a list file, until
  you set or remove a list, or change their name.
- A folder is called sealed just if a final line closes it. It's then safe to skip, and cites the
  last such line in the shallowest list that has one. Every folder inside it is sealed too.
- Once a list above a folder has sealed it, the lists in that folder and inside it change no part of
  any answer from `decide` or `look_below`.
- An excluded folder is called safe to skip unless one of these holds it open:
  - A list file inside it that's included.
  - An exception in its own list or a deeper one. That doesn't count if the list's folder is sealed,
    or a later line in the list, such as `*`, closes that folder.
  - An exception in a list above it that's stronger than its exclusion, and could name something
    inside it. That's taken to be so if it fits the folder's path and goes on past it, or fits as
    far as a `**`. A line for any depth, such as `!*.md`, always could.
- The same goes for any folder that a line closes, as `cache/*` closes `cache`, except that a
  stronger exception that matches the folder may hold it open too.
- Setting or removing a list can only change whether its own folder, one above it or one inside it
  is safe to skip.

## What's only tested

- That src/syntax.stet says what this page does. The code that's proved against it has examples,
  with every byte for every class, and is compared with a separate slow model in tests/. The model
  has all of the syntax but the byte order mark, bytes that aren't UTF-8, and classes other than
  `digit`.
- That a line which spells out a path matches it, whatever is escaped, by tests/spelling.tests.
- That taking out the final lines and the sealed lists changes no answer for a path that no final
  line matches, or with no name, for a folder that isn't sealed. That's on random lists, in
  tests/model.tests.
- That the name only changes `look_below`'s answer where skipping would lose a list file, by the
  same tests.
- Which mistake a refusal names, by the same model. The words of `explain` have a few examples.
- The C interface, threads and the walker, by test/hosts.py. That includes the walker's leaving a
  sealed folder unopened, `--copy-lists`, and this page's example of guarded questions. A `kind`
  from C is checked on each call.
- Walks of a folder that changes, by test/busy_walks.py. It replaces, moves or deletes a folder, or
  a file, before each of the walker's system calls in turn.
- That the library needs nothing from the system but memory, which `never panics` takes for granted.
  test/hosts.py runs the benchmark with all else refused, apart from its clock and its output.
- Speed, by hosts/c/bench.c, which only sets a limit for long lists of plain lines. Under 20,000 of
  those, a question takes about 3 µs, and a walk of 60,000 files under 30,000 takes about 0.3 s.
  With 200 lines at the top of a tree and 100,000 lists below it, a question takes about 5 µs, and
  the tree about 190 MB. Hostile lists of 2 MB take about 0.1 s each to set and to ask about a short
  path. The time grows with a path's size times the size of the lists above it. Where an exception
  matches, `decide` may go through those lists twice, and `look_below` three times. Measured by
  hand, such a list took up to 12 s for one path of 4 KB, or 31 s with an exception. Final lines
  take one more pass. With 2 MB of them at the top, and a sealed list 4 KB down, `look_below` took
  43 s for the top itself. Where final lines exclude the list files in a folder, it took 1.3 s for
  1,000 of them under 2 MB of such lines, and 13 s for 2,000 nested lists that each have one.
