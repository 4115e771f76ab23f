# Reviews

## 2027-01-07, a second look, at 7f6527d
Three bugs were found, each with README.md's release build. None is in the rules for matching.

### Bugs, worst first
1. **Threads that ask at once crash, if they use `pathskip_TRY` with the tree's heap.**
   - Input: with one `pathskip_Heap heap = {0}`, make a tree and set the top list `*.key`, each in
     `pathskip_TRY(&heap, …)`. Then have two threads each run this 100,000 times:
     `pathskip_TRY(&heap, answer = pathskip_Tree_decide(&tree, bytes("x/y/a.key"), pathskip_Kind_file))`.
   - Right answer: excluded by line 1, or else the status `pathskip_HEAP_BUSY`, which pathskip_rt.h
     gives for a heap that a running call has. README.md says that any number of threads may ask at
     once, and offers `pathskip_TRY` in its next point. Neither says that a heap can't be shared.
   - What happened: all 100 runs died, 99 by SIGSEGV and one with "double free or corruption". One
     thread is fine, and so are four that ask with `NULL` or with a heap each.
2. **`syncwalk` follows a folder that's swapped for a link, and includes what's behind it.**
   - Input: a folder `s` has the list `final: /private/`, the file `private/id_rsa`, and an empty
     folder `p`. During the walk, `p` is replaced by a link to `private`. This holds the walker at
     the right moment:

         (cd s; sleep 1; rmdir p; ln -s private p) &
         strace -o /dev/null -P p/.syncignore -e inject=newfstatat:delay_enter=2s out/syncwalk s

   - Right answer: nothing is included under `p`, or the walk stops with status 1. NOTES.md says
     that a link is treated as a file, and rule 14 that nothing is opened in a sealed folder.
   - What happened: it printed `include p/id_rsa`, and ended with status 0. Without strace, a loop
     of plain renames got that in 4 of 1,000 walks. A link to a folder outside the tree works too,
     so anyone who shares a folder can have files included that aren't theirs.
3. **The ninth list aborts the process where the system refuses `getrandom`,** as a kernel before
   Linux 3.17 or a daemon's seccomp filter would. The refusal was simulated.
   - Input: a folder `e` holds `p1` to `p9`, each with the list `*.o`. Run
     `strace -o /dev/null -e inject=getrandom:error=ENOSYS out/syncwalk e`.
   - Right answer: 18 lines and status 0. README.md calls it proved that `set_list` never panics,
     short of running out of memory, and doesn't say that it needs anything of the system.
   - What happened: it printed `pathskip: Entropy`, and died by SIGABRT. Eight lists are fine. In
     `pathskip_TRY`, the ninth `set_list` gives `pathskip_PANICKED`, with ENOSYS or EPERM.

### What else was tried
These are things that the review below doesn't list. None showed a bug.
- Each allocation of the five calls on a tree, and of `explain`, failing in turn in
  `pathskip_TRY(NULL, …)`, and each bad `kind`. The tree still answered after a question stopped.
- 134,000 files in 3,000 trees with nested lists of several lines, against `git ls-files`. They
  only differed where an exception brought a file back from an excluded folder.
- 9 million paths, with broken UTF-8 and with arguments next to unreadable pages, on four threads
  with small stacks. The answers were the same from `stet build`, a release, a static link, a shared
  object, and with pathskip_rt.c. Helgrind and memcheck found nothing in shorter runs.
- 10 million lists set and nearly all removed, with no leak or slowing. A list of over 4 GB. Lists
  in 19 shapes, none of which took more than README.md's 130 times its size.
- I/O errors at the walker's reads and writes, a closed output, and a report written over a list.

### For the owner to decide
1. **Should README.md say that a question can lose the tree?** It only warns of running out of
   memory while changing one. But if `decide` runs out of memory or gets a bad `kind` in
   `pathskip_TRY` with the tree's heap, the tree is freed, as pathskip_rt.h says. A plain `decide`
   then read freed memory, and included `a.key` despite `*.key`.
2. **Should the walker notice a list that's being saved?** While `final: *.key` was saved about once
   a millisecond, `a.key` was included with status 0 in 83 of 400 walks if the list was rewritten in
   place, and in 72 if the old one was first moved away. Renaming a new one over it was always safe.
3. **Should a list above the walked folder count?** README.md says to guard a shared folder with
   final lines in a list above it. With `final: *.key` in `top`, `syncwalk top` excludes
   `shared/a.key`, but `syncwalk top/shared` includes it without a word.
4. **Should the walker forget the lists of folders that it has left?** 20,000 projects that each
   have an ordinary list of 200 patterns, or 2 KB, took it 1.8 GB.

## 2027-01-07, at 98a94e0
No bug was found.

### What was tried
- 17 million verdicts and their lines, through C, against a new model written from README.md. The
  25,000 random trees had lists that were set, refused and removed, and a name that changed. No
  folder that was called safe to skip had an included path, and the order of setting never mattered.
- 487,000 paths against `git check-ignore`, on single lines of sets, classes, escapes and blanks.
  Each line that was accepted gave git's verdict.
- `syncwalk` on 1,500 random folders, with and without `--copy-lists`. Without it, it printed what
  the build before the ticket did. That build's C callers still compile, and README.md's example
  runs.
- Bad arguments, a full output, 2,100 nested folders, linked lists, a list in UTF-16, and a file
  that comes and goes. Under valgrind, a cited line's bytes were passed back to replace or remove
  its list.
- 400,000 lists set and removed in three orders, lists of 2 MB, and lists of up to 100,000 paths.

### For the owner to decide
Each of these was seen, and could hurt a user. All but the third follow from what README.md or
NOTES.md says.

1. **Should `--copy-lists` ever copy more than lists?** Take `build/` at the top, an empty list in
   `build`, and `!id_rsa` in the list of `build/a`. Without the option, `build` is skipped. With it,
   `build/a/id_rsa` is included, and if that last list is `[`, the walk stops with status 1. The
   ticket's "every other path gets the verdict that it gets today" holds for the same lists, but the
   walker reads more of them. This bears on the open question in NOTES.md.
2. **Should the walker look for lists deep in an excluded folder?** With `build/` at the top and
   `!keep` in the list of `build/a`, it skips `build` without a word, with or without the option. So
   `keep` and that list aren't copied, though SPEC.md says that a folder is never safe to skip if an
   exception could include something in it.
3. **What should `--copy-lists` do with a list that's a link?** If `.syncignore` links to
   `.gitignore`, which has `.*`, the link is included and its target is excluded. The other machine
   gets a link that leads nowhere, and `syncwalk` stops there with status 1.
4. **Should a list in an excluded folder be copied?** After `private/`, the option includes
   `private/.syncignore`, and so gives away the names in it. After `final: .*`, it copies no list at
   all. The ticket asks for both.
5. **Should a long list of plain paths be fast?** A folder `photos` holds `IMG_00001.jpg` to
   `IMG_60000.jpg`, and the top list names every other one, as `/photos/IMG_00001.jpg`. The walk
   takes 90 s, against 19 s for git, and 0.2 s with one wildcard for the same files. At 100,000 such
   lines, one question takes 23 ms. Varied names do far better: 10,000 lines and 200,000 files take
   4 s.
6. **Should a line that's probably a mistake be refused?** `Final: *.key`, `final *.key`,
   `final: *.key # never`, and `final: *.key` with a space before it are all accepted, and `a.key`
   is included. Files also slip past a line after a second byte order mark, lines that end in CR
   alone, and `café` when the name on disk has a combining accent.
7. **Should one bad entry end the whole walk?** It stops with status 1 at a broken list in an
   excluded `node_modules`, at a folder named `.syncignore`, at a path of over 4 KB, and at a file
   that's deleted during the walk, even one that `*.tmp` excludes. That ended 9 of 40 walks of a
   busy folder.
8. **Should a list's size be limited?** Anyone who can write one can use the daemon's memory: 2 MB
   of the line `a` took 270 MB.
