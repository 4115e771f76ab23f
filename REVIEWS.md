# Reviews

## 2027-01-07, at 98a94e0
No bug was found.

### What was tried
- 17 million verdicts and their lines, through C, against a new model written from README.md. The
  25,000 random trees had lists that were set, refused and removed, and a name that changed. No
  folder that was called safe to skip had an included path, and the order of setting never mattered.
- 487,000 paths against `git check-ignore`, on single lines of sets, classes, escapes and blanks.
  Each line that was accepted gave git's verdict.
- `syncwalk` on 1,500 random folders, with and without `--copy-lists`. Without it, it printed what
  the build before the ticket did. That build's C callers still compile, and README.md's example
  runs.
- Bad arguments, a full output, 2,100 nested folders, linked lists, a list in UTF-16, and a file
  that comes and goes. Under valgrind, a cited line's bytes were passed back to replace or remove
  its list.
- 400,000 lists set and removed in three orders, lists of 2 MB, and lists of up to 100,000 paths.

### For the owner to decide
Each of these was seen, and could hurt a user. All but the third follow from what README.md or
NOTES.md says.

1. **Should `--copy-lists` ever copy more than lists?** Take `build/` at the top, an empty list in
   `build`, and `!id_rsa` in the list of `build/a`. Without the option, `build` is skipped. With it,
   `build/a/id_rsa` is included, and if that last list is `[`, the walk stops with status 1. The
   ticket's "every other path gets the verdict that it gets today" holds for the same lists, but the
   walker reads more of them. This bears on the open question in NOTES.md.
2. **Should the walker look for lists deep in an excluded folder?** With `build/` at the top and
   `!keep` in the list of `build/a`, it skips `build` without a word, with or without the option. So
   `keep` and that list aren't copied, though SPEC.md says that a folder is never safe to skip if an
   exception could include something in it.
3. **What should `--copy-lists` do with a list that's a link?** If `.syncignore` links to
   `.gitignore`, which has `.*`, the link is included and its target is excluded. The other machine
   gets a link that leads nowhere, and `syncwalk` stops there with status 1.
4. **Should a list in an excluded folder be copied?** After `private/`, the option includes
   `private/.syncignore`, and so gives away the names in it. After `final: .*`, it copies no list at
   all. The ticket asks for both.
5. **Should a long list of plain paths be fast?** A folder `photos` holds `IMG_00001.jpg` to
   `IMG_60000.jpg`, and the top list names every other one, as `/photos/IMG_00001.jpg`. The walk
   takes 90 s, against 19 s for git, and 0.2 s with one wildcard for the same files. At 100,000 such
   lines, one question takes 23 ms. Varied names do far better: 10,000 lines and 200,000 files take
   4 s.
6. **Should a line that's probably a mistake be refused?** `Final: *.key`, `final *.key`,
   `final: *.key # never`, and `final: *.key` with a space before it are all accepted, and `a.key`
   is included. Files also slip past a line after a second byte order mark, lines that end in CR
   alone, and `café` when the name on disk has a combining accent.
7. **Should one bad entry end the whole walk?** It stops with status 1 at a broken list in an
   excluded `node_modules`, at a folder named `.syncignore`, at a path of over 4 KB, and at a file
   that's deleted during the walk, even one that `*.tmp` excludes. That ended 9 of 40 walks of a
   busy folder.
8. **Should a list's size be limited?** Anyone who can write one can use the daemon's memory: 2 MB
   of the line `a` took 270 MB.
