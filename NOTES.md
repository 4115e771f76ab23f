# Notes

## Rules that must always hold
README.md says what "names", "matches", "depth", "stronger", "final", "closes", "sealed" and "list
file" mean. Where SPEC.md says that a deeper list overrides and that the last matching line wins,
read rules 3 to 7.

1. Skipping a folder that's called safe to skip never loses a path that would be included.
2. A list never affects paths outside its own folder.
3. No exception, in any list, brings back a path that a final line matches. Such a verdict is called
   final, and cites the last matching final line of the shallowest list that has one.
4. A list file is included, and cites no line, unless a final line matches it.
5. Any other path is excluded just if an exclusion matches it and no exception undoes that. An
   exception undoes an exclusion if it's stronger, and its depth on the path is at least as great.
   So it never undoes the exclusion of something deeper than what it names.
6. Where rule 5 decides, an excluded path cites the strongest exclusion that isn't undone. An
   included one cites the strongest exception that undoes an exclusion, or else the strongest that
   matches, if any does.
7. Where rule 5 decides, every folder above the path is included, and any line names the path, the
   strongest such line gives the verdict, as in git.
8. A folder is called safe to skip if a line closes it, no included list file is inside it, and no
   stronger exception matches it or could name something inside it. If that line is the one that
   excludes the folder, only an exception that could name something inside it counts.
9. A folder is called sealed just if a final line closes it. It's then safe to skip, and cites the
   last such line of the shallowest list that has one.
10. While a folder is sealed, the exceptions in its list hold no folder open. If a list above has
    sealed it, the lists in it and inside it change no answer at all, and `syncwalk` opens nothing
    in it.
11. A list is taken whole or refused whole, and a refusal leaves the lists as they were.
12. Below the folder that it's given, `syncwalk` never enters a folder through a link, whenever that
    link appears. A folder's list and its entries come from the same folder.
13. Any number of threads may ask at once, and a question that stops does the tree no harm, so long
    as each guarded question has `NULL` for its heap.
14. The library needs nothing from the system but memory. So it can't use std's Map or Set, which
    need random bytes.

## Other rules
Lists:

- A list is refused for an unclosed `[`, a backward range, an unknown class, a backslash at the end
  of a line or before its final slash, a name that's empty, `.` or `..`, or a zero byte. Skipping
  such a line could copy a secret or drop a file without a word.
- All that follows `final:` and its blanks is the pattern, so `final: final:a` names `final:a`, and
  `!final:a` is an exception for that name.
- A list may begin with a UTF-8 byte order mark, and its lines may end in CR LF. A CR at the very
  end of a list is dropped too. Any other CR is part of its line, as in git.
- Spaces at the end of a line are dropped unless a backslash escapes them. Those at the start count.
- Case matters, and Unicode isn't normalized. A wildcard matches a leading dot.
- `?` and a set match one UTF-8 character, or one byte that isn't part of any. Classes are ASCII.
- `[^a]` means `[!a]`. A slash in a set never matches, since no name has one. As in git, it still
  ties the line to its list's folder, so `[^/]*.key` doesn't match `x/a.key`.
- An escaped slash between two names is a slash, so `keys\/a` means `keys/a`. A line that begins or
  ends with one is refused. `**\/a` means `**/a`, though git's leaves out an `a` at the top.
- `**` within a name means `*`. A name of three or more stars means `**`.
- `a/**/` names the folders in `a` at every depth, and `a/*/` only those directly in it.

Answers:

- A list doesn't affect its own folder, so the top of the tree is always included.
- An exception in a folder's own list, or in a deeper one, could name something inside it. It
  doesn't count if a later line in that list, such as `*`, closes the list's folder.
- An exception in a list above a folder could name something inside it if it fits the folder's path
  and goes on past it, or fits as far as a `**`. So `!*.md` always could, and `!build/a[/]b` holds
  `build` open though no name fits it.
- An included folder is safe to skip if all that's in it stays excluded, as `cache/keep` is after
  `cache/**` and `!cache/keep/`.
- A folder that has to be walked may cite an exception that only names it or a folder above it, but
  only if that exception is deep enough to undo each line that closes the folder.

`syncwalk`:

- It treats a symbolic link as a file. It does follow a link to a list, and stops if that leads
  nowhere.
- Outside the folders that rule 10 leaves unopened, it stops with status 1 at a list that's refused
  or isn't a regular file, or at anything that it can't read. So it does if it can't write its
  report.
- A folder that goes after its line has been printed counts as empty. A list that was found and then
  can't be read still stops the walk, even if its whole folder has just been deleted.
- If a folder is moved or replaced once it has been opened, the walk goes on in the one that was
  found, under its old path. If it's replaced just before that, the walk stops and names it. It may
  also stop where folders are nested more deeply than files may be open.
- It stops with status 1 at a path of 4,096 bytes or more, counting that of a list it seeks.
- It takes a first argument of `--copy-lists` for the option, so a folder of that name is given as
  `./--copy-lists`.
- It prints an ASCII control character in a name or a line in octal, as in `\012`. Its report is for
  people, and looks the same for a name that has those four characters.
