# Notes

## Open questions
1. **Can an exception bring back a file from an excluded folder?** Here it can: `build/` and then
   `!build/notes.txt` includes the notes. Git would ignore that exception, but then SPEC.md's rule
   about skipping would have nothing to protect. The price is that an exception with no folder in
   it, such as `!*.md`, keeps the walker in every folder that an earlier line excluded.
2. **Does an exception that matches a folder bring back all that's in it?** Here it does, since a
   line that matches a folder matches its contents, and the last matching line wins. So `*.key` and
   then `!docs/` includes `docs/a.key`, where git wouldn't. Worse, git's usual way to keep only C
   files (`*`, `!*/`, `!*.c`) includes every file in every subfolder, such as `src/id_rsa`. The
   alternative is for such an exception to cancel only the lines that exclude the folder itself.
3. **What about a list that lies unread in an excluded folder?** The library has no disk access, so
   "safe to skip" speaks of the lists that it has been given. A caller should give it a folder's own
   list before asking about that folder. A list that's deeper still counts only if the caller knows
   of it some other way, such as its index or a file watcher. So after `build/`, `syncwalk` misses a
   `!keep` in `build/a/.syncignore`, until an unrelated line such as `!*.md` makes it walk there.
4. **Should a list's size be limited?** Nothing limits it, in the library or in `syncwalk`, which
   reads a file of any size whole. A hostile list of 2 MB can take 260 MB, and 8 s for each long
   path. A limit would stop that, but would refuse any honest list that's larger.
5. **Should `syncwalk` skip an excluded folder whose own list it can't use?** Here it stops, since
   that list might have an exception. So a `lost+found` that it may not enter, or a broken list in
   `node_modules`, ends the whole walk, and excluding the folder doesn't help.
6. **Should a line that's probably a mistake be refused?** As in git, these are accepted and miss
   the files that were meant: `\./a`, `a[/]b`, a line that begins with a second byte order mark, as
   when two lists are joined, and a list whose lines end in CR alone.

## Rules that must always hold
1. Skipping a folder that's called safe to skip never loses a path that would be included.
2. A list never affects paths outside its own folder.
3. A deeper list overrides a shallower one, and within a list the last matching line wins.
4. The line that's cited is the one that decided, and nothing is excluded without one.
5. An excluded folder that no exception can reach into is called safe to skip.
6. A list is taken whole or refused whole, and a refusal leaves the lists as they were.

## Other rules
- A list is refused, with the number of its first bad line, for an unclosed `[`, a backward range,
  an unknown class, a backslash at the end of a line or before its final slash, a name that's
  empty, `.` or `..`, or a zero byte. Skipping such a line could copy a secret or drop a file
  without a word.
- A list may begin with a UTF-8 byte order mark, and its lines may end in CR LF. A CR at the very
  end of a list is dropped too. Any other CR is part of its line, as in git.
- Spaces at the end of a line are dropped unless a backslash escapes them. Those at the start count.
- Case matters, and Unicode isn't normalized. A wildcard matches a leading dot.
- `?` and a set match one UTF-8 character, or one byte that isn't part of any. Classes are ASCII.
- `[^a]` means `[!a]`. A slash in a set never matches, since no name has one. As in git, it still
  ties the line to its list's folder, so `[^/]*.key` doesn't match `x/a.key`.
- An escaped slash between two names is a slash, so `keys\/a` means `keys/a`. A line that begins or
  ends with one is refused. `**\/a` means `**/a`, though git's leaves out an `a` at the top.
- `**` within a name means `*`. A name of three or more stars means `**`.
- A list doesn't affect its own folder, so the top of the tree is always included.
- `syncwalk` treats a symbolic link as a file, and stops with status 1 at a list that's refused or
  isn't a regular file, or at anything that it can't read. It does follow a link to a list, and
  stops if that leads nowhere.
- `syncwalk` prints an ASCII control character in a name or a line in octal, as in `\012`. Its
  report is for people, and looks the same for a name that has those four characters.
