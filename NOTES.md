# Notes

## Open questions
1. **Can an exception bring back a file from an excluded folder?** Here it can: `build/` and then
   `!build/notes.txt` includes the notes. Git would ignore that exception, but then SPEC.md's rule
   about skipping would have nothing to protect. The price is that an exception with no folder in
   it, such as `!*.md`, keeps the walker in every folder that an earlier line excluded.
2. **Does an exception that matches a folder bring back all that's in it?** Here it does, since a
   line that matches a folder matches its contents, and the last matching line wins. So `*.key` and
   then `!docs/` includes `docs/a.key`, where git wouldn't. Lines for secrets belong last.
3. **What about a list that lies unread in an excluded folder?** The library has no disk access, so
   "safe to skip" speaks of the lists that it has been given. A caller should give it a folder's own
   list before asking about that folder. A list that's deeper still counts only if the caller knows
   of it some other way, such as its index or a file watcher.

## Rules that must always hold
1. Skipping a folder that's called safe to skip never loses a path that would be included.
2. A list never affects paths outside its own folder.
3. A deeper list overrides a shallower one, and within a list the last matching line wins.
4. The line that's cited is the one that decided, and nothing is excluded without one.
5. An excluded folder that no exception can reach into is called safe to skip.
6. A list is taken whole or refused whole, and a refusal leaves the lists as they were.

## Other rules
