// Searches the lists above a path for the line that decides it.

part of pathskip

// Returns the last final line that matches, in the shallowest list that has one.
fn Tree.final_line(self, path: [u8], subject: Subject) -> Line? {
  from self
  claim (result is not none) == @has_final(path, subject)
  claim if result is some(line) { @is_chosen_final(line, path, subject) }

  if @with_finals.size == 0 { return none }
  for at in 0..paths.prefix_limit(path, subject) {
    // No shallower list has such a line.
    invariant every prefix, list in @lists() {
      prefix.size >= at or every rule in list.rules { not is_final_on(list, rule, path, subject) }
    }

    if not paths.is_prefix_end(path, at) or not @with_finals.has(path[..at]) { continue }
    list = @by_prefix.get(path[..at]) else panic("each prefix in with_finals has a list")
    prove every rule in list.rules {
      list.depth_on(rule, path, subject) == list.depth_on_subpath(rule, path[at..], subject)
    }

    if list.last_final(path[at..], subject) is some(line) { return line }
  }

  none
}

fn Tree.is_list_file(self, path: [u8], kind: Kind) -> Bool {
  claim result == @has_list_file(path, kind)

  kind is :file
    and not @list_name.is_empty()
    and path.strip_suffix(@list_name) is some(prefix)
    and @by_prefix.has(prefix)
}

// Returns the strongest exclusion that isn't undone. If there's none, every line is in the tally.
fn Tree.standing_exclusion(self, path: [u8], subject: Subject, edit tally: Tally) -> Line? {
  from self
  require tally == Tally {}
  claim if result is some(line) {
    @is_strongest_standing(line, path, subject)
  } else {
    @is_all_undone(path, subject) and @is_tally(tally, 0, path, subject)
  }

  for at in reverse 0..paths.prefix_limit(path, subject) {
    // The deeper lists are in the tally, and each of their exclusions is undone.
    invariant @is_tally(tally, at, path, subject)
    invariant every prefix, list in @lists() {
      prefix.size < at or every rule in list.rules { not @stands(list, rule, path, subject) }
    }

    if not paths.is_prefix_end(path, at) { continue }
    list = @by_prefix.get(path[..at]) else continue
    proof stands_in_its_list(self, list, tally, path, subject)
    spec before = tally
    if list.last_standing(path[at..], subject, edit tally) is some(rule) { return list.cite(rule) }
    proof the_tally_takes_in_a_list(self, list, before, tally, path, subject)
  }

  none
}

// Returns the strongest line that matches a path, of those whose depth on it is at least `least`.
fn Tree.strongest_match(self, path: [u8], subject: Subject, least: Int) -> Match? {
  from self
  claim @is_strongest_match(result, path, subject, least)

  for at in reverse 0..paths.prefix_limit(path, subject) {
    // No deeper list has such a line.
    invariant every prefix, list in @lists() {
      prefix.size < at
        or every rule in list.rules { list.depth_on(rule, path, subject) < max(least, 1) }
    }

    if not paths.is_prefix_end(path, at) { continue }
    list = @by_prefix.get(path[..at]) else continue
    if list.last_match(path[at..], subject, least) is some(found) { return found }
  }

  none
}
