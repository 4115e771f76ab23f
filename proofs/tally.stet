// One pass with a tally of depths gives the same answers as trying every pair of lines.

part of pathskip

spec fn Tree.is_strongest_match(
  self,
  strongest: Match?,
  path: [u8],
  subject: Subject,
  least: Int,
) -> Bool {
  is_real = if strongest is some(found) {
    found.depth >= max(least, 1)
      and @lists().get(paths.prefix(found.line.folder)) is some(list)
      and any rule in list.rules {
        list.is_cited(rule, found.line)
          and rule.is_exception == found.is_exception
          and list.depth_on(rule, path, subject) == found.depth
      }
  } else {
    true
  }

  is_real and every _, list in @lists() {
    every rule in list.rules {
      if list.depth_on(rule, path, subject) >= max(least, 1) {
        strongest is some(found) and yields_to(list, rule, found.line)
      }
    }
  }
}

// Says that a tally is of just the lists whose prefixes have at least `start` bytes.
spec fn Tree.is_tally(self, tally: Tally, start: Int, path: [u8], subject: Subject) -> Bool {
  @has_depth(start, path, subject, is_exception: true, depth: tally.deepest_exception)
    and @has_depth(start, path, subject, is_exception: false, depth: tally.deepest_exclusion)
    and @has_depth(start, path, subject, is_exception: false, depth: tally.shallowest_exclusion)
    and every prefix, list in @lists() {
      prefix.size < start or every rule in list.rules {
        tally.bounds(rule.is_exception, list.depth_on(rule, path, subject))
      }
    }
}

spec fn Tree.has_depth(
  self,
  start: Int,
  path: [u8],
  subject: Subject,
  is_exception: Bool,
  depth: Int,
) -> Bool {
  depth == 0 or any prefix, list in @lists() {
    prefix.size >= start and any rule in list.rules {
      rule.is_exception == is_exception and list.depth_on(rule, path, subject) == depth
    }
  }
}

proof fn the_tally_takes_in_a_list(
  tree: Tree,
  list: IgnoreList,
  before: Tally,
  after: Tally,
  path: [u8],
  subject: Subject,
) {
  spec own = paths.prefix(list.folder)

  require identical(tree.lists().get(own), some(list))
  require own.is_prefix_of(path), own.size < path.size or subject is :any_entry
  require tree.is_tally(before, own.size + 1, path, subject)
  require list.is_added(0, path[own.size..], subject, before, after)

  claim tree.is_tally(after, own.size, path, subject)

  prove every rule in list.rules {
    list.depth_on(rule, path, subject) == list.depth_on_subpath(rule, path[own.size..], subject)
  }
}

// The tally of the deeper lists is all that a list needs to know of them.
proof fn stands_in_its_list(
  tree: Tree,
  list: IgnoreList,
  tally: Tally,
  path: [u8],
  subject: Subject,
) {
  spec own = paths.prefix(list.folder)

  require identical(tree.lists().get(own), some(list))
  require own.is_prefix_of(path), own.size < path.size or subject is :any_entry
  require tree.is_tally(tally, own.size + 1, path, subject)

  claim every rule in list.rules {
    tree.stands(list, rule, path, subject) == list.stands(rule, path[own.size..], subject, tally)
  }

  prove any _, each in tree.lists() { identical(each, list) }
  prove every rule in list.rules {
    list.depth_on(rule, path, subject) == list.depth_on_subpath(rule, path[own.size..], subject)
  }
}

// If every exclusion is undone, the strongest line that's as deep as one of them undoes it.
proof fn the_match_undoes_those_as_deep(
  tree: Tree,
  found: Match,
  path: [u8],
  subject: Subject,
  least: Int,
) {
  require tree.is_all_undone(path, subject), tree.is_strongest_match(found, path, subject, least)
  require tree.has_depth(0, path, subject, is_exception: false, depth: least)

  spec cited = tree.lists()[paths.prefix(found.line.folder)]
  claim found.is_exception
  claim every rule in cited.rules {
    if least > 0 and cited.is_cited(rule, found.line) {
      tree.undoes_any(cited, rule, path, subject)
    }
  }

  prove every rule in cited.rules {
    if cited.is_cited(rule, found.line) {
      not tree.stands(cited, rule, path, subject)
        and rule.is_exception == found.is_exception
        and cited.depth_on(rule, path, subject) == found.depth
    }
  }
}

proof fn the_match_undoes(
  tree: Tree,
  tally: Tally,
  strongest: Match?,
  path: [u8],
  subject: Subject,
) {
  require tree.is_all_undone(path, subject), tree.is_tally(tally, 0, path, subject)
  require tree.is_strongest_match(strongest, path, subject, tally.shallowest_exclusion)
  claim if strongest is some(found) { found.is_exception }
  claim if tree.has_exclusion(path, subject) {
    strongest is some(found) and tree.is_strongest_to_undo(found.line, path, subject)
  }

  if strongest is some(found) {
    the_match_undoes_those_as_deep(tree, found, path, subject, tally.shallowest_exclusion)
  }
}

proof fn the_match_holds_open(tree: Tree, tally: Tally, strongest: Match?, prefix: [u8]) {
  require tree.is_all_undone(prefix, :any_entry), tree.is_tally(tally, 0, prefix, :any_entry)
  require tree.is_strongest_match(strongest, prefix, :any_entry, tally.deepest_exclusion)
  claim if strongest is some(found) { tree.is_strongest_to_hold_open(found.line, prefix) }

  prove every _, list in tree.lists() {
    every rule in list.rules {
      tree.holds_open(list, rule, prefix)
        == (rule.is_exception
          and list.depth_on(rule, prefix, :any_entry) >= max(tally.deepest_exclusion, 1))
    }
  }

  if strongest is some(found) {
    the_match_undoes_those_as_deep(tree, found, prefix, :any_entry, tally.deepest_exclusion)
  }
}
