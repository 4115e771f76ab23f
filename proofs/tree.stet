// The rules that compare two calls, and the lemmas that they need.

part of pathskip

// In sorted order, the keys that begin with a prefix come straight after it.
proof fn prefixed_keys_are_adjacent(prefix: [u8], between: [u8], key: [u8]) {
  require prefix.is_prefix_of(key)
  claim not key.less(prefix)
  claim if not between.less(prefix) and not key.less(between) { prefix.is_prefix_of(between) }
}

// Says that what a list's rules tell of a folder holds for a path inside it.
spec fn is_sound(list: IgnoreList, folder: [u8], path: [u8], kind: Kind) -> Bool {
  every rule in list.rules {
    if rule.is_exception {
      not list.hits(rule, path, kind) or list.settles(rule, folder)
    } else {
      not list.settles(rule, folder) or list.hits(rule, path, kind)
    }
  }
}

proof fn list_is_sound(list: IgnoreList, folder: [u8], path: [u8], kind: Kind) {
  require paths.is_inside(path, folder)
  require paths.prefix(list.folder).is_prefix_of(paths.prefix(folder))
  claim is_sound(list, folder, path, kind)

  (start, end) = (paths.prefix(list.folder).size, paths.prefix(folder).size)
  between = paths.prefix(folder)[start..]
  if start < end { parts_join(folder[start..], '/', path[end..]) }

  (above, below) = (paths.names_in(between), path[end..].parts('/'))
  prove path[start..].parts('/') == above + below
  prove every rule in list.rules {
    if rule.is_exception and list.hits(rule, path, kind) { list.settles(rule, folder) }
  } by {
    rule.settles_soundly(above, below, kind)
  }
}

// Skipping a folder never loses a path that would be included.
pub proof fn skipping_loses_nothing(tree: Tree, folder: [u8], path: [u8], kind: Kind) {
  require paths.is_inside(path, folder)
  claim if tree.look_below(folder) returns outlook and tree.decide(path, kind) returns decision {
    not (outlook.is_safe_to_skip and decision.is_included)
  }

  if tree.look_below(folder) returns outlook
      and outlook.is_safe_to_skip
      and outlook.line is some(closing) {
    closing_list = tree.lists[paths.prefix(closing.folder)]
    list_is_sound(closing_list, folder, path, kind)
    if tree.decide(path, kind) returns decision and decision.line is some(deciding) {
      exceptions_yield(tree, closing, folder, tree.lists[paths.prefix(deciding.folder)], path, kind)
    }
  }
}

// In a closed folder, each exception that matches is overridden, either by the closing line or by a
// later one in its own list.
proof fn exceptions_yield(
  tree: Tree,
  closing: Line,
  folder: [u8],
  list: IgnoreList,
  path: [u8],
  kind: Kind,
) {
  require paths.is_inside(path, folder), tree.is_closed_by(closing, folder)
  require identical(tree.lists.get(paths.prefix(list.folder)), some(list))
  claim every rule in list.rules {
    if rule.is_exception and list.hits(rule, path, kind) {
      yields_to(list, rule, closing)
        or any later in list.rules { later.number > rule.number and list.hits(later, path, kind) }
    }
  }

  if paths.prefix(list.folder).is_prefix_of(paths.prefix(folder)) {
    list_is_sound(list, folder, path, kind)
  } else if paths.is_inside(path, list.folder) {
    // The list is inside the closed folder, so a line such as `*` follows all of its exceptions.
    prove paths.prefix(folder).is_prefix_of(paths.prefix(list.folder))

    // Such a line matches every path in the list's own folder.
    list_is_sound(list, list.folder, path, kind)
  }
}

// Whatever happens to a folder's list, a path outside that folder gets the same verdict and line.
pub proof fn lists_stay_in_their_folders(
  before: Tree,
  after: Tree,
  folder: [u8],
  path: [u8],
  kind: Kind,
) {
  require after.differs_only_at(folder, before), not paths.is_inside(path, folder)
  claim if before.decide(path, kind) returns first and after.decide(path, kind) returns second {
    first == second
  }
}

// Nor does it change whether another folder is skipped, unless one of the two is inside the other.
pub proof fn lists_leave_other_folders_alone(before: Tree, after: Tree, folder: [u8], other: [u8]) {
  require after.differs_only_at(folder, before)
  require not paths.prefix(folder).is_prefix_of(paths.prefix(other))
  require not paths.prefix(other).is_prefix_of(paths.prefix(folder))
  claim if before.look_below(other) returns first and after.look_below(other) returns second {
    first.is_safe_to_skip == second.is_safe_to_skip
  }
}

// An excluded folder is safe to skip, unless an exception that reaches into it is cited.
pub proof fn only_an_exception_holds_a_folder_open(tree: Tree, folder: [u8]) {
  claim if tree.decide(folder, :folder) returns decision
      and tree.look_below(folder) returns outlook {
    decision.is_included
      or outlook.is_safe_to_skip
      or (outlook.line is some(line) and tree.is_held_open_by(line, folder))
  }

  if tree.decide(folder, :folder) returns decision and decision.line is some(line) {
    list = tree.lists[paths.prefix(line.folder)]
    start = paths.prefix(list.folder).size
    parts_join(folder[start..], '/', [])
    prove every rule in list.rules {
      if list.hits(rule, folder, :folder) { list.settles(rule, folder) }
    } by {
      rule.settles_what_it_matches(folder[start..].parts('/'))
    }
  }
}

// A later `*` cancels the exceptions in its list, so none of them holds a folder above it open.
pub proof fn a_later_star_cancels_an_exception(list: IgnoreList, exception: Rule, star: Rule) {
  require any rule in list.rules { identical(rule, star) }
  require star.text == "*", star.number > exception.number
  claim not list.is_live_exception(exception)

  prove syntax.line_closes("*", [])
}
