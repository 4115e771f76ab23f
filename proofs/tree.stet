// The rules that compare two calls, and the lemmas that they need.

part of pathskip

// In sorted order, the keys that begin with a prefix come straight after it.
proof fn prefixed_keys_are_adjacent(prefix: [u8], between: [u8], key: [u8]) {
  require prefix.is_prefix_of(key)
  claim not key.less(prefix)
  claim if not between.less(prefix) and not key.less(between) { prefix.is_prefix_of(between) }
}

spec fn count_with_exceptions(lists: SpecMap<List<u8>, IgnoreList>) -> Int {
  lists.entry_list().count(entry => entry.value.has_live_exception())
}

proof fn a_removal_changes_the_count(lists: SpecMap<List<u8>, IgnoreList>, prefix: List<u8>) {
  claim count_with_exceptions(lists.without(prefix))
    == count_with_exceptions(lists)
      - if lists.get(prefix) is some(list) and list.has_live_exception() { 1 } else { 0 }
}

proof fn one_list_changes_the_count(
  lists: SpecMap<List<u8>, IgnoreList>,
  prefix: List<u8>,
  added: IgnoreList,
) {
  claim count_with_exceptions(lists.without(prefix).with_entry(prefix, added))
    == count_with_exceptions(lists)
      - (if lists.get(prefix) is some(list) and list.has_live_exception() { 1 } else { 0 })
      + (if added.has_live_exception() { 1 } else { 0 })
}

proof fn matching_lines_have_depth(tree: Tree, path: [u8], kind: Kind) {
  claim every _, list in tree.lists() {
    every rule in list.rules {
      list.matches(rule, path, kind) == (list.depth_on(rule, path, :known(kind)) > 0)
    }
  } by {
    if paths.is_inside(path, list.folder) {
      rule.has_depth_if_it_matches(path[paths.prefix(list.folder).size..].parts('/'), kind)
    }
  }
}

// A line has a depth on a folder's unknown entry just if it settles the folder, and at most it
// names that entry.
proof fn entry_depths(tree: Tree, folder: [u8]) {
  spec prefix = paths.prefix(folder)
  claim every _, list in tree.lists() {
    every rule in list.rules {
      depth = list.depth_on(rule, prefix, :any_entry)
      list.settles(rule, folder) == (depth > 0) and depth <= prefix.parts('/').size
    }
  } by {
    list.entry_depth(rule, folder)
  }
}

// Skipping a folder never loses a path that would be included.
pub proof fn skipping_loses_nothing(tree: Tree, folder: [u8], path: [u8], kind: Kind) {
  require paths.is_inside(path, folder)
  claim if tree.look_below(folder) returns outlook and tree.decide(path, kind) returns decision {
    not (outlook.is_safe_to_skip and decision.is_included)
  }

  paths_in_a_sealed_folder_are_final(tree, folder, path, kind)
  if tree.look_below(folder) returns outlook
      and outlook.is_safe_to_skip
      and not outlook.is_sealed
      and outlook.line is some(closing)
      and tree.decide(path, kind) returns decision {
    tree.lists()[paths.prefix(closing.folder)].entry_is_best_case(folder, path, kind)
    if tree.has_list_file(path, kind) { a_list_file_is_within(tree, folder, path, kind) }
    if decision.is_included and decision.line is some(cited) {
      a_closed_folder_excludes(tree, closing, folder, path, kind, cited)
    }
  }
}

proof fn a_closed_folder_excludes(
  tree: Tree,
  closing: Line,
  folder: [u8],
  path: [u8],
  kind: Kind,
  cited: Line,
) {
  require paths.is_inside(path, folder), tree.is_closed_by(closing, folder)
  require tree.is_strongest_to_undo(cited, path, :known(kind))
  require not tree.has_final(path, :known(kind))
  claim not tree.is_all_undone(path, :known(kind))

  prefix = paths.prefix(folder)
  list = tree.lists()[paths.prefix(cited.folder)]
  if paths.prefix(list.folder).is_prefix_of(prefix) {
    // Whatever undoes the closing line on the path would undo it on the folder's entry too.
    closing_list = tree.lists()[paths.prefix(closing.folder)]
    closing_list.entry_is_best_case(folder, path, kind)
    prove every rule in closing_list.rules {
      if tree.stands(closing_list, rule, prefix, :any_entry) {
        tree.stands(closing_list, rule, path, :known(kind))
      }
    } by {
      prove every _, other in tree.lists() {
        every exception in other.rules {
          if undoes(other, exception, closing_list, rule, path, :known(kind)) {
            undoes(other, exception, closing_list, rule, prefix, :any_entry)
          }
        }
      } by {
        if undoes(other, exception, closing_list, rule, path, :known(kind)) {
          prove tree.undoes_any(other, exception, path, :known(kind))
          prove yields_to(other, exception, cited)
          prove paths.prefix(other.folder).is_prefix_of(path) and prefix.is_prefix_of(path)
          other.entry_is_best_case(folder, path, kind)
        }
      }
    }
  } else {
    // The list is inside the closed folder, so a line such as `*` follows all of its exceptions.
    prove prefix.is_prefix_of(paths.prefix(list.folder))
    paths_in_a_sealed_folder_are_final(tree, list.folder, path, kind)
    prove not list.has_live_exception()

    // Such a line matches every path in the list's own folder, and is stronger than the cited one.
    list.entry_is_best_case(list.folder, path, kind)
    prove every rule in list.rules {
      if rule.number > cited.number and not rule.is_exception and rule.settles([]) {
        tree.stands(list, rule, path, :known(kind))
      }
    } by {
      list.entry_depth(rule, list.folder)
    }
  }
}

// Whatever happens to the lists in a folder, a path outside it gets the same verdict and line.
pub proof fn lists_stay_in_their_folders(
  before: Tree,
  after: Tree,
  folder: [u8],
  path: [u8],
  kind: Kind,
) {
  require after.differs_only_within(folder, before), not paths.is_inside(path, folder)
  claim if before.decide(path, kind) returns first and after.decide(path, kind) returns second {
    first == second
  }

  // The path is a list file in both trees, or in neither.
  other_list_files_stay(before, after, folder, path, kind)
  other_list_files_stay(after, before, folder, path, kind)

  other_lists_decide(before, after, folder, path, :known(kind))
  other_lists_decide(after, before, folder, path, :known(kind))
  if before.decide(path, kind) returns first and after.decide(path, kind) returns second {
    prove first.is_final == second.is_final and first.is_included == second.is_included
    if first.is_final and first.line is some(one) and second.line is some(other) {
      one_final_line_is_chosen(before, after, one, other, path, :known(kind))
    } else if first.line is some(one) and second.line is some(other) {
      one_line_yields(before, after, folder, path, kind, first.is_included, one, other)
      one_line_yields(after, before, folder, path, kind, first.is_included, other, one)
      prove one.folder == other.folder and one.number == other.number
      a_number_has_one_line(before.lists()[paths.prefix(one.folder)], one, other)
    }
  }
}

// Says that a line is the one to cite for a path that no final line matches.
spec fn Tree.is_deciding(self, line: Line, is_included: Bool, path: [u8], kind: Kind) -> Bool {
  @gives_verdict(line, is_included, path, kind)
    and if not is_included {
      @is_strongest_standing(line, path, :known(kind))
    } else if @has_exclusion(path, :known(kind)) {
      @is_strongest_to_undo(line, path, :known(kind))
    } else {
      @is_strongest_to_match(line, path, kind)
    }
}

// Whichever way `before` came to cite its line, the same holds of that line in `after`. So it's no
// stronger than the one that `after` cites.
proof fn one_line_yields(
  before: Tree,
  after: Tree,
  folder: [u8],
  path: [u8],
  kind: Kind,
  is_included: Bool,
  one: Line,
  other: Line,
) {
  require after.differs_only_within(folder, before), not paths.is_inside(path, folder)
  require before.is_deciding(one, is_included, path, kind)
  require after.is_deciding(other, is_included, path, kind)
  claim before.shares_list(after, paths.prefix(one.folder))
  claim one.folder.size < other.folder.size
    or (one.folder == other.folder and one.number <= other.number)

  other_lists_decide(before, after, folder, path, :known(kind))
  other_lists_decide(after, before, folder, path, :known(kind))
  list = before.lists()[paths.prefix(one.folder)]
  prove identical(after.lists().get(paths.prefix(one.folder)), some(list))
  prove any _, each in after.lists() { identical(each, list) }
  prove every rule in list.rules {
    if list.is_cited(rule, one) { yields_to(list, rule, other) }
  } by {
    if not is_included {
      prove before.stands(list, rule, path, :known(kind))
      prove after.stands(list, rule, path, :known(kind))
    } else if before.has_exclusion(path, :known(kind)) {
      prove before.undoes_any(list, rule, path, :known(kind))
      prove after.undoes_any(list, rule, path, :known(kind))
    } else {
      prove list.matches(rule, path, kind)
    }
  }
}

// Says that two trees only differ in the lists of a folder and of those inside it.
spec fn Tree.differs_only_within(self, folder: [u8], other: Tree) -> Bool {
  @list_name == other.list_name and every prefix: List<u8> {
    paths.prefix(folder).is_prefix_of(prefix) or @shares_list(other, prefix)
  }
}

spec fn Tree.shares_list(self, other: Tree, prefix: [u8]) -> Bool {
  identical(@lists().get(prefix), other.lists().get(prefix))
}

// What's said of a subject carries over to a tree that only differs in lists that aren't above it.
proof fn other_lists_decide(before: Tree, after: Tree, folder: [u8], path: [u8], subject: Subject) {
  require after.differs_only_within(folder, before)
  require not paths.prefix(folder).is_prefix_of(path)
    or (subject is :known(_) and paths.prefix(folder) == path)
  claim every prefix, list in before.lists() {
    every rule in list.rules {
      if list.depth_on(rule, path, subject) > 0 { identical(after.lists().get(prefix), some(list)) }
    }
  }

  claim every _, list in before.lists() {
    every rule in list.rules {
      if before.stands(list, rule, path, subject) { after.stands(list, rule, path, subject) }
    }
  }

  claim every _, list in before.lists() {
    every rule in list.rules {
      if before.undoes_any(list, rule, path, subject) {
        after.undoes_any(list, rule, path, subject)
      }
    }
  }

  claim if after.is_all_undone(path, subject) { before.is_all_undone(path, subject) }
  claim if before.has_exclusion(path, subject) { after.has_exclusion(path, subject) }
  claim if before.has_final(path, subject) { after.has_final(path, subject) }
}

// Nor does it change whether another folder is skipped, unless one of the two is inside the other.
pub proof fn lists_leave_other_folders_alone(before: Tree, after: Tree, folder: [u8], other: [u8]) {
  require after.differs_only_at(folder, before)
  require not paths.prefix(folder).is_prefix_of(paths.prefix(other))
  require not paths.prefix(other).is_prefix_of(paths.prefix(folder))
  claim if before.look_below(other) returns first and after.look_below(other) returns second {
    first.is_safe_to_skip == second.is_safe_to_skip
  }

  prefix = paths.prefix(other)
  other_lists_decide(before, after, folder, prefix, :any_entry)
  other_lists_decide(after, before, folder, prefix, :any_entry)
  prove every key, _ in before.lists() {
    if prefix.is_prefix_of(key) and after.is_sealed(key) { before.is_sealed(key) }
  } by {
    other_lists_decide(after, before, folder, key, :any_entry)
  }

  prove every key, _ in after.lists() {
    if prefix.is_prefix_of(key) and before.is_sealed(key) { after.is_sealed(key) }
  } by {
    other_lists_decide(before, after, folder, key, :any_entry)
  }

  prove before.has_exception_within(prefix) == after.has_exception_within(prefix)
  list_files_stay_within(before, after, folder, prefix)
  list_files_stay_within(after, before, folder, prefix)
}

// An excluded folder is safe to skip, unless the line that's cited is an exception that's stronger
// than the folder's exclusion, and could name something inside it, or else no line is cited and
// a list file inside it is included.
pub proof fn only_an_exception_or_a_list_file_holds_a_folder_open(tree: Tree, folder: [u8]) {
  claim if tree.decide(folder, :folder) returns decision
      and tree.look_below(folder) returns outlook {
    decision.is_included
      or outlook.is_safe_to_skip
      or (outlook.line is none and tree.has_list_file_within(paths.prefix(folder)))
      or (outlook.line is some(line)
        and decision.line is some(exclusion)
        and (line.folder.size, line.number) > (exclusion.folder.size, exclusion.number)
        and (tree.is_exception_within(line, paths.prefix(folder))
          or tree.is_exception_into(line, folder)))
  }

  if tree.decide(folder, :folder) returns decision
      and not decision.is_included
      and decision.line is some(exclusion)
      and tree.look_below(folder) returns outlook
      and not outlook.is_safe_to_skip {
    entry_depths(tree, folder)
    closing_list = tree.lists()[paths.prefix(exclusion.folder)]
    closing_list.entry_is_as_deep_as_folder(folder)
    prove not decision.is_final
    prove outlook.line is not none or tree.has_list_file_within(paths.prefix(folder))
    if outlook.line is some(line) and not tree.is_exception_within(line, paths.prefix(folder)) {
      list = tree.lists()[paths.prefix(line.folder)]
      if closing_list.rules.first_where(rule => rule.number == exclusion.number) is some(closing)
          and list.rules.first_where(rule => rule.number == line.number) is some(holding) {
        what_holds_open_could_name_inside(tree, folder, closing_list, closing, list, holding, line)
      }
    }
  }
}

proof fn what_holds_open_could_name_inside(
  tree: Tree,
  folder: [u8],
  closing_list: IgnoreList,
  closing: Rule,
  list: IgnoreList,
  holding: Rule,
  line: Line,
) {
  spec prefix = paths.prefix(folder)

  require tree.has_rule(closing_list, closing),
    tree.stands(closing_list, closing, folder, :known(:folder))
  require syntax.is_path(folder), not tree.is_sealed(prefix)
  require tree.has_rule(list, holding),
    list.is_cited(holding, line),
    tree.holds_open(list, holding, prefix)
  require tree.is_all_undone(prefix, :any_entry), tree.is_strongest_to_hold_open(line, prefix)

  claim is_stronger(list, holding, closing_list, closing)
  claim tree.is_exception_within(line, prefix) or tree.is_exception_into(line, folder)

  if folder.size > 0 { parts_join(folder[..folder.size - 1], '/', []) }
  prove folder.last() != '/'
  prove every key, other in tree.lists() {
    if key.is_prefix_of(prefix) {
      other.folder == folder or paths.is_inside(folder, other.folder)
    }
  }

  closing_list.entry_is_as_deep_as_folder(folder)
  entry_depths(tree, folder)
  prove not tree.stands(closing_list, closing, prefix, :any_entry)

  // What undoes the exclusion on the folder's entry, but not on the folder, names that entry.
  prove every _, other in tree.lists() {
    every rule in other.rules {
      if undoes(other, rule, closing_list, closing, prefix, :any_entry) {
        tree.holds_open(other, rule, prefix)
      }
    }
  } by {
    other.entry_depth(rule, folder)
    if paths.is_inside(folder, other.folder) { other.entry_is_as_deep_as_folder(folder) }
    prove not undoes(other, rule, closing_list, closing, folder, :known(:folder))
    prove other.depth_on(rule, prefix, :any_entry) == prefix.parts('/').size
  }

  prove is_stronger(list, holding, closing_list, closing)
  if paths.is_inside(folder, list.folder) {
    list.entry_is_as_deep_as_folder(folder)
    prove not undoes(list, holding, closing_list, closing, folder, :known(:folder))
    prove list.could_name_inside(holding, folder)
  } else {
    // It's in the folder's own list, where a line that cancelled it would be undone by a later one.
    prove list.folder == folder
    prove every later in list.rules {
      if later.number > holding.number and not later.is_exception { not later.settles([]) }
    } by {
      list.entry_depth(later, folder)
      prove not tree.stands(list, later, prefix, :any_entry)
      prove every rule in list.rules {
        if rule.is_exception { tree.holds_open(list, rule, prefix) }
      } by {
        list.entry_depth(rule, folder)
      }
    }
  }
}

spec fn Tree.has_rule(self, list: IgnoreList, rule: Rule) -> Bool {
  identical(@lists().get(paths.prefix(list.folder)), some(list))
    and any each in list.rules { identical(each, rule) }
}

// Says that a line is an exception from a list above a folder, and could name something inside it.
spec fn Tree.is_exception_into(self, line: Line, folder: [u8]) -> Bool {
  list = @lists().get(paths.prefix(line.folder)) else return false
  any rule in list.rules {
    list.is_cited(rule, line) and rule.is_exception and list.could_name_inside(rule, folder)
  }
}

// A later `*` cancels the exceptions in its list, so none of them holds a folder above it open.
pub proof fn a_later_star_cancels_an_exception(list: IgnoreList, exception: Rule, star: Rule) {
  require any rule in list.rules { identical(rule, star) }
  require star.text == "*", star.number > exception.number
  claim not list.is_live_exception(exception)

  prove syntax.line_closes("*", [])
}
