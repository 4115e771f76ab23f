// Once a list above a folder has sealed it, the lists in it and inside it change no answer.

part of pathskip

spec fn Tree.is_sealed_by(self, list: IgnoreList, seal: Rule, folder: [u8]) -> Bool {
  @has_rule(list, seal)
    and list.folder.size < folder.size
    and seal.is_final
    and list.settles(seal, folder)
}

pub proof fn sealed_lists_change_no_verdict(
  before: Tree,
  after: Tree,
  folder: [u8],
  list: IgnoreList,
  seal: Rule,
  path: [u8],
  kind: Kind,
) {
  require before.is_sealed_by(list, seal, folder), after.differs_only_within(folder, before)
  claim if before.decide(path, kind) returns first and after.decide(path, kind) returns second {
    first == second
  }

  if paths.is_inside(path, folder) {
    list.entry_depth(seal, folder)
    list.entry_is_best_case(folder, path, kind)
    prove is_final_on(list, seal, path, :known(kind)) and after.has_rule(list, seal)
    if before.decide(path, kind) returns first
        and after.decide(path, kind) returns second
        and first.line is some(one)
        and second.line is some(other) {
      prove first.is_final and second.is_final
      prove one.folder.size <= list.folder.size and other.folder.size <= list.folder.size
      one_final_line_is_chosen(before, after, one, other, path, :known(kind))
    }
  } else {
    lists_stay_in_their_folders(before, after, folder, path, kind)
  }
}

pub proof fn sealed_lists_change_no_outlook(
  before: Tree,
  after: Tree,
  folder: [u8],
  list: IgnoreList,
  seal: Rule,
  asked: [u8],
) {
  require before.is_sealed_by(list, seal, folder), after.differs_only_within(folder, before)
  claim if before.look_below(asked) returns first and after.look_below(asked) returns second {
    first == second
  }

  prefix = paths.prefix(asked)
  list.entry_depth(seal, folder)
  prove after.has_rule(list, seal)
  if paths.prefix(folder).is_prefix_of(prefix) {
    list.closes_folders_inside(seal, paths.prefix(folder), prefix)
    prove is_final_on(list, seal, prefix, :any_entry)
    if before.look_below(asked) returns first
        and after.look_below(asked) returns second
        and first.line is some(one)
        and second.line is some(other) {
      prove first.is_sealed and second.is_sealed
      one_final_line_is_chosen(before, after, one, other, prefix, :any_entry)
    }
  } else {
    other_folders_get_the_same_outlook(before, after, folder, asked)
  }
}

// Says that each list that isn't sealed in one tree is in the other too, and isn't sealed there.
spec fn Tree.has_open_lists_of(self, other: Tree) -> Bool {
  every key, list in other.lists() {
    other.is_sealed(key) or (identical(@lists().get(key), some(list)) and not @is_sealed(key))
  }
}

proof fn open_lists_are_shared(before: Tree, after: Tree, folder: [u8]) {
  require after.differs_only_within(folder, before), before.is_sealed(paths.prefix(folder))
  claim after.has_open_lists_of(before)

  prove every key, list in before.lists() {
    before.is_sealed(key)
      or (identical(after.lists().get(key), some(list)) and not after.is_sealed(key))
  } by {
    if paths.prefix(folder).is_prefix_of(key) {
      folders_in_a_sealed_one_are_sealed(before, paths.prefix(folder), key)
    } else {
      other_lists_decide(after, before, folder, key, :any_entry)
    }
  }
}

proof fn other_folders_get_the_same_outlook(before: Tree, after: Tree, folder: [u8], asked: [u8]) {
  spec prefix = paths.prefix(asked)

  require after.differs_only_within(folder, before), not paths.prefix(folder).is_prefix_of(prefix)
  require before.is_sealed(paths.prefix(folder)), after.is_sealed(paths.prefix(folder))

  claim if before.look_below(asked) returns first and after.look_below(asked) returns second {
    first == second
  }

  open_lists_are_shared(before, after, folder)
  open_lists_are_shared(after, before, folder)
  other_lists_decide(before, after, folder, prefix, :any_entry)
  other_lists_decide(after, before, folder, prefix, :any_entry)
  list_files_stay_within(before, after, folder, prefix)
  list_files_stay_within(after, before, folder, prefix)
  entry_depths(before, asked)
  entry_depths(after, asked)
  prove before.has_exception_within(prefix) == after.has_exception_within(prefix)
  if before.look_below(asked) returns first and after.look_below(asked) returns second {
    prove first.is_sealed == second.is_sealed
    prove first.is_safe_to_skip == second.is_safe_to_skip
    prove (first.line is none) == (second.line is none) by {
      prove before.is_unsettled(asked) == after.is_unsettled(asked)
      if first.line is some(one) { a_cited_exception_is_the_only_reason(before, one, asked) }
      if second.line is some(other) { a_cited_exception_is_the_only_reason(after, other, asked) }
      prove before.is_held_open_by_a_list_file(asked) == after.is_held_open_by_a_list_file(asked)
    }

    if first.line is some(one) and second.line is some(other) {
      if first.is_sealed {
        one_final_line_is_chosen(before, after, one, other, prefix, :any_entry)
      } else if first.is_safe_to_skip {
        one_exclusion_is_strongest(before, after, folder, one, other, prefix)
      } else if before.has_exception_within(prefix) {
        one_exception_is_first(before, after, one, other, prefix)
      } else {
        one_exception_is_strongest(before, after, folder, one, other, prefix)
      }
    }
  }
}

// A folder that an exception holds open has neither of the reasons for being walked with no line.
proof fn a_cited_exception_is_the_only_reason(tree: Tree, line: Line, folder: [u8]) {
  claim if tree.is_held_open_by(line, folder)
      and not tree.has_exception_within(paths.prefix(folder)) {
    not tree.is_unsettled(folder) and not tree.is_held_open_by_a_list_file(folder)
  }

  entry_depths(tree, folder)
}

proof fn one_exclusion_is_strongest(
  before: Tree,
  after: Tree,
  folder: [u8],
  one: Line,
  other: Line,
  prefix: [u8],
) {
  require after.differs_only_within(folder, before), not paths.prefix(folder).is_prefix_of(prefix)
  require before.is_strongest_standing(one, prefix, :any_entry)
  require after.is_strongest_standing(other, prefix, :any_entry)
  claim one == other

  other_lists_decide(before, after, folder, prefix, :any_entry)
  other_lists_decide(after, before, folder, prefix, :any_entry)
  first = before.lists()[paths.prefix(one.folder)]
  prove identical(after.lists().get(paths.prefix(one.folder)), some(first))
  prove every rule in first.rules {
    if first.is_cited(rule, one) and before.stands(first, rule, prefix, :any_entry) {
      yields_to(first, rule, other)
    }
  }

  second = after.lists()[paths.prefix(other.folder)]
  prove identical(before.lists().get(paths.prefix(other.folder)), some(second))
  prove every rule in second.rules {
    if second.is_cited(rule, other) and after.stands(second, rule, prefix, :any_entry) {
      yields_to(second, rule, one)
    }
  } by {
    prove any _, each in after.lists() { identical(each, second) }
  }

  a_number_has_one_line(first, one, other)
}

proof fn one_exception_is_first(before: Tree, after: Tree, one: Line, other: Line, prefix: [u8]) {
  require after.has_open_lists_of(before), before.has_open_lists_of(after)
  require before.is_exception_within(one, prefix), before.is_first_within(one, prefix)
  require after.is_exception_within(other, prefix), after.is_first_within(other, prefix)
  claim one == other

  prove not paths.prefix(one.folder).less(paths.prefix(other.folder))
  prove not paths.prefix(other.folder).less(paths.prefix(one.folder))
  prove one.folder == other.folder and one.number == other.number
}

proof fn one_exception_is_strongest(
  before: Tree,
  after: Tree,
  folder: [u8],
  one: Line,
  other: Line,
  prefix: [u8],
) {
  require after.differs_only_within(folder, before), not paths.prefix(folder).is_prefix_of(prefix)
  require before.is_strongest_to_hold_open(one, prefix),
    after.is_strongest_to_hold_open(other, prefix)
  claim one == other

  other_lists_decide(before, after, folder, prefix, :any_entry)
  other_lists_decide(after, before, folder, prefix, :any_entry)
  prove every _, list in before.lists() {
    every rule in list.rules {
      if before.holds_open(list, rule, prefix) { after.holds_open(list, rule, prefix) }
    }
  }

  prove every _, list in after.lists() {
    every rule in list.rules {
      if after.holds_open(list, rule, prefix) { before.holds_open(list, rule, prefix) }
    }
  }

  prove one.folder == other.folder and one.number == other.number
  a_number_has_one_line(before.lists()[paths.prefix(one.folder)], one, other)
}
