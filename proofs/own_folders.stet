// The second main promise: a list never affects paths outside its own folder.

part of pathskip

// Whatever happens to the lists in a folder, a path outside it gets the same verdict and line.
pub proof fn lists_stay_in_their_folders(
  before: Tree,
  after: Tree,
  folder: [u8],
  path: [u8],
  kind: Kind,
) {
  require after.differs_only_within(folder, before), not paths.is_inside(path, folder)
  claim if before.decide(path, kind) returns first and after.decide(path, kind) returns second {
    first == second
  }

  // The path is a list file in both trees, or in neither.
  other_list_files_stay(before, after, folder, path, kind)
  other_list_files_stay(after, before, folder, path, kind)

  other_lists_decide(before, after, folder, path, :known(kind))
  other_lists_decide(after, before, folder, path, :known(kind))
  if before.decide(path, kind) returns first and after.decide(path, kind) returns second {
    prove first.is_final == second.is_final and first.is_included == second.is_included
    if first.is_final and first.line is some(one) and second.line is some(other) {
      one_final_line_is_chosen(before, after, one, other, path, :known(kind))
    } else if first.line is some(one) and second.line is some(other) {
      one_line_yields(before, after, folder, path, kind, first.is_included, one, other)
      one_line_yields(after, before, folder, path, kind, first.is_included, other, one)
      prove one.folder == other.folder and one.number == other.number
      a_number_has_one_line(before.lists()[paths.prefix(one.folder)], one, other)
    }
  }
}

// Setting or removing a folder's list doesn't change whether another folder is skipped, unless one
// of the two is inside the other.
pub proof fn lists_leave_other_folders_alone(before: Tree, after: Tree, folder: [u8], other: [u8]) {
  require after.differs_only_at(folder, before)
  require not paths.prefix(folder).is_prefix_of(paths.prefix(other))
  require not paths.prefix(other).is_prefix_of(paths.prefix(folder))
  claim if before.look_below(other) returns first and after.look_below(other) returns second {
    first.is_safe_to_skip == second.is_safe_to_skip
  }

  prefix = paths.prefix(other)
  other_lists_decide(before, after, folder, prefix, :any_entry)
  other_lists_decide(after, before, folder, prefix, :any_entry)
  prove every key, _ in before.lists() {
    if prefix.is_prefix_of(key) and after.is_sealed(key) { before.is_sealed(key) }
  } by {
    other_lists_decide(after, before, folder, key, :any_entry)
  }

  prove every key, _ in after.lists() {
    if prefix.is_prefix_of(key) and before.is_sealed(key) { after.is_sealed(key) }
  } by {
    other_lists_decide(before, after, folder, key, :any_entry)
  }

  prove before.has_exception_within(prefix) == after.has_exception_within(prefix)
  list_files_stay_within(before, after, folder, prefix)
  list_files_stay_within(after, before, folder, prefix)
}

// Says that two trees only differ in the lists of a folder and of those inside it.
spec fn Tree.differs_only_within(self, folder: [u8], other: Tree) -> Bool {
  @list_name == other.list_name and every prefix: List<u8> {
    paths.prefix(folder).is_prefix_of(prefix) or @shares_list(other, prefix)
  }
}

spec fn Tree.shares_list(self, other: Tree, prefix: [u8]) -> Bool {
  identical(@lists().get(prefix), other.lists().get(prefix))
}

// What's said of a subject carries over to a tree that only differs in lists that aren't above it.
proof fn other_lists_decide(before: Tree, after: Tree, folder: [u8], path: [u8], subject: Subject) {
  require after.differs_only_within(folder, before)
  require not paths.prefix(folder).is_prefix_of(path)
    or (subject is :known(_) and paths.prefix(folder) == path)
  claim every prefix, list in before.lists() {
    every rule in list.rules {
      if list.depth_on(rule, path, subject) > 0 { identical(after.lists().get(prefix), some(list)) }
    }
  }

  claim every _, list in before.lists() {
    every rule in list.rules {
      if before.stands(list, rule, path, subject) { after.stands(list, rule, path, subject) }
    }
  }

  claim every _, list in before.lists() {
    every rule in list.rules {
      if before.undoes_any(list, rule, path, subject) {
        after.undoes_any(list, rule, path, subject)
      }
    }
  }

  claim if after.is_all_undone(path, subject) { before.is_all_undone(path, subject) }
  claim if before.has_exclusion(path, subject) { after.has_exclusion(path, subject) }
  claim if before.has_final(path, subject) { after.has_final(path, subject) }
}

// Says that a line is the one to cite for a path that no final line matches.
spec fn Tree.is_deciding(self, line: Line, is_included: Bool, path: [u8], kind: Kind) -> Bool {
  @gives_verdict(line, is_included, path, kind)
    and if not is_included {
      @is_strongest_standing(line, path, :known(kind))
    } else if @has_exclusion(path, :known(kind)) {
      @is_strongest_to_undo(line, path, :known(kind))
    } else {
      @is_strongest_to_match(line, path, kind)
    }
}

// Whichever way `before` came to cite its line, the same holds of that line in `after`. So it's no
// stronger than the one that `after` cites.
proof fn one_line_yields(
  before: Tree,
  after: Tree,
  folder: [u8],
  path: [u8],
  kind: Kind,
  is_included: Bool,
  one: Line,
  other: Line,
) {
  require after.differs_only_within(folder, before), not paths.is_inside(path, folder)
  require before.is_deciding(one, is_included, path, kind)
  require after.is_deciding(other, is_included, path, kind)
  claim before.shares_list(after, paths.prefix(one.folder))
  claim one.folder.size < other.folder.size
    or (one.folder == other.folder and one.number <= other.number)

  other_lists_decide(before, after, folder, path, :known(kind))
  other_lists_decide(after, before, folder, path, :known(kind))
  list = before.lists()[paths.prefix(one.folder)]
  prove identical(after.lists().get(paths.prefix(one.folder)), some(list))
  prove any _, each in after.lists() { identical(each, list) }
  prove every rule in list.rules {
    if list.is_cited(rule, one) { yields_to(list, rule, other) }
  } by {
    if not is_included {
      prove before.stands(list, rule, path, :known(kind))
      prove after.stands(list, rule, path, :known(kind))
    } else if before.has_exclusion(path, :known(kind)) {
      prove before.undoes_any(list, rule, path, :known(kind))
      prove after.undoes_any(list, rule, path, :known(kind))
    }
  }
}
