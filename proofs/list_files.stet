// What the name of the lists changes, and what it leaves alone.

part of pathskip

// A list file is included, with no line, unless a final line matches it.
pub proof fn only_a_final_line_excludes_a_list_file(tree: Tree, folder: [u8], path: [u8]) {
  require tree.list_name.size > 0, tree.lists().has(paths.prefix(folder))
  require path == paths.prefix(folder) + tree.list_name
  require every _, list in tree.lists() {
    every rule in list.rules {
      not (rule.text.starts_with("final:") and list.matches(rule, path, :file))
    }
  }

  claim if tree.decide(path, :file) returns decision {
    decision.is_included and decision.line is none and not decision.is_final
  }

  matching_lines_have_depth(tree, path, :file)
}

// Every other path gets the verdict and the line that it would if the tree had no name.
pub proof fn the_name_changes_no_other_verdict(named: Tree, unnamed: Tree, path: [u8], kind: Kind) {
  require identical(named.lists(), unnamed.lists()), unnamed.list_name.size == 0
  require not named.has_list_file(path, kind) or named.has_final(path, :known(kind))
  claim if named.decide(path, kind) returns first and unnamed.decide(path, kind) returns second {
    first == second
  }

  if named.decide(path, kind) returns first and unnamed.decide(path, kind) returns second {
    prove first.is_final == second.is_final and first.is_included == second.is_included
    if first.line is some(one) and second.line is some(other) {
      if first.is_final {
        one_final_line_is_chosen(named, unnamed, one, other, path, :known(kind))
      } else {
        one_line_yields(named, named, path, path, kind, first.is_included, one, other)
        one_line_yields(named, named, path, path, kind, first.is_included, other, one)
        a_number_has_one_line(named.lists()[paths.prefix(one.folder)], one, other)
      }
    }
  }
}

// A list file that's inside a folder belongs to the list of that folder, or of one inside it.
proof fn a_list_file_is_within(tree: Tree, folder: [u8], path: [u8], kind: Kind) {
  require paths.is_inside(path, folder), tree.has_list_file(path, kind)
  claim tree.has_final(path, :known(kind)) or tree.has_list_file_within(paths.prefix(folder))
}

proof fn sealed_list_files_are_final(tree: Tree) {
  require tree.list_name.size > 0
  claim every key, list in tree.lists() {
    if tree.is_sealed(key) { tree.has_final(key + tree.list_name, :known(:file)) }
  } by {
    paths_in_a_sealed_folder_are_final(tree, list.folder, key + tree.list_name, :file)
  }
}

proof fn other_list_files_stay(before: Tree, after: Tree, folder: [u8], path: [u8], kind: Kind) {
  require after.differs_only_within(folder, before), not paths.is_inside(path, folder)
  claim if before.has_list_file(path, kind) { after.has_list_file(path, kind) }
}

// Lists that are sealed, or are off to one side of a folder, don't change whether it has a list
// file that's included.
proof fn list_files_stay_within(before: Tree, after: Tree, folder: [u8], prefix: [u8]) {
  spec changed = paths.prefix(folder)

  require after.differs_only_within(folder, before), not changed.is_prefix_of(prefix)
  require before.is_sealed(changed) or not prefix.is_prefix_of(changed)

  claim if before.has_list_file_within(prefix) { after.has_list_file_within(prefix) }

  name = before.list_name
  prove every key, _ in before.lists() {
    if name.size > 0
        and prefix.is_prefix_of(key)
        and not before.has_final(key + name, :known(:file)) {
      after.lists().has(key) and not after.has_final(key + name, :known(:file))
    }
  } by {
    if changed.is_prefix_of(key) {
      paths_in_a_sealed_folder_are_final(before, folder, key + name, :file)
    } else {
      other_lists_decide(after, before, folder, key + name, :known(:file))
    }
  }
}
