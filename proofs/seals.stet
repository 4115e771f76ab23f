// What final lines and sealed folders guarantee.

part of pathskip

// No exception, in any list, brings back a path that a final line matches.
pub proof fn nothing_undoes_a_final_line(
  tree: Tree,
  path: [u8],
  kind: Kind,
  list: IgnoreList,
  rule: Rule,
) {
  require tree.has_rule(list, rule), rule.text.starts_with("final:"), list.matches(rule, path, kind)
  claim if tree.decide(path, kind) returns decision {
    not decision.is_included and decision.is_final
  }

  matching_lines_have_depth(tree, path, kind)
}

// A folder is called sealed just if a final line closes it.
pub proof fn a_final_line_seals_what_it_closes(tree: Tree, folder: [u8]) {
  claim if tree.look_below(folder) returns outlook {
    outlook.is_sealed == any _, list in tree.lists() {
      any rule in list.rules {
        rule.text.starts_with("final:") and list.settles(rule, folder)
      }
    }
  }

  entry_depths(tree, folder)
}

// Every folder inside a sealed one is sealed too.
pub proof fn folders_in_a_sealed_one_are_sealed(tree: Tree, prefix: [u8], inner: [u8]) {
  require prefix.size == 0 or prefix.last() == '/', prefix.is_prefix_of(inner)
  claim if tree.is_sealed(prefix) { tree.is_sealed(inner) }

  prove every _, list in tree.lists() {
    every rule in list.rules {
      if is_final_on(list, rule, prefix, :any_entry) { is_final_on(list, rule, inner, :any_entry) }
    }
  } by {
    list.closes_folders_inside(rule, prefix, inner)
  }
}

// A final line matches each path in a sealed folder.
proof fn paths_in_a_sealed_folder_are_final(tree: Tree, folder: [u8], path: [u8], kind: Kind) {
  require paths.is_inside(path, folder)
  claim if tree.is_sealed(paths.prefix(folder)) { tree.has_final(path, :known(kind)) }

  prove every _, list in tree.lists() {
    every rule in list.rules {
      if is_final_on(list, rule, paths.prefix(folder), :any_entry) {
        is_final_on(list, rule, path, :known(kind))
      }
    }
  } by {
    list.entry_is_best_case(folder, path, kind)
  }
}

proof fn passed_keys_are_sealed(tree: Tree, folder: [u8], first: [u8]) {
  require tree.is_sealed(folder + ['/']), (folder + ['/']).is_prefix_of(first)
  claim every key, _ in tree.lists() {
    if not key.less(first) and key.less(folder + ['0']) { tree.is_sealed(key) }
  } by {
    keys_inside_sort_together(folder, first, key)
    folders_in_a_sealed_one_are_sealed(tree, folder + ['/'], key)
  }
}

// Two trees choose the same final line, if each has the list that the other cites.
proof fn one_final_line_is_chosen(
  before: Tree,
  after: Tree,
  one: Line,
  other: Line,
  path: [u8],
  subject: Subject,
) {
  require before.is_chosen_final(one, path, subject), after.is_chosen_final(other, path, subject)
  require before.shares_list(after, paths.prefix(one.folder))
  require before.shares_list(after, paths.prefix(other.folder))
  claim one == other

  prove one.folder == other.folder and one.number == other.number
}
