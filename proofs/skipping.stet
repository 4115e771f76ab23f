// The first main promise: skipping a folder never loses a path that would be included.

part of pathskip

pub proof fn skipping_loses_nothing(tree: Tree, folder: [u8], path: [u8], kind: Kind) {
  require paths.is_inside(path, folder)
  claim if tree.look_below(folder) returns outlook and tree.decide(path, kind) returns decision {
    not (outlook.is_safe_to_skip and decision.is_included)
  }

  paths_in_a_sealed_folder_are_final(tree, folder, path, kind)
  if tree.look_below(folder) returns outlook
      and outlook.is_safe_to_skip
      and not outlook.is_sealed
      and outlook.line is some(closing)
      and tree.decide(path, kind) returns decision {
    tree.lists()[paths.prefix(closing.folder)].entry_is_best_case(folder, path, kind)
    if tree.has_list_file(path, kind) { a_list_file_is_within(tree, folder, path, kind) }
    if decision.is_included and decision.line is some(cited) {
      a_closed_folder_excludes(tree, closing, folder, path, kind, cited)
    }
  }
}

proof fn a_closed_folder_excludes(
  tree: Tree,
  closing: Line,
  folder: [u8],
  path: [u8],
  kind: Kind,
  cited: Line,
) {
  require paths.is_inside(path, folder), tree.is_closed_by(closing, folder)
  require tree.is_strongest_to_undo(cited, path, :known(kind))
  require not tree.has_final(path, :known(kind))
  claim not tree.is_all_undone(path, :known(kind))

  prefix = paths.prefix(folder)
  list = tree.lists()[paths.prefix(cited.folder)]
  if paths.prefix(list.folder).is_prefix_of(prefix) {
    // Whatever undoes the closing line on the path would undo it on the folder's entry too.
    closing_list = tree.lists()[paths.prefix(closing.folder)]
    closing_list.entry_is_best_case(folder, path, kind)
    prove every rule in closing_list.rules {
      if tree.stands(closing_list, rule, prefix, :any_entry) {
        tree.stands(closing_list, rule, path, :known(kind))
      }
    } by {
      prove every _, other in tree.lists() {
        every exception in other.rules {
          if undoes(other, exception, closing_list, rule, path, :known(kind)) {
            undoes(other, exception, closing_list, rule, prefix, :any_entry)
          }
        }
      } by {
        if undoes(other, exception, closing_list, rule, path, :known(kind)) {
          prove tree.undoes_any(other, exception, path, :known(kind))
          prove yields_to(other, exception, cited)
          prove paths.prefix(other.folder).is_prefix_of(path) and prefix.is_prefix_of(path)
          other.entry_is_best_case(folder, path, kind)
        }
      }
    }
  } else {
    // The list is inside the closed folder, so a line such as `*` follows all of its exceptions.
    prove prefix.is_prefix_of(paths.prefix(list.folder))
    paths_in_a_sealed_folder_are_final(tree, list.folder, path, kind)
    prove not list.has_live_exception()

    // Such a line matches every path in the list's own folder, and is stronger than the cited one.
    list.entry_is_best_case(list.folder, path, kind)
    prove every rule in list.rules {
      if rule.number > cited.number and not rule.is_exception and rule.settles([]) {
        tree.stands(list, rule, path, :known(kind))
      }
    } by {
      list.entry_depth(rule, list.folder)
    }
  }
}
