// What it takes to hold an excluded folder open.

part of pathskip

// An excluded folder is safe to skip, unless the line that's cited is an exception that's stronger
// than the folder's exclusion, and could name something inside it, or else no line is cited and
// a list file inside it is included.
pub proof fn only_an_exception_or_a_list_file_holds_a_folder_open(tree: Tree, folder: [u8]) {
  claim if tree.decide(folder, :folder) returns decision
      and tree.look_below(folder) returns outlook {
    decision.is_included
      or outlook.is_safe_to_skip
      or (outlook.line is none and tree.has_list_file_within(paths.prefix(folder)))
      or (outlook.line is some(line)
        and decision.line is some(exclusion)
        and (line.folder.size, line.number) > (exclusion.folder.size, exclusion.number)
        and (tree.is_exception_within(line, paths.prefix(folder))
          or tree.is_exception_into(line, folder)))
  }

  if tree.decide(folder, :folder) returns decision
      and not decision.is_included
      and decision.line is some(exclusion)
      and tree.look_below(folder) returns outlook
      and not outlook.is_safe_to_skip {
    entry_depths(tree, folder)
    closing_list = tree.lists()[paths.prefix(exclusion.folder)]
    closing_list.entry_is_as_deep_as_folder(folder)
    prove not decision.is_final
    prove outlook.line is not none or tree.has_list_file_within(paths.prefix(folder))
    if outlook.line is some(line) and not tree.is_exception_within(line, paths.prefix(folder)) {
      list = tree.lists()[paths.prefix(line.folder)]
      if closing_list.rules.first_where(rule => rule.number == exclusion.number) is some(closing)
          and list.rules.first_where(rule => rule.number == line.number) is some(holding) {
        what_holds_open_could_name_inside(tree, folder, closing_list, closing, list, holding, line)
      }
    }
  }
}

proof fn what_holds_open_could_name_inside(
  tree: Tree,
  folder: [u8],
  closing_list: IgnoreList,
  closing: Rule,
  list: IgnoreList,
  holding: Rule,
  line: Line,
) {
  spec prefix = paths.prefix(folder)

  require tree.has_rule(closing_list, closing),
    tree.stands(closing_list, closing, folder, :known(:folder))
  require syntax.is_path(folder), not tree.is_sealed(prefix)
  require tree.has_rule(list, holding),
    list.is_cited(holding, line),
    tree.holds_open(list, holding, prefix)
  require tree.is_all_undone(prefix, :any_entry), tree.is_strongest_to_hold_open(line, prefix)

  claim is_stronger(list, holding, closing_list, closing)
  claim tree.is_exception_within(line, prefix) or tree.is_exception_into(line, folder)

  if folder.size > 0 { parts_join(folder[..folder.size - 1], '/', []) }
  prove folder.last() != '/'
  prove every key, other in tree.lists() {
    if key.is_prefix_of(prefix) {
      other.folder == folder or paths.is_inside(folder, other.folder)
    }
  }

  closing_list.entry_is_as_deep_as_folder(folder)
  entry_depths(tree, folder)
  prove not tree.stands(closing_list, closing, prefix, :any_entry)

  // What undoes the exclusion on the folder's entry, but not on the folder, names that entry.
  prove every _, other in tree.lists() {
    every rule in other.rules {
      if undoes(other, rule, closing_list, closing, prefix, :any_entry) {
        tree.holds_open(other, rule, prefix)
      }
    }
  } by {
    other.entry_depth(rule, folder)
    if paths.is_inside(folder, other.folder) { other.entry_is_as_deep_as_folder(folder) }
    prove not undoes(other, rule, closing_list, closing, folder, :known(:folder))
    prove other.depth_on(rule, prefix, :any_entry) == prefix.parts('/').size
  }

  prove is_stronger(list, holding, closing_list, closing)
  if paths.is_inside(folder, list.folder) {
    list.entry_is_as_deep_as_folder(folder)
    prove not undoes(list, holding, closing_list, closing, folder, :known(:folder))
    prove list.could_name_inside(holding, folder)
  } else {
    // It's in the folder's own list, where a line that cancelled it would be undone by a later one.
    prove list.folder == folder
    prove every later in list.rules {
      if later.number > holding.number and not later.is_exception { not later.settles([]) }
    } by {
      list.entry_depth(later, folder)
      prove not tree.stands(list, later, prefix, :any_entry)
      prove every rule in list.rules {
        if rule.is_exception { tree.holds_open(list, rule, prefix) }
      } by {
        list.entry_depth(rule, folder)
      }
    }
  }
}

// Says that a line is an exception from a list above a folder, and could name something inside it.
spec fn Tree.is_exception_into(self, line: Line, folder: [u8]) -> Bool {
  list = @lists().get(paths.prefix(line.folder)) else return false
  any rule in list.rules {
    list.is_cited(rule, line) and rule.is_exception and list.could_name_inside(rule, folder)
  }
}

// A later `*` cancels the exceptions in its list, so none of them holds a folder above it open.
pub proof fn a_later_star_cancels_an_exception(list: IgnoreList, exception: Rule, star: Rule) {
  require any rule in list.rules { identical(rule, star) }
  require star.text == "*", star.number > exception.number
  claim not list.is_live_exception(exception)

  prove syntax.line_closes("*", [])
}
