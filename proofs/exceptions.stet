// What an exception can't do. These go by what each line names, and not by the rule of undoing.

part of pathskip

// An exception never undoes the exclusion of something deeper than what it names. Say that an
// exclusion names a path, or the folder above it at some depth. The path is then excluded, unless
// it's a list file, or a stronger exception names that same thing or a deeper one.
pub proof fn an_exception_never_undoes_what_is_deeper(
  tree: Tree,
  path: [u8],
  kind: Kind,
  list: IgnoreList,
  exclusion: Rule,
  depth: Int,
) {
  require tree.has_rule(list, exclusion), not exclusion.is_exception
  require list.names_at(exclusion, path, kind, depth), not tree.has_list_file(path, kind)
  require every _, other in tree.lists() {
    every rule in other.rules {
      if rule.is_exception and is_stronger(other, rule, list, exclusion) {
        every deeper in depth..path.parts('/').size + 1 {
          not other.names_at(rule, path, kind, deeper)
        }
      }
    }
  }

  claim if tree.decide(path, kind) returns decision { not decision.is_included }

  list.depth_is_deepest_named(exclusion, path, kind, depth)
  prove every _, other in tree.lists() {
    every rule in other.rules { not undoes(other, rule, list, exclusion, path, :known(kind)) }
  } by {
    other.depth_is_deepest_named(rule, path, kind, depth)
  }

  prove tree.stands(list, exclusion, path, :known(kind))
}

// As in git, where every folder above a path is included, the strongest line that names the path
// gives the verdict, unless a final line matches or it's a list file.
pub proof fn the_strongest_to_name_a_path_decides(
  tree: Tree,
  path: [u8],
  kind: Kind,
  list: IgnoreList,
  strongest: Rule,
) {
  spec depth = path.parts('/').size

  require tree.has_rule(list, strongest), list.names_at(strongest, path, kind, depth)
  require every _, other in tree.lists() {
    every rule in other.rules {
      if other.names_at(rule, path, kind, depth) { not is_stronger(other, rule, list, strongest) }
    }
  }

  require syntax.is_path(path), not tree.has_final(path, :known(kind))
  require not tree.has_list_file(path, kind)

  // By `decide`'s claims, this holds if each folder above the path is included.
  require every end in 0..path.size {
    if path[end] == '/' { tree.is_all_undone(path[..end], :known(:folder)) }
  }

  claim if tree.decide(path, kind) returns decision {
    decision.is_included == strongest.is_exception
  }

  list.depth_is_deepest_named(strongest, path, kind, depth)
  if strongest.is_exception {
    prove every _, other in tree.lists() {
      every rule in other.rules { not tree.stands(other, rule, path, :known(kind)) }
    } by {
      other.depth_is_deepest_named(rule, path, kind, depth)

      // An exclusion that names the path is weaker. Any other is undone on the folder that it
      // names.
      if 0 < other.depth_on(rule, path, :known(kind)) < depth {
        end = ignore_list.size_of_names(path, other.depth_on(rule, path, :known(kind)))
        other.names_a_folder_above(rule, path, kind)
        undone_above_is_undone(tree, other, rule, path, kind, end)
      }
    }
  } else {
    an_exception_never_undoes_what_is_deeper(tree, path, kind, list, strongest, depth)
  }
}

// What undoes the exclusion of a folder undoes it on the paths inside, where it's no deeper.
proof fn undone_above_is_undone(
  tree: Tree,
  list: IgnoreList,
  exclusion: Rule,
  path: [u8],
  kind: Kind,
  end: Int,
) {
  require 0 <= end < path.size, path[end] == '/'
  require list.depth_on(exclusion, path[..end], :known(:folder))
    == list.depth_on(exclusion, path, :known(kind))
  require not tree.stands(list, exclusion, path[..end], :known(:folder))
  claim not tree.stands(list, exclusion, path, :known(kind))

  prove every _, other in tree.lists() {
    every rule in other.rules {
      if undoes(other, rule, list, exclusion, path[..end], :known(:folder)) {
        undoes(other, rule, list, exclusion, path, :known(kind))
      }
    }
  } by {
    other.is_as_deep_inside(rule, path, kind, end)
  }
}

// A folder is safe to skip if a line closes it, no stronger exception so much as fits its path, and
// no list file in it is included. That's so whether or not the folder itself is excluded.
pub proof fn a_closed_folder_is_skipped(tree: Tree, folder: [u8], list: IgnoreList, closing: Rule) {
  require tree.has_rule(list, closing), not closing.is_exception, list.settles(closing, folder)
  require not tree.has_exception_within(paths.prefix(folder))
  require not tree.has_list_file_within(paths.prefix(folder))
  require every _, other in tree.lists() {
    every rule in other.rules {
      if rule.is_exception and other.settles(rule, folder) {
        not is_stronger(other, rule, list, closing)
      }
    }
  }

  claim if tree.look_below(folder) returns outlook { outlook.is_safe_to_skip }

  entry_depths(tree, folder)
  prove tree.stands(list, closing, paths.prefix(folder), :any_entry)
}
