// Lemmas about the rules in a tree's lists, which several of the other proofs use.

part of pathskip

spec fn Tree.has_rule(self, list: IgnoreList, rule: Rule) -> Bool {
  identical(@lists().get(paths.prefix(list.folder)), some(list))
    and any each in list.rules { identical(each, rule) }
}

proof fn matching_lines_have_depth(tree: Tree, path: [u8], kind: Kind) {
  claim every _, list in tree.lists() {
    every rule in list.rules {
      list.matches(rule, path, kind) == (list.depth_on(rule, path, :known(kind)) > 0)
    }
  } by {
    if paths.is_inside(path, list.folder) {
      rule.has_depth_if_it_matches(path[paths.prefix(list.folder).size..].parts('/'), kind)
    }
  }
}

// A line has a depth on a folder's unknown entry just if it settles the folder, and at most it
// names that entry.
proof fn entry_depths(tree: Tree, folder: [u8]) {
  spec prefix = paths.prefix(folder)
  claim every _, list in tree.lists() {
    every rule in list.rules {
      depth = list.depth_on(rule, prefix, :any_entry)
      list.settles(rule, folder) == (depth > 0) and depth <= prefix.parts('/').size
    }
  } by {
    list.entry_depth(rule, folder)
  }
}

proof fn a_number_has_one_line(list: IgnoreList, one: Line, other: Line) {
  require any rule in list.rules { list.is_cited(rule, one) }
  require any rule in list.rules { list.is_cited(rule, other) }
  claim if one.number == other.number { one == other }
}
