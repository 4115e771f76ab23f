// The terms in which `decide`'s claims say what a path's verdict is, and which line is cited.

part of pathskip

// Says that a line is in a list above a path, matches it, and is an exception just if the path is
// included.
spec fn Tree.gives_verdict(self, line: Line, is_included: Bool, path: [u8], kind: Kind) -> Bool {
  @lists().get(paths.prefix(line.folder)) is some(list) and any rule in list.rules {
    list.is_cited(rule, line)
      and list.matches(rule, path, kind)
      and is_included == rule.is_exception
  }
}

spec fn is_final_on(list: IgnoreList, rule: Rule, path: [u8], subject: Subject) -> Bool {
  rule.is_final and list.depth_on(rule, path, subject) > 0
}

spec fn Tree.has_final(self, path: [u8], subject: Subject) -> Bool {
  any _, list in @lists() {
    any rule in list.rules { is_final_on(list, rule, path, subject) }
  }
}

// Says that a line is final and matches, and that any other is in a deeper list, or earlier in the
// same one.
spec fn Tree.is_chosen_final(self, line: Line, path: [u8], subject: Subject) -> Bool {
  cited = @lists().get(paths.prefix(line.folder)) else return false
  is_matching = any rule in cited.rules {
    cited.is_cited(rule, line) and is_final_on(cited, rule, path, subject)
  }

  is_matching and every _, list in @lists() {
    every rule in list.rules {
      if is_final_on(list, rule, path, subject) {
        list.folder.size > line.folder.size
          or (list.folder == line.folder and rule.number <= line.number)
      }
    }
  }
}

// A list file has the tree's name for them, and is directly in a folder that has a list.
spec fn Tree.has_list_file(self, path: [u8], kind: Kind) -> Bool {
  kind is :file
    and @list_name.size > 0
    and any prefix, _ in @lists() { path == prefix + @list_name }
}

spec fn excludes(list: IgnoreList, rule: Rule, path: [u8], subject: Subject) -> Bool {
  not rule.is_exception and list.depth_on(rule, path, subject) > 0
}

// Of two lines that match a path, the stronger is in a deeper list, or later in the same one.
spec fn is_stronger(list: IgnoreList, rule: Rule, other: IgnoreList, weaker: Rule) -> Bool {
  list.folder.size > other.folder.size
    or (list.folder == other.folder and rule.number > weaker.number)
}

// An exception undoes an exclusion that matches if it's stronger, and its depth is at least as
// great.
spec fn undoes(
  list: IgnoreList,
  exception: Rule,
  other: IgnoreList,
  exclusion: Rule,
  path: [u8],
  subject: Subject,
) -> Bool {
  exception.is_exception
    and excludes(other, exclusion, path, subject)
    and is_stronger(list, exception, other, exclusion)
    and list.depth_on(exception, path, subject) >= other.depth_on(exclusion, path, subject)
}

// Says that a rule is an exclusion that matches, and that no exception undoes it.
spec fn Tree.stands(self, list: IgnoreList, rule: Rule, path: [u8], subject: Subject) -> Bool {
  excludes(list, rule, path, subject) and every _, other in @lists() {
    every exception in other.rules { not undoes(other, exception, list, rule, path, subject) }
  }
}

spec fn Tree.undoes_any(self, list: IgnoreList, rule: Rule, path: [u8], subject: Subject) -> Bool {
  any _, other in @lists() {
    any exclusion in other.rules { undoes(list, rule, other, exclusion, path, subject) }
  }
}

spec fn Tree.has_exclusion(self, path: [u8], subject: Subject) -> Bool {
  any _, list in @lists() {
    any rule in list.rules { excludes(list, rule, path, subject) }
  }
}

spec fn Tree.is_all_undone(self, path: [u8], subject: Subject) -> Bool {
  every _, list in @lists() {
    every rule in list.rules { not @stands(list, rule, path, subject) }
  }
}

spec fn Tree.is_strongest_standing(self, line: Line, path: [u8], subject: Subject) -> Bool {
  cited = @lists().get(paths.prefix(line.folder)) else return false
  is_standing = any rule in cited.rules {
    cited.is_cited(rule, line) and @stands(cited, rule, path, subject)
  }

  is_standing and every _, list in @lists() {
    every rule in list.rules {
      if @stands(list, rule, path, subject) { yields_to(list, rule, line) }
    }
  }
}

spec fn Tree.is_strongest_to_undo(self, line: Line, path: [u8], subject: Subject) -> Bool {
  cited = @lists().get(paths.prefix(line.folder)) else return false
  is_undoing = any rule in cited.rules {
    cited.is_cited(rule, line) and @undoes_any(cited, rule, path, subject)
  }

  is_undoing and every _, list in @lists() {
    every rule in list.rules {
      if @undoes_any(list, rule, path, subject) { yields_to(list, rule, line) }
    }
  }
}

// Says that if any line matches, one is cited, and no line that matches is stronger.
spec fn Tree.is_strongest_to_match(self, cited: Line?, path: [u8], kind: Kind) -> Bool {
  every _, list in @lists() {
    every rule in list.rules {
      if list.matches(rule, path, kind) { cited is some(line) and yields_to(list, rule, line) }
    }
  }
}

// Says whether a rule is the cited one, or is weaker.
spec fn yields_to(list: IgnoreList, rule: Rule, line: Line) -> Bool {
  list.folder.size < line.folder.size or (list.folder == line.folder and rule.number <= line.number)
}
