// The terms in which `look_below`'s claims say why a folder is skipped or walked.

part of pathskip

spec fn Tree.is_sealed(self, prefix: [u8]) -> Bool { @has_final(prefix, :any_entry) }

spec fn Tree.is_closed_by(self, line: Line, folder: [u8]) -> Bool {
  @is_strongest_standing(line, paths.prefix(folder), :any_entry)
    and not @has_exception_within(paths.prefix(folder))
}

spec fn Tree.is_unsettled(self, folder: [u8]) -> Bool {
  every _, list in @lists() {
    every rule in list.rules { not list.settles(rule, folder) }
  }
}

spec fn Tree.is_held_open_by_a_list_file(self, folder: [u8]) -> Bool {
  prefix = paths.prefix(folder)
  @has_list_file_within(prefix) and not @is_all_undone(prefix, :any_entry)
}

// Says that a folder, or one inside it, has a list file that no final line matches.
spec fn Tree.has_list_file_within(self, prefix: [u8]) -> Bool {
  @list_name.size > 0 and any key, _ in @lists() {
    prefix.is_prefix_of(key) and not @has_final(key + @list_name, :known(:file))
  }
}

spec fn Tree.is_held_open_by(self, line: Line, folder: [u8]) -> Bool {
  prefix = paths.prefix(folder)
  if @has_exception_within(prefix) {
    @is_exception_within(line, prefix) and @is_first_within(line, prefix)
  } else {
    @is_all_undone(prefix, :any_entry) and @is_strongest_to_hold_open(line, prefix)
  }
}

// Says that a line is the strongest of the exceptions that are as deep as every closing line.
spec fn Tree.is_strongest_to_hold_open(self, line: Line, prefix: [u8]) -> Bool {
  cited = @lists().get(paths.prefix(line.folder)) else return false
  is_holding = any rule in cited.rules {
    cited.is_cited(rule, line) and @holds_open(cited, rule, prefix)
  }

  is_holding and every _, list in @lists() {
    every rule in list.rules {
      if @holds_open(list, rule, prefix) { yields_to(list, rule, line) }
    }
  }
}

// Says that a rule is an exception that's as deep on a folder's unknown entry as each closing line.
spec fn Tree.holds_open(self, list: IgnoreList, rule: Rule, prefix: [u8]) -> Bool {
  depth = list.depth_on(rule, prefix, :any_entry)
  rule.is_exception and depth > 0 and every _, other in @lists() {
    every closing in other.rules {
      closing.is_exception or other.depth_on(closing, prefix, :any_entry) <= depth
    }
  }
}

spec fn Tree.has_exception_within(self, prefix: [u8]) -> Bool {
  any key, list in @lists() {
    prefix.is_prefix_of(key) and list.has_live_exception() and not @is_sealed(key)
  }
}

spec fn Tree.is_exception_within(self, line: Line, prefix: [u8]) -> Bool {
  list = @lists().get(paths.prefix(line.folder)) else return false
  prefix.is_prefix_of(paths.prefix(list.folder))
    and not @is_sealed(paths.prefix(list.folder))
    and any rule in list.rules { list.is_cited(rule, line) and list.is_live_exception(rule) }
}

// Says that any other such exception is in a list that sorts later, or is earlier in the same one.
spec fn Tree.is_first_within(self, line: Line, prefix: [u8]) -> Bool {
  every key, list in @lists() {
    if prefix.is_prefix_of(key) and list.has_live_exception() and not @is_sealed(key) {
      not key.less(paths.prefix(line.folder))
        and (list.folder != line.folder or list.has_no_exception_after(line.number))
    }
  }
}
