fn rules_of(lines: [Text]) -> List<Rule> {
  List.filled_by(lines.size, at => Rule.parse(lines[at], at + 1) else panic("the line has a rule"))
}

fn numbered(start: Str, count: Size) -> List<Text> { List.filled_by(count, at => "{start}{at}") }

// Lists the positions that are tried, in order.
fn tried(lines: [Text], path: [u8], subject: Subject, scope: Scope = :with_inward) -> List<Int> {
  rules = rules_of(lines)
  index = Index.of(rules)
  var search = index.search(rules, path.split('/').list(), subject)
  var end = lines.size
  var found = List<Int>()
  while end > 0 {
    (start, stop) = last_span(edit search, end, scope)
    for at in reverse start..stop { found.push(at) }
    end = start
  }

  found
}

test "a long list only has its wildcards tried, and the plain lines that are on the path" {
  lines: List<Text> = ["*.o", "/a", "/b", "7", "/a/7/c", "b/", "/a/*.c"]
  expect tried(lines + numbered("/a/", 400), "a/7", :known(:file)) == [14, 6, 3, 1, 0]
}

test "a search for a folder tries the exceptions that could name something in it" {
  lines: List<Text> = ["!/a/b/c", "!/b/c", "!c", "/a/b/c", "c", "!/a"]
  expect tried(lines + numbered("/x/", 400), "a/", :any_entry) == [5, 2, 0]
  expect tried(lines + numbered("/x/", 400), "a/", :any_entry, :without_inward) == [5]
}

test "every line is tried if the list is short, or has many wildcards" {
  lines = each(numbered("/a/", 100), numbered("/a/", 400) + numbered("*.", 400))
  expect tried(lines, "b", :known(:file)).size == lines.size
}

test "every line is tried if a deep path has too many of the list's keys" {
  lines = numbered("/x/", 400) + List.filled(400, "a")
  expect tried(lines, "a/".repeat(2) + "b", :known(:file)).size == 400
  expect tried(lines, "a/".repeat(100) + "b", :known(:file)).size == 800
}
