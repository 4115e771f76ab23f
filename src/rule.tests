fn depth_of(line: [u8], entry: [u8], kind: Kind = :file) -> Int {
  rule = Rule.parse(line, 1) else panic("the line has no rule")
  names = entry.split('/').list()
  rule.depth(names, marks.of_names(names), :known(kind))
}

fn matches(line: [u8], entry: [u8], kind: Kind = :file) -> Bool { depth_of(line, entry, kind) > 0 }

test "comments and blank lines aren't rules" {
  expect Rule.parse(each("", "   ", "#", "# [not a set"), 1) is none
}

test "a leading ! makes an exception, unless it's escaped" {
  expect Rule.parse("!a", 1)?.is_exception == true
  expect Rule.parse(`\!a`, 1)?.is_exception == false
  expect matches("!a", "a")
    and matches(`\!a`, "!a")
    and matches("!!a", "!a")
    and matches(`\#a`, "#a")
}

test "a line is final only if it begins with exactly final:" {
  expect Rule.parse(each("final:a", "final: a", `final: \!a`), 1)?.is_final == true

  line = each(`\final:a`, " final:a", "Final:a", "final :a", "final", "!final:a")
  expect Rule.parse(line, 1)?.is_final == false
  expect not matches(line, "a")
  expect matches(each(`\final:a`, "!final:a", "final: final:a"), "final:a")
}

test "what follows final: and its blanks is read as an exclusion is" {
  mark = each("final:", "final: ", "final:\t \t")
  expect matches(mark + "*.o  ", "x/a.o") and not matches(mark + "a\t", "a")
  expect matches(mark + "/a", "a") and not matches(mark + "/a", "x/a")
  expect matches(mark + "a/", "a", :folder) and not matches(mark + "a/", "a", :file)
  expect matches(mark + `\ a`, " a") and matches(mark + `\!a`, "!a") and matches(mark + `\#a`, "#a")
}

test "a final line is refused unless the rest is an exclusion" {
  mark = each("final:", "final: ", "final: \t ")
  expect Rule.parse(mark, 1) fails :empty_final
  expect Rule.parse(mark + "!a", 1) fails :final_exception
  expect Rule.parse(mark + "#a", 1) fails :final_comment
  expect Rule.parse(mark + "a[", 1) fails :unclosed_set
  expect Rule.parse(mark + "/", 1) fails :bad_name
}

test "trailing spaces are dropped, unless they're escaped" {
  expect matches("a  ", "a") and not matches("a ", "a ")
  expect matches(`a\  `, "a ") and matches(`a\\ `, `a\`)
  expect matches(" a", " a") and not matches(" a", "a")
}

test "a name by itself matches at any depth" {
  expect matches("*.o", each("a.o", "src/lib/a.o", "a.o/inside"))
}

test "a slash at the start or in the middle ties a pattern to the list's folder" {
  expect matches("/a", "a") and not matches("/a", "x/a")
  expect matches("a/*.c", "a/b.c")
  expect not matches("a/*.c", each("x/a/b.c", "a/x/b.c", "a"))
}

test "a slash at the end matches only folders, and what's in them" {
  expect matches("build/", each("build", "src/build"), :folder)
  expect not matches("build/", each("build", "src/build"), :file)
  expect matches("build/", "src/build/deep/a.o", :file)
  expect matches(each("a/*/", "a/**/"), "a/b", :folder)
  expect not matches(each("a/*/", "a/**/"), "a/b", :file)
}

test "two stars match any number of folders" {
  expect matches("a/**/b", each("a/b", "a/x/b", "a/x/y/b/c"))
  expect not matches("a/**/b", each("b", "x/a/b", "a/xb"))
  expect matches("**/a/b/**/a", each("a/a/b/a", "x/a/b/x/a"))
  expect not matches("**/a/b/**/a", each("a/b", "a/x/b/a"))
}

test "more than two stars mean the same as two" {
  stars = each("***", "****")
  expect matches("a/{stars}/b", each("a/b", "a/x/y/b"))
  expect matches("a/{stars}", "a/b") and not matches("a/{stars}", "a", :folder)
  expect not matches(each("a/*/b", `a/*\*/b`, "a/**?/b"), "a/b")
}

test "two stars within a name don't cross a slash" {
  expect matches("/a**b", "axb") and not matches("/a**b", "a/b")
}

test "a slash in a set doesn't end the name, and never matches" {
  expect matches("logs/[^/]*.log", "logs/a.log")
  expect matches("a[x/]b", "axb") and not matches("a[x/]b", "a/b")
}

test "a slash in a set still ties a pattern to the list's folder, as in git" {
  expect matches("[^/]*.key", "a.key") and not matches("[^/]*.key", "x/a.key")
}

test "an escaped slash is a slash" {
  expect matches(`a\/b`, "a/b")
  expect not matches(`a\/b`, each(`a\/b`, "ab", "a", "x/a/b"))
  expect matches(`a\\/b`, `a\/b`) and not matches(`a\\/b`, "a/b")
  expect Rule.parse(each(`\/a`, `a\//b`, `a\/../b`), 1) fails :bad_name
}

test "a star at the end matches a folder's contents, and not the folder" {
  line = each("a/*", "a/**", "a/**/*", "a/**/**", "**/a/*")
  expect matches(line, each("a/b", "a/b/c"), each(Kind.all))
  expect not matches(line, "a", :folder)
}

test "a line's depth is that of the deepest thing that it names" {
  expect depth_of("a", "a/b/a/c") == 3 and depth_of("/a", "a/b/a/c") == 1
  expect depth_of("a/", "a/b/a", :folder) == 3 and depth_of("a/", "a/b/a", :file) == 1
  expect depth_of("a/**/b/c", "a/b/c/b/c/b") == 5
  expect depth_of("**/a/**/a", "a/a/b") == 2 and depth_of("**/a/**/a", "b/a/b") == 0
}

test "a star at the end names what's directly in a folder, and two name it at every depth" {
  expect depth_of(each("a/*", "a/*/", "/*/*", "**/a/*"), "a/b/c/d") == 2
  expect depth_of(each("a/**", "a/**/*", "a/**/**", "*", "**", "/**"), "a/b/c/d") == 4
  expect depth_of(each("a/**/", "*/", "**/"), "a/b/c/d", :file) == 3
  expect depth_of(each("a/**/", "*/", "**/"), "a/b/c/d", :folder) == 4
}

test "a line that could never match is refused" {
  expect Rule.parse(each("/", "!", "//", "a//b", "./a", "!../a", "a/.."), 1) fails :bad_name
  expect Rule.parse(['#', 0], 1) fails :zero_byte
  expect Rule.parse("[a/b", 1) fails :unclosed_set
  expect Rule.parse(each(`build\`, `build\/`), 1) fails :dangling_backslash
}

test "many double stars don't take exponential time" {
  expect not matches("**/a/".repeat(50) + "b", "a/".repeat(500) + "a")
}
