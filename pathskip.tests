import ./src/mistake { BadLine }

fn tree_of(lists: [(Str, Str)]) -> Tree {
  var tree = Tree.new()
  for (folder, text) in lists { tree.set_list(folder, text) }
  tree
}

fn citation(line: Line?) -> Text {
  cited = line else return ""
  " by {cited.folder.utf8_lossy()}:{cited.number}:{cited.text.utf8_lossy()}"
}

fn Tree.verdict(self, path: [u8], kind: Kind = :file) -> Text {
  decision = @decide(path, kind)
  finality = if decision.is_final { " for good" } else { "" }
  "{if decision.is_included { "in" } else { "out" }}{finality}{citation(decision.line)}"
}

fn Tree.advice(self, folder: [u8]) -> Text {
  outlook = @look_below(folder)
  seal = if outlook.is_sealed { " sealed" } else { "" }
  "{if outlook.is_safe_to_skip { "skip" } else { "walk" }}{seal}{citation(outlook.line)}"
}

test "a path that no line matches is included" {
  expect Tree.new().verdict("a") == "in"
  expect tree_of([("", "*.o")]).verdict("a.c") == "in"
}

test "of the lines that name a path, the last wins" {
  tree = tree_of([("", "*.log\n!keep*\nkeep-not.log\n*.tmp\n*.tmp")])
  expect tree.verdict("a.log") == "out by :1:*.log"
  expect tree.verdict("keep.log") == "in by :2:!keep*"
  expect tree.verdict("keep-not.log") == "out by :3:keep-not.log"
  expect tree.verdict("keep.tmp") == "out by :5:*.tmp"
}

test "a deeper list overrides a shallower one, in whatever order they're given" {
  var lists: List<(Str, Str)> = [("", "*.log"), ("a", "!*.log"), ("a/b", "debug.log")]
  if each(false, true) { lists.reverse() }
  tree = tree_of(lists)
  expect tree.verdict("debug.log") == "out by :1:*.log"
  expect tree.verdict("a/b/other.log") == "in by a:1:!*.log"
  expect tree.verdict("a/b/debug.log") == "out by a/b:1:debug.log"
}

test "a list affects neither its own folder nor one with a similar name" {
  tree = tree_of([("src", "*\nsrc")])
  expect tree.verdict("src/a") == "out by src:1:*"
  expect tree.verdict(each("", "src", "src2", "src2/a", "sr/a", "x/src/a"), each(Kind.all)) == "in"
  expect tree_of([("", "*")]).verdict("", :folder) == "in"
}

test "an exception brings a file back from an excluded folder" {
  tree = tree_of([("", "build/\n!build/docs/a.txt"), ("build/x", "!b.txt")])
  expect tree.verdict("build/docs", :folder) == "out by :1:build/"
  expect tree.verdict("build/docs/a.txt") == "in by :2:!build/docs/a.txt"
  expect tree.verdict("build/x/b.txt") == "in by build/x:1:!b.txt"
  expect tree.verdict("build/x/c.txt") == "out by :1:build/"
}

test "git's way to keep one kind of file keeps no other" {
  tree = tree_of([("", "*\n!*/\n!*.c")])
  expect tree.verdict("src", :folder) == "in by :2:!*/"
  expect tree.advice("src") == "walk by :3:!*.c"
  expect tree.verdict("src/a.c") == "in by :3:!*.c"
  expect tree.verdict("src/id_rsa") == "out by :1:*"
  expect tree_of([("", "*\n!*.c\n!*/")]).verdict("src/a.c") == "in by :2:!*.c"
}

test "keeping one kind of file takes no !*/" {
  tree = tree_of([("", "*\n!*.c")])
  expect tree.verdict("src/id_rsa") == "out by :1:*"
  expect tree.verdict("src/a.c") == "in by :2:!*.c" and tree.advice("src") == "walk by :2:!*.c"
}

test "an exception for a folder doesn't bring back what was excluded inside it" {
  tree = tree_of([("", "*.key\n!docs/")])
  expect tree.verdict("docs/a.key") == "out by :1:*.key"
  expect tree.verdict("docs/a.txt") == "in by :2:!docs/"
  expect tree_of([("", "!docs/\n*.key")]).verdict("docs/a.key") == "out by :2:*.key"
}

test "an exception that ends in two stars brings back everything in a folder" {
  expect tree_of([("", "*.key\n!docs/**")]).verdict("docs/x/a.key") == "in by :2:!docs/**"
  expect tree_of([("", "*.key\n!docs/*")]).verdict("docs/x/a.key") == "out by :1:*.key"
}

test "depths in different lists are compared from the top of the tree" {
  expect tree_of([("", "*.key"), ("docs", "!old/")]).verdict("docs/old/a.key") == "out by :1:*.key"

  tree = tree_of([("", "*.key"), ("docs", "!old/\n!a.key")])
  expect tree.verdict("docs/old/a.key") == "in by docs:2:!a.key"
}

test "an exception for a folder undoes the exclusion of a folder above it" {
  tree = tree_of([("", "build/\n*.o\n!/build/docs/")])
  expect tree.verdict("build/docs/a.pdf") == "in by :3:!/build/docs/"
  expect tree.verdict("build/docs/a.o") == "out by :2:*.o"
  expect tree.verdict("build/a.pdf") == "out by :1:build/"
  expect tree.advice("build") == "walk by :3:!/build/docs/"
  expect tree.advice("build/obj") == "skip by :1:build/"
}

test "the strongest exception that undoes an exclusion is cited, even if it isn't the deepest" {
  tree = tree_of([("", "*.key\n!a.key\nbuild/\n!build/")])
  expect tree.verdict("build/a.key") == "in by :4:!build/"
  expect tree.verdict("build/b.key") == "out by :1:*.key"
}

test "a folder that's brought back keeps its contents from one star, but not from two" {
  expect tree_of([("", "cache/*\n!cache/keep/")]).verdict("cache/keep/a") == "in by :2:!cache/keep/"

  tree = tree_of([("", "cache/**\n!cache/keep/")])
  expect tree.verdict("cache/keep", :folder) == "in by :2:!cache/keep/"
  expect tree.verdict("cache/keep/a") == "out by :1:cache/**"
}

test "an exception doesn't undo a stronger exclusion, however deep it is" {
  tree = tree_of([("", "!*.md\nbuild/")])
  expect tree.verdict("build/a.md") == "out by :2:build/"
  expect tree.advice("build") == "skip by :2:build/"
}

test "lines are numbered as an editor does, even in a file from Windows" {
  tree = tree_of([("", "\u{feff}a\r\n\r\n# note\r\nb  \r\n")])
  expect tree.verdict("a") == "out by :1:a"
  expect tree.verdict("b") == "out by :4:b  "
}

test "the last line of a file from Windows counts, even without its final LF" {
  expect tree_of([("", "*.o\r\nsecret.key\r")]).verdict("secret.key") == "out by :2:secret.key"
}

test "only one CR is dropped, so a list can name the Icon file of macOS" {
  tree = tree_of([("", each("Icon\r\r\n", "Icon\r\r", "Icon[\r]"))])
  expect not tree.decide("Icon\r", :file).is_included and tree.verdict("Icon") == "in"
}

test "a list can be replaced and removed" {
  var tree = tree_of([("a", "x"), ("a", "y"), ("a/b", "z")])
  expect tree.verdict("a/x") == "in" and tree.verdict("a/y") == "out by a:1:y"

  tree.remove_list("a")
  tree.remove_list("never/had/one")
  expect tree.verdict("a/y") == "in" and tree.verdict("a/b/z") == "out by a/b:1:z"
}

test "a list with a bad line is refused whole, and the old one stays" {
  var tree = tree_of([("", "old")])
  refusal = Refusal.bad_line(BadLine { number: 3, mistake: :unclosed_set })
  expect tree.set_list("", "new\n\n[a") fails :bad_line(BadLine {
    number: 3,
    mistake: :unclosed_set,
  })

  expect explain(refusal) == "line 3: a [ has no ] before the end of the name"
  expect tree.verdict("old") == "out by :1:old" and tree.verdict("new") == "in"
}

test "a bad final line is refused like any other, in words that say what's wrong" {
  (line, words) = each(
    ("final:", "final: has no pattern after it"),
    ("final: !a", `final: is followed by !, but an exception can't be final (write \! for a name)`),
    ("final: #a", `final: is followed by #, but a comment can't be final (write \# for a name)`),
    ("final: a[", "a [ has no ] before the end of the name"),
  )

  var tree = tree_of([("", "old")]), said = ""
  tree.set_list("", "a\n{line}") catch refusal { said = explain(refusal) }
  expect said == "line 2: {words}"
  expect tree.verdict("old") == "out by :1:old" and tree.verdict("a") == "in"
}

test "a path that's spelled another way is refused" {
  var tree = Tree.new()
  path = each("/", "/a", "a/", "a//b", ".", "./a", "a/../b", "a\u{0}")
  expect tree.decide(path, :file) fails :bad_path
  expect tree.look_below(path) fails :bad_path
  expect tree.set_list(path, "x") fails :bad_path
  expect tree.remove_list(path) fails :bad_path
  expect explain(:bad_path) == "a name in the path is empty, is . or .., or has a zero byte"
}

test "a name may begin or end with dots, in a path and in a line" {
  name = each("..data", "...", ".a", "a.", "a..", ".. a")
  tree = tree_of([("", "/{name}/{name}"), (name, "x")])
  expect tree.verdict("{name}/{name}") == "out by :1:/{name}/{name}"
  expect tree.verdict("{name}/x") == "out by {name}:1:x"
  expect tree.advice(name) == "walk"
}

test "an excluded folder is safe to skip, and so is each folder in it" {
  tree = tree_of([("", "build/\n*.o")])
  expect tree.advice(each("build", "src/build", "build/deep")) == "skip by :1:build/"
  expect tree.advice(each("", "src", "builder")) == "walk"
}

test "an included folder is safe to skip if all its contents are excluded" {
  line = each("cache/*", "cache/**", "cache/**/*")
  tree = tree_of([("", line)])
  expect tree.verdict("cache", :folder) == "in"
  expect tree.advice("cache") == "skip by :1:{line}"
  expect tree_of([("cache", "*")]).advice("cache") == "skip by cache:1:*"
  expect tree_of([("", "/*")]).advice("") == "skip by :1:/*"
}

test "excluding every subfolder leaves the files to be walked" {
  expect tree_of([("", each("cache/*/", "cache/**/"))]).advice("cache") == "walk"
}

test "an exception keeps open just the folders on the way to it" {
  tree = tree_of([("", "build/\n!build/*/docs/")])
  expect tree.advice(each("build", "build/x", "build/x/docs", "build/x/docs/y"))
    == "walk by :2:!build/*/docs/"
  expect tree.advice(each("build/x/obj", "src/build")) == "skip by :1:build/"
}

test "an exception for any depth keeps a folder open only if it comes later" {
  expect tree_of([("", "build/\n!*.md")]).advice("build/x") == "walk by :2:!*.md"
  expect tree_of([("", "!*.md\nbuild/")]).advice("build/x") == "skip by :2:build/"
  expect tree_of([("", "!*.md"), ("a", "build/")]).advice("a/build") == "skip by a:1:build/"
}

test "an exception that can only name a folder above doesn't keep an excluded one open" {
  tree = tree_of([("", "obj/\n!/docs/")])
  expect tree.verdict("docs/obj", :folder) == "out by :1:obj/"
  expect tree.advice("docs/obj") == "skip by :1:obj/"
  expect tree_of([("", "obj/\n!/*")]).advice("docs/obj") == "skip by :1:obj/"
  expect tree_of([("", "obj/"), ("a", "!/docs/")]).advice("a/docs/obj") == "skip by :1:obj/"
}

test "an exception that could name a folder inside an excluded one keeps that open" {
  tree = tree_of([("", "obj/\n!docs/")])
  expect tree.verdict("docs/obj", :folder) == "out by :1:obj/"
  expect tree.advice("docs/obj") == "walk by :2:!docs/"
  expect tree.verdict("docs/obj/docs/a") == "in by :2:!docs/"
}

test "an exception that ends in a star keeps open only the folder whose entries it names" {
  expect tree_of([("", "obj/\n!a/obj/*")]).advice("a/obj") == "walk by :2:!a/obj/*"
  expect tree_of([("", "obj/\n!a/*")]).advice("a/b/obj") == "skip by :1:obj/"
  expect tree_of([("", "obj/\n!a/**")]).advice("a/b/obj") == "walk by :2:!a/**"
}

test "the exception that's cited is the one that holds the folder open" {
  expect tree_of([("", "obj/\n!*.md\ndocs/\n!/docs/")]).advice("docs/obj") == "walk by :2:!*.md"
  expect tree_of([("", "*\n!*.c\n!/src/")]).advice("src") == "walk by :2:!*.c"
  expect tree_of([("", "!*.md\nbuild/\n!/build/")]).advice("build") == "walk by :3:!/build/"
}

test "a folder that's brought back is safe to skip if its contents aren't" {
  expect tree_of([("", "cache/**\n!cache/keep/")]).advice("cache/keep") == "skip by :1:cache/**"
  expect tree_of([("", "cache/*\n!cache/keep/")]).advice("cache/keep") == "walk by :2:!cache/keep/"
}

test "a folder is closed by the strongest exclusion that isn't undone" {
  tree = tree_of([("", "obj/\ndocs/\n!/docs/")])
  expect tree.advice("docs/obj") == "skip by :1:obj/"
  expect tree.advice("docs/x") == "walk by :3:!/docs/"
}

test "an exception in a list further down keeps the folders above it open" {
  tree = tree_of([("", "*"), ("a/b/c", "!keep")])
  expect tree.advice(each("", "a", "a/b", "a/b/c", "a/b/c/d")) == "walk by a/b/c:1:!keep"
  expect tree.advice(each("a/x", "a/b/cc", "b")) == "skip by :1:*"
}

test "an exception in a folder with a similar name doesn't keep a folder open" {
  tree = tree_of([("", "*"), (each("a-", "a.b", "a0", "ab/c"), "!keep")])
  expect tree.advice("a") == "skip by :1:*"
}

test "a folder can be skipped again once the last exception in it has gone" {
  var tree = tree_of([("", "a/"), ("a/b", "!x"), ("a/c", "!y")])
  tree.remove_list("a/b")
  expect tree.advice("a") == "walk by a/c:1:!y"

  expect tree.set_list("a/c", "[") fails :bad_line(_)
  expect tree.advice("a") == "walk by a/c:1:!y"

  tree.set_list("a/c", each("", "y", "!y\n*"))
  expect tree.advice("a") == "skip by :1:a/"
}

test "an exception that a later star cancels is never cited" {
  star = each("*", "/*", "**", "/**", "**/*")
  expect tree_of([("", "a/"), ("a/b", "!x\n{star}")]).advice("a") == "skip by :1:a/"
  expect tree_of([("", "a/"), ("a/b", "!x\n{star}\n!y\nz")]).advice("a") == "walk by a/b:3:!y"
  expect tree_of([("a/b", "!x\n{star}"), ("a/c", "!y")]).advice("a") == "walk by a/c:1:!y"
}

test "a later line that leaves some files doesn't cancel an exception" {
  line = each("*/", "/*/*", "*.*")
  expect tree_of([("", "a/"), ("a/b", "!x\n{line}")]).advice("a") == "walk by a/b:1:!x"
}

test "a later exception doesn't bring back what a final line matches" {
  tree = tree_of([("", "final: node_modules/\n.env*\n!.env.example")])
  expect tree.verdict(".env.example") == "in by :3:!.env.example"
  expect tree.verdict("node_modules/p/.env.example") == "out for good by :1:final: node_modules/"
  expect tree.verdict(".env") == "out by :2:.env*"
  expect tree.verdict("node_modules") == "in"
  expect tree.advice(each("node_modules", "app/node_modules/p"))
    == "skip sealed by :1:final: node_modules/"
  expect tree.advice("app") == "walk by :3:!.env.example"
}

test "an exception in a deeper list doesn't bring back what a final line matches" {
  tree = tree_of([("", "final: *.key"), ("shared", "!**")])
  expect tree.verdict("shared/a.key") == "out for good by :1:final: *.key"
  expect tree.verdict("shared/a.txt") == "in by shared:1:!**"
  expect tree.advice("shared/old.key") == "skip sealed by :1:final: *.key"
  expect tree.advice("shared") == "walk by shared:1:!**"
}

test "of the final lines that match, the last in the shallowest list is cited" {
  top = "final: *.key\nfinal:/docs/a.*\na.key"
  tree = tree_of([("", top), ("docs", "final: a.key\nfinal: b.txt")])
  expect tree.verdict("docs/a.key") == "out for good by :2:final:/docs/a.*"
  expect tree.verdict("docs/b.txt") == "out for good by docs:2:final: b.txt"
  expect tree.verdict("b.txt") == "in"
  expect tree.advice("docs/a.key") == "skip sealed by :2:final:/docs/a.*"
}

test "a backslash makes a ! after final: plain, or the whole line ordinary" {
  expect tree_of([("", `final: \!a`)]).verdict("!a") == `out for good by :1:final: \!a`

  tree = tree_of([("", `\final:a`)])
  expect tree.verdict("final:a") == `out by :1:\final:a` and tree.verdict("a") == "in"
}

test "a final line counts in a file from Windows, and is cited as it was written" {
  tree = tree_of([("", "\u{feff}final:\t a \r\n!a\r\n")])
  expect tree.verdict("a") == "out for good by :1:final:\t a "
}

test "a final line lasts until its list is replaced or removed" {
  var tree = tree_of([("a", "final: x"), ("a/b", "!x")])
  expect tree.set_list("a", "[") fails :bad_line(_)
  expect tree.verdict("a/b/x") == "out for good by a:1:final: x"

  if each(false, true) { tree.set_list("a", "x") } else { tree.remove_list("a") }
  expect tree.verdict("a/b/x") == "in by a/b:1:!x"
}

test "an included folder is sealed if a final line excludes all that's in it" {
  line = each("final: cache/*", "final: cache/**")
  tree = tree_of([("", "{line}\n!cache/keep/")])
  expect tree.verdict("cache", :folder) == "in"
  expect tree.advice(each("cache", "cache/keep")) == "skip sealed by :1:{line}"
  expect tree.verdict("cache/keep/a") == "out for good by :1:{line}"
}

test "a final line for every subfolder seals those, and leaves the files to be walked" {
  tree = tree_of([("", "final: cache/*/\n!cache/keep/")])
  expect tree.advice("cache") == "walk by :2:!cache/keep/"
  expect tree.verdict("cache/a") == "in"
  expect tree.advice("cache/keep") == "skip sealed by :1:final: cache/*/"
}

test "a list can seal its own folder, even the top" {
  tree = tree_of([("work/tmp", "final: *\n!a")])
  expect tree.verdict("work/tmp", :folder) == "in"
  expect tree.advice("work/tmp") == "skip sealed by work/tmp:1:final: *"
  expect tree.verdict("work/tmp/a") == "out for good by work/tmp:1:final: *"
  expect tree_of([("", "final: *\n!a")]).advice("") == "skip sealed by :1:final: *"
}

test "an exception in a sealed folder holds nothing open, until the seal is gone" {
  var tree = tree_of([("", "build/\nfinal: /build/vendor/"), ("build/vendor/x", "!keep")])
  expect tree.advice("build") == "skip by :1:build/"
  expect tree.advice("") == "walk"
  expect tree.verdict("build/vendor/x/keep") == "out for good by :2:final: /build/vendor/"

  tree.set_list("", "build/")
  expect tree.verdict("build/vendor/x/keep") == "in by build/vendor/x:1:!keep"
  expect tree.advice("build") == "walk by build/vendor/x:1:!keep"
}

test "an exception in a list that seals its own folder holds nothing open" {
  expect tree_of([("work/tmp", "final: *\n!a"), ("", "work/")]).advice("work") == "skip by :1:work/"
}

test "an exception beside a sealed folder still holds the folders above it open" {
  beside = each("a/b", "a/m-", "a/m.x", "a/m0", "a/m0/x", "a/mm", "a/z")
  var tree = tree_of([("", "a/\nfinal: m/"), (beside, "!keep")])
  for folder in ["a/m", "a/m/m", "a/m/x/y", "a/m/é", "a/n/m"] { tree.set_list(folder, "!x") }
  expect tree.advice(each("", "a")) == "walk by {beside}:1:!keep"
}

test "a list in a sealed folder is still set, refused and removed" {
  var tree = tree_of([("", "final: a/"), ("a/b", "x"), ("a/b", "y"), ("a/c", "z")])
  expect tree.set_list("a/b", "[") fails :bad_line(_)
  tree.remove_list("a/c")

  tree.remove_list("")
  expect tree.verdict("a/b/y") == "out by a/b:1:y" and tree.verdict(each("a/b/x", "a/c/z")) == "in"
}

// The name may be given before the lists or after them.
fn named_tree_of(lists: [(Str, Str)]) -> Tree {
  var tree = Tree.new()
  is_named_first = each(false, true)
  if is_named_first { tree.set_list_name(".syncignore") }
  for (folder, text) in lists { tree.set_list(folder, text) }
  if not is_named_first { tree.set_list_name(".syncignore") }
  tree
}

test "a list file is included, for as long as the tree has the lists' name" {
  var tree = tree_of([("", ".*")])
  expect tree.verdict(".syncignore") == "out by :1:.*"

  tree.set_list_name(".syncignore")
  expect tree.verdict(".syncignore") == "in"
  expect tree.verdict(each(".env", ".SyncIgnore", ".a.syncignore", ".syncignore~"))
    == "out by :1:.*"

  tree.set_list_name("")
  expect tree.verdict(".syncignore") == "out by :1:.*"
}

test "a file with the lists' name is only a list file while its folder has a list" {
  var tree = named_tree_of([("", ".*"), ("p", "secret.txt")])
  expect tree.verdict("p/.syncignore") == "in"
  expect tree.verdict("p/secret.txt") == "out by p:1:secret.txt"
  expect tree.verdict(each("q/.syncignore", "p/q/.syncignore")) == "out by :1:.*"

  expect tree.set_list("q", "[") fails :bad_line(_)
  expect tree.verdict("q/.syncignore") == "out by :1:.*"

  tree.set_list("q", "")
  expect tree.verdict("q/.syncignore") == "in"

  tree.remove_list("q")
  expect tree.verdict("q/.syncignore") == "out by :1:.*"
}

test "a list file cites no exception, and a folder with the lists' name is like any other" {
  var tree = named_tree_of([("", ".syncignore\n!/.syncignore")])
  expect tree.verdict(".syncignore") == "in"
  expect tree.verdict(".syncignore", :folder) == "in by :2:!/.syncignore"

  tree.set_list("", ".syncignore")
  expect tree.verdict(".syncignore") == "in"
  expect tree.verdict(".syncignore", :folder) == "out by :1:.syncignore"
  expect tree.verdict(".syncignore/a") == "out by :1:.syncignore"
}

test "a final line still excludes a list file, whose list still counts" {
  tree = named_tree_of([("", "final: /p/.syncignore\n.*"), ("p", "a")])
  expect tree.verdict("p/.syncignore") == "out for good by :1:final: /p/.syncignore"
  expect tree.verdict(".syncignore") == "in"
  expect tree.verdict("p/a") == "out by p:1:a"
}

test "the lists' name isn't a pattern, another replaces it, and a bad one changes nothing" {
  var tree = named_tree_of([("", ".*\n*.txt")])
  tree.set_list_name("*.txt")
  if each(false, true) {
    expect tree.set_list_name(each("a/b", ".", "..", "/", "a/", "a\u{0}")) fails :bad_path
  }

  expect tree.verdict("*.txt") == "in"
  expect tree.verdict("a.txt") == "out by :2:*.txt"
  expect tree.verdict(".syncignore") == "out by :1:.*"
}

test "a list file keeps the folders above it open, and cites no line for them" {
  tree = named_tree_of([("", "build/"), ("build/x/y", "")])
  expect tree.verdict("build/x/y/.syncignore") == "in"
  expect tree.advice(each("build", "build/x", "build/x/y")) == "walk"
  expect tree.advice(each("build/w", "build/x/y/z", "build/x/yy", "a/build")) == "skip by :1:build/"
}

test "a list file keeps its folder open despite its own star, or an exception that's too shallow" {
  expect named_tree_of([("", "*")]).advice("") == "walk"
  expect named_tree_of([("a", "!x\n*")]).advice("a") == "walk"
  expect named_tree_of([("", "obj/\n!/docs/"), ("docs/obj", "")]).advice("docs/obj") == "walk"
}

test "an exception that holds a folder open is cited even if a list file does too" {
  expect named_tree_of([("", "a/\n!*.md"), ("a", "")]).advice("a") == "walk by :2:!*.md"
  expect named_tree_of([("", "a/"), ("a", ""), ("a/b", "!x")]).advice("a") == "walk by a/b:1:!x"
}

test "a folder can be skipped again once its list or the lists' name has gone" {
  var tree = named_tree_of([("", "a/"), ("a/b", "x")])
  expect tree.set_list_name(".") fails :bad_path
  expect tree.set_list("a/c", "[") fails :bad_line(_)
  expect tree.advice("a") == "walk"

  if each(false, true) { tree.remove_list("a/b") } else { tree.set_list_name("") }
  expect tree.advice("a") == "skip by :1:a/"
}

test "a list file that a final line matches holds nothing open" {
  line = each("final: .syncignore", "final: /a/b/.*", "final: b/", "final: /a/b/*")
  var tree = named_tree_of([("", "a/\n{line}"), ("a/b", "")])
  expect tree.advice("a") == "skip by :1:a/"

  tree.set_list("", "a/")
  expect tree.advice("a") == "walk"
  expect named_tree_of([("", "a/"), ("a", "final: /.syncignore")]).advice("a") == "skip by :1:a/"
  expect named_tree_of([("", "final: a/"), ("a", "")]).advice("a") == "skip sealed by :1:final: a/"
}

test "whether a final line matches a list file goes by the name, and by its being a file" {
  var tree = named_tree_of([("", "a/\nfinal: .syncignore\nfinal: other/"), ("a", "")])
  expect tree.advice("a") == "skip by :1:a/"

  tree.set_list_name("other")
  expect tree.advice("a") == "walk"
}

test "a list file beside or below those that are excluded still holds the folders above it open" {
  beside = each("a/b", "a/m-", "a/m.x", "a/m0", "a/m0/x", "a/mm", "a/n/x", "a/z")
  var tree = named_tree_of([("", "a/\nfinal: m/\nfinal: /a/n/.syncignore")])
  for folder in ["a/m", "a/m/m", "a/m/x/y", "a/m/é", "a/n", "a/n/m"] { tree.set_list(folder, "") }
  expect tree.advice("a") == "skip by :1:a/"

  tree.set_list(beside, "")
  expect tree.advice("a") == "walk"
}

test "an exception that a later line cancels for its one file still has the folder walked" {
  tree = tree_of([("", "build/\n!build/a.txt\n*.txt")])
  expect tree.verdict("build/a.txt") == "out by :3:*.txt"
  expect tree.advice("build") == "walk by :2:!build/a.txt"
}

test "a second byte order mark, a CR inside a line and an escaped dot are taken as they are" {
  tree = tree_of([("", "\u{feff}a\n\u{feff}b\nc\rd\n" + `\./d` + "\n")])
  expect tree.verdict("a") == "out by :1:a"
  expect tree.verdict(each("b", "c", "d")) == "in"
}

test "a name has to be in the same case, and have its accents spelled the same way" {
  tree = tree_of([("", "caf\u{e9}\nfinal: *.key")])
  expect tree.verdict("caf\u{e9}") == "out by :1:caf\u{e9}"
  expect tree.verdict("a.key") == "out for good by :2:final: *.key"
  expect tree.verdict(each("a.KEY", "cafe\u{301}")) == "in"
}

test "two stars before an escaped slash match at the top as well as below it" {
  tree = tree_of([("", `**\/a`)])
  expect tree.verdict(each("a", "x/a")) == `out by :1:**\/a`
  expect tree.verdict("x", :folder) == "in"
}
