// Compares the library with the model on every short line, and tries it on arbitrary text.

import ./answers { try_list }
import ./model { Model }
import /pathskip { Tree }
import /src/paths { Kind }

fn words_up_to(size: Int, letters: [Str]) -> List<Text> {
  if size == 0 { return [] }
  (words_up_to(size - 1, letters) + [""]).flat_map(word => letters.map(letter => word + letter))
}

// Expects each line to be refused as the model refuses it, or else to match the same paths.
fn compare_lines(lines: [Text], paths: [Text], kinds: [Kind] = [:file]) {
  for line in lines {
    var tree = Tree.new(), model = Model {}
    expect (line, try_list(edit tree, "", line)) == (line, model.set_list("", [line]))
    meaning = (model.lists.get("") else continue)[0].meaning
    for path in paths {
      for kind in kinds {
        is_match = meaning is some(known) and known.deepest_named(path, kind) is not none
        expect (line, path, tree.decide(path, kind).line is not none) == (line, path, is_match)
      }
    }
  }
}

test "every short wildcard agrees with the model on every short name" {
  compare_lines(words_up_to(5, ["a", "é", "*", "?"]), words_up_to(4, ["a", "b", "é"]))
}

test "every short set agrees with the model" {
  insides = words_up_to(4, ["]", "!", "^", "-", `\`, "[", ":", "a", "é", "[:digit:]"])
  names: List<Text> = ["]", "!", "^", "-", `\`, "[", ":", "a", "b", "é", "ê", "5", "a]", "-]"]
  end = each("", "]")
  compare_lines(insides.map(inside => "[{inside}{end}"), names)
}

test "every short line of escapes, spaces and comments agrees with the model" {
  letters: List<Str> = ["a", " ", `\`, "#", "!", "/"]
  compare_lines(words_up_to(5, letters), words_up_to(2, letters[..5]) + ["a/a", "a/ ", " /a"])
}

test "every short line with final: in it agrees with the model" {
  letters: List<Str> = ["final:", "a", " ", "\t", `\`, "#", "!", "/"]
  compare_lines(words_up_to(4, letters), words_up_to(2, letters[..7]) + ["a/a"])
}

test "every short line of stars, dots and slashes agrees with the model" {
  lines = words_up_to(5, ["a", "*", "**", "/", ".", "[^/]"])
  compare_lines(lines, ["a", "b", "..a", "a/a", "a/b", "b/a", "a/b/a", "b/a/..."], Kind.all)
}

test "any text is either refused or usable" (picks: List<u8>, path: List<u8>) {
  pieces = concat([`[]!^-\*?/.:# a`, "\n\r", [0xc3, 0xa9]])
  text = picks.map(each => pieces[Int(each) % pieces.size])
  var tree = Tree.new()
  tree.set_list("", concat([each("", "final:"), text])) catch refusal {
    expect refusal is :bad_line(_)
  }

  for tried in [path, text] {
    _ = tree.decide(tried, :file) catch refusal { expect refusal is :bad_path }
    _ = tree.look_below(tried) catch refusal { expect refusal is :bad_path }
  }
}
