// Each way that Unicode has to end a line, apart from LF and CR LF.
const odd_endings = ["\r", "\u{b}", "\u{c}", "\u{85}", "\u{2028}", "\u{2029}"]

fn entries(text: Str) -> List<Text> {
  var found = List<Text>()
  each_entry(text, (number, words) => found.push("{number}: {words.join(" ")}"))
  found
}

test "an entry on a new line is never lost or joined to another, whatever ends the line above" {
  above = each("b", "b ", "b#", "b # why", "#", " # why")
  below = each("c", " c", "c # why", "c\n")
  for ending in ["\n", "\r\n", "\r\r\n"] {
    expect entries("a\n{above}{ending}{below}").last() == "3: c"
  }

  for ending in odd_endings {
    expect entries("a\n{above}{ending}{below}") fails BadLine { number: 2, .. }
  }
}

test "a comment may have any other character" (char: Char) {
  if char == '\n' or odd_endings.has("{char}") { return }
  expect entries("a # b{char}c\nd") == ["1: a", "2: d"]
}

test "a page break between lines is only a blank" {
  expect entries("a\n\u{c}\n\u{c}b\r") == ["1: a", "3: b"]
}
