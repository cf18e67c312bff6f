// The layout that both input files share: a line of words for each entry, with # for comments.

pub data BadLine { number: Int, problem: Text }

// What's wrong with one entry. `each_entry` adds the line's number.
pub data BadEntry { problem: Text }

// Passes the number and the words of each line that isn't blank.
pub fn each_entry(text: Str, handle: fn(Int, [Str]) fails BadEntry) {
  for index, line in text.trim_prefix("\u{feff}").lines() {
    // An editor may show this as several lines, and a comment in the first would hide the rest.
    if line.trim().char_list().any(is_line_break) {
      fail BadLine { number: index + 1, problem: "each line must end with LF or CR LF" }
    }

    (content, _) = line.cut('#')
    words = content.words().list()
    if words.is_empty() { continue }
    if words.any(word => word.char_list().any(char => char.is_unsafe_to_print())) {
      fail BadLine { number: index + 1, problem: "there's a control character in this line" }
    }

    handle(index + 1, words) catch e { fail BadLine { number: index + 1, problem: e.problem } }
  }
}

fn is_line_break(char: Char) -> Bool {
  char is '\r' | '\u{b}' | '\u{c}' | '\u{85}' | '\u{2028}' | '\u{2029}'
}
