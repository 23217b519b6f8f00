// All that Unicode counts as the end of a line.
table LineEnd         | text: Str {
  line_feed           | "\n"
  windows             | "\r\n"
  carriage_return     | "\r"
  vertical_tab        | "\u{b}"
  form_feed           | "\u{c}"
  next_line           | "\u{85}"
  line_separator      | "\u{2028}"
  paragraph_separator | "\u{2029}"
}

// What a word or a comment may hold, besides a number.
table Piece   | text: Str {
  hash        | "#"
  latin       | "x"
  bangla      | "হাওর"
  punctuation | "/;,'\"\\"
}

data Word { number: u8, rest: List<Piece> }
data Line { words: List<Word>, comment: List<Piece>?, end: LineEnd }

fn spelled(pieces: [Piece]) -> Text { pieces.map(piece => piece.text).join("") }

test "every statement that was written is read, with its own words and line" (lines: List<Line>) {
  var text = "", written = List<(Size, Text)>()
  for index, line in lines {
    wording = line.words.map(word => "{word.number}{spelled(word.rest)}").join(" ")
    comment = line.comment.map(pieces => "#{spelled(pieces)} run 5") else ""
    text.add("{wording} {comment}{line.end.text}")
    if not wording.is_empty() { written.push((index + 1, wording)) }
  }

  expect statements(text).map(found => (found.line_number, found.words.join(" "))) == written
}
