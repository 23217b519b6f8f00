// All that Unicode counts as the end of a line.
table LineEnd         | text: Str {
  line_feed           | "\n"
  windows             | "\r\n"
  carriage_return     | "\r"
  vertical_tab        | "\u{b}"
  form_feed           | "\u{c}"
  next_line           | "\u{85}"
  line_separator      | "\u{2028}"
  paragraph_separator | "\u{2029}"
}

data Line { numbers: List<u8>, has_comment: Bool, end: LineEnd }

test "every statement that was written is read, with its own words and line" (lines: List<Line>) {
  var text = "", written = List<(Size, Text)>()
  for index, line in lines {
    wording = line.numbers.map(number => "{number}").join(" ")
    comment = if line.has_comment { "# run 5" } else { "" }
    text.add("{wording} {comment}{line.end.text}")
    if not wording.is_empty() { written.push((index + 1, wording)) }
  }

  expect statements(text).map(found => (found.line_number, found.words.join(" "))) == written
}
