// All that Unicode counts as the end of a line.
table LineEnd         | text: Str {
  line_feed           | "\n"
  windows             | "\r\n"
  carriage_return     | "\r"
  vertical_tab        | "\u{b}"
  form_feed           | "\u{c}"
  next_line           | "\u{85}"
  line_separator      | "\u{2028}"
  paragraph_separator | "\u{2029}"
}

// What a word or a comment may hold, besides a number.
table Piece   | text: Str {
  hash        | "#"
  latin       | "x"
  bangla      | "হাওর"
  punctuation | "/;,'\"\\"
}

data Word { number: u8, rest: List<Piece> }
data Line { words: List<Word>, comment: List<Piece>?, end: LineEnd }

fn spelled(pieces: [Piece]) -> Text { pieces.map(piece => piece.text).join("") }

test "every statement that was written is read, with its own words and line" (lines: List<Line>) {
  var text = "", written = List<(Size, Text)>()
  for index, line in lines {
    wording = line.words.map(word => "{word.number}{spelled(word.rest)}").join(" ")
    comment = line.comment.map(pieces => "#{spelled(pieces)} run 5") else ""
    text.add("{wording} {comment}{line.end.text}")
    if not wording.is_empty() { written.push((index + 1, wording)) }
  }

  expect statements(text).map(found => (found.line_number, found.words.join(" "))) == written
}

test "tabs and Unicode's spaces separate words, and no other character within a line does" {
  for code in 0..=0x10ffff {
    char = Char.of(u32(code)) else continue
    if LineEnd.all.any(end => end.text.chars.has(char)) { continue }
    is_space = char == '\t' or unicode.category(char) is :space_separator
    text = "a{char}b{char}#c"
    expect statements(text)[0].words.join("|") == if is_space { "a|b" } else { text }
  }
}

const bangla_digits: List<Text> = ["০", "১", "২", "৩", "৪", "৫", "৬", "৭", "৮", "৯"]

// Reads one word as a number from 1 up.
fn number_in(word: Str) -> u32? {
  var statement = Statement { line_number: 1, words: [word] }
  statement.number(least: 1) catch _ { return none }
}

type Digit = Int where 0 <= it <= 9

test "a number is read in either kind of digit, but not in both" (digits: List<(Digit, Bool)>) {
  latin = digits.map(((digit, _)) => "{digit}").join("")
  bangla = digits.map(((digit, _)) => bangla_digits[digit]).join("")
  mixed = digits
    .map(((digit, is_bangla)) => if is_bangla { bangla_digits[digit] } else { "{digit}" })
    .join("")

  expect number_in(bangla) == number_in(latin)
  if mixed != latin and mixed != bangla { expect number_in(mixed) is none }
}

test "Bangla numbers have the same limits, and other digits are refused" {
  expect number_in("৪২৯৪৯৬৭২৯৫") == 4_294_967_295
  expect number_in(each("৩০", "০৩০", "+৩০", "030", "+30")) == 30
  expect number_in(each("০", "-১", "১.৫", "৪২৯৪৯৬৭২৯৬", "৯".repeat(20), "৩ক")) is none
  expect number_in(each("३०", "٣٠", "３０", "\u{9e5}", "\u{9f0}")) is none
}
