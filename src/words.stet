// Reads the form that river files and scripts share: a statement on each line, made of words, with
// a comment from any word that begins with #.
import unicode

// A mistake in the file as a whole has no line number.
pub data Mistake { line_number: Size?, message: Text }

// The words of one line, which are read from left to right.
pub type Statement { pub readonly line_number: Size, words: List<Str>, position: Size = 0 }

pub fn statements(text: Str) -> List<Statement> {
  var found = List<Statement>()
  for index, line in lines(text) {
    var words = unicode.words(line)
    if words.find_where(word => word.starts_with("#")) is some(comment) { words.truncate(comment) }
    if not words.is_empty() { found.push(Statement { line_number: index + 1, words }) }
  }

  found
}

// Splits at all that an editor may show as the end of a line, so that no comment runs past one.
fn lines(text: Str) -> List<Str> {
  text.lines().flat_map(line => unicode.split_where(line, char => is_line_end(char)))
}

fn is_line_end(char: Char) -> Bool {
  char is '\r' | '\u{b}' | '\u{c}' | '\u{85}' | '\u{2028}' | '\u{2029}'
}

pub fn Statement.mistake(self, message: Str) -> Mistake {
  Mistake { line_number: @line_number, message }
}

// Returns a mistake which says that the next word isn't what was wanted.
pub fn Statement.expected(self, wanted: Str) -> Mistake {
  found = @words.get(@position).map(word => "found '{word}'") else "the line ends"
  @mistake("expected {wanted}, but {found}")
}

// Steps past the next word if it's this keyword.
pub fn Statement.accept(edit self, keyword: Str) -> Bool {
  if @words.get(@position) != keyword { return false }
  @position += 1
  true
}

pub fn Statement.keyword(edit self, keyword: Str) {
  if not @accept(keyword) { fail @expected("'{keyword}'") }
}

// Keyboards differ in how they type letters such as য়, so a name is put in Unicode's normal form.
pub fn Statement.name(edit self) -> Text {
  word = @words.get(@position) else fail @expected("a name")
  @position += 1
  unicode.nfc(word)
}

pub fn Statement.number(edit self, least: u32 = 0, most: u32 = u32.max_value()) -> u32 {
  claim if succeeds { least <= result <= most }

  if @words.get(@position) is some(word)
      and whole_number(word) is some(number)
      and least <= number <= most {
    @position += 1
    return u32(number)
  }

  fail @expected("a whole number from {least} to {most}")
}

// Reads digits that are all 0 to 9, or all ০ to ৯. A mix is refused, since ৪ looks like 8.
fn whole_number(word: Str) -> Int? {
  if word.chars.any(char => char is '0'..='9') { return word.to_int() }
  var latin = ""
  for char in word.chars {
    if char is '০'..='৯' { latin.add_int(Int(char) - Int('০')) } else { latin.push_char(char) }
  }

  latin.to_int()
}

pub fn Statement.end(self) {
  if @position < @words.size { fail @expected("the end of the line") }
}
