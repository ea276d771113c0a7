// Reads the words, names and symbols of one line, and skips the spaces between them.
import unicode
import ./errors { Mistake, ParseError, max_name_length }
import ./tree { Location }

// `rest` is the end of `line` that hasn't been read, and never starts with a space.
pub type Cursor { line_number: Int, line: Str, pub readonly rest: Str }

pub fn Cursor.new(line_number: Int, line: Str) -> Cursor {
  Cursor { line_number, line, rest: without_leading_spaces(line) }
}

pub fn Cursor.is_at_end(self) -> Bool { @rest.is_empty() }

pub fn Cursor.location(self) -> Location { @location_of(@rest) }

fn Cursor.location_of(self, end: Str) -> Location {
  Location { line: @line_number, column: @line.char_count() - end.char_count() + 1 }
}

pub fn Cursor.error(self, take mistake: Mistake) -> ParseError {
  ParseError { at: @location(), mistake }
}

// Moves past `symbol` if it comes next.
pub fn Cursor.eat(edit self, symbol: Str) -> Bool {
  claim if result { @rest.size <= old @rest.size - symbol.size }

  after = @rest.strip_prefix(symbol) else return false
  @rest = without_leading_spaces(after)
  true
}

// Reads a word, as it's written. It's empty if no word comes next.
pub fn Cursor.word(edit self) -> Str {
  (word, after) = split_word(@rest)
  @rest = without_leading_spaces(after)
  word
}

// Reads a word and returns it in lower case, since a keyword may be in any case.
pub fn Cursor.keyword(edit self) -> Text { @word().lower_ascii() }

// Moves past `keyword` if it's the next word.
pub fn Cursor.eat_keyword(edit self, keyword: Str) -> Bool {
  var ahead = self
  if ahead.keyword() != keyword { return false }
  self = ahead
  true
}

pub fn Cursor.expect_end(self) {
  if not @is_at_end() { fail @error(:expected_line_end) }
}

// Editors disagree on whether these end a line, so what follows one may be a step or a part of this
// line. With nothing after it, it's just a space.
pub fn Cursor.expect_no_line_break(self) {
  after = unicode.split_prefix_where(@rest, char => not may_break_line(char)).1
  (char, _) = after.decode_char(0) else return
  if not without_leading_spaces(after).is_empty() {
    fail ParseError { at: @location_of(after), mistake: :unclear_line_break(char) }
  }
}

// Reads a participant's name, which is a word or anything in double quotes, and returns its
// composed form.
pub fn Cursor.name(edit self) -> Text {
  claim @rest.size <= old @rest.size
  claim if succeeds { result.char_count() <= max_name_length }

  (written, after) = if @rest.strip_prefix("\"") is some(quoted) {
    (inside, after_quote) = quoted.cut('"')
    (unicode.trim(inside), after_quote else fail @error(:unclosed_quote))
  } else {
    split_word(@rest)
  }

  name = unicode.nfc(written)
  if name.is_empty() { fail @error(:expected_name) }
  if name.char_count() > max_name_length { fail @error(:name_too_long) }
  @rest = without_leading_spaces(after)
  name
}

// Reads the rest of the line as free text.
pub fn Cursor.text(self) -> Text { unicode.trim(@rest) }

// Reads the free text after a colon. Both may be left out.
pub fn Cursor.text_after_colon(edit self) -> Text {
  if not @is_at_end() and not @eat(":") { fail @error(:expected_colon) }
  @text()
}

fn may_break_line(char: Char) -> Bool {
  char is '\u{b}' | '\u{c}' | '\u{85}' | '\u{2028}' | '\u{2029}'
}

fn without_leading_spaces(text: Str) -> Str {
  unicode.split_prefix_where(text, char => char.is_space()).1
}

// A word may have hyphens inside it, but not at either end, where they'd be part of an arrow.
fn split_word(text: Str) -> (Str, Str) {
  if text.starts_with("-") { return ("", text) }
  word = unicode.split_prefix_where(text, is_word_char).0.trim_end_chars("-")
  (word, text.trim_prefix(word))
}

fn is_word_char(char: Char) -> Bool {
  char is '_' | '.' | '-'
    or unicode.is_letter(char)
    or unicode.is_digit(char)
    or unicode.category(char) is :nonspacing_mark | :spacing_mark
}
