// Reads the words, numbers and punctuation of a design file, and knows which line they are on.
import scan

// Something that the designer has to mend. It has no line if it's about the whole file.
pub data Mistake { line: Int?, message: Text }

pub Mistake is Shown {
  fn text(self) -> Text {
    if @line is some(line) { "line {line}: {@message}" } else { @message }
  }
}

pub fn declared_twice(kind: Str, name: Str, line: Int) -> Mistake {
  Mistake { line, message: "{kind} `{name}` is declared twice" }
}

// The names of colors, themes and components, such as `text.muted` or `green-700`.
pub const name_chars = ascii_set_where(c => c.is_letter() or c.is_digit() or c is '_' | '-' | '.')

// The names in a formula, where `-` and `.` are operators.
pub const word_chars = ascii_set_where(c => c.is_letter() or c.is_digit() or c == '_')

const number_chars = ascii_set("0123456789.")

const comment_mark = "//"

const spaces_and_tabs = ascii_set(" \t")

// Returns a file's text with LF at the end of each line, so that a comment hides just what the
// designer sees on its line. It fails if that would depend on the designer's editor.
pub fn with_plain_line_ends(text: Str) -> Text {
  source = text.trim_prefix("\u{FEFF}").replace("\r\n", "\n").replace("\r", "\n")
  for index, line in source.lines() {
    (_, some(comment)) = line.cut_text(comment_mark) else continue
    char = comment.char_list().first_where(is_rare_line_break) else continue
    code = Int(char).hex(4).upper_ascii()
    fail Mistake {
      line: index + 1,
      message: "a comment has U+{code}, which only some editors show as a line break",
    }
  }

  source
}

// These are a vertical tab, a form feed, NEL, and the line and paragraph separators.
fn is_rare_line_break(char: Char) -> Bool {
  char is '\u{B}' | '\u{C}' | '\u{85}' | '\u{2028}' | '\u{2029}'
}

// Each method first skips any spaces, line breaks and comments.
pub type Reader { scanner: scan.Scanner, lines: scan.LineIndex }

pub fn Reader.new(text: Str) -> Reader {
  Reader {
    scanner: scan.new(text, scan.Comments { line: comment_mark }),
    lines: scan.LineIndex(text),
  }
}

pub fn Reader.peek(edit self) -> u8? { @scanner.skip_to_token() }

// Returns the line of whatever comes next.
pub fn Reader.line(edit self) -> Int {
  _ = @peek()
  @lines.line_at(@scanner.offset())
}

// Returns where in the text the next thing starts.
pub fn Reader.offset(edit self) -> Size {
  _ = @peek()
  @scanner.offset()
}

// Fails if a comment that has been skipped since `start` could be meant to divide, as in `x // 2`.
// That's one that starts with a digit, and isn't on a line of its own.
pub fn Reader.refuse_dividing_comments(self, start: Size) {
  for index, line in @scanner.text_since(start).lines() {
    (code, some(comment)) = line.cut_text(comment_mark) else continue
    if not code.is_blank() and comment.trim_start_chars(spaces_and_tabs).get(0) is some('0'..='9') {
      fail Mistake {
        line: @lines.line_at(start) + index,
        message: "`//` starts a comment, and `/` divides. "
          + "A comment that starts with a digit can go on a line of its own",
      }
    }
  }
}

pub fn Reader.eat(edit self, symbol: Str) -> Bool { @scanner.eat_token(symbol) }

pub fn Reader.eat_keyword(edit self, keyword: Str, chars: AsciiSet = name_chars) -> Bool {
  @scanner.eat_keyword(keyword, chars)
}

pub fn Reader.need(edit self, symbol: Str) {
  if not @eat(symbol) { fail @expected("`{symbol}`") }
}

pub fn Reader.need_keyword(edit self, keyword: Str, chars: AsciiSet = name_chars) {
  if not @eat_keyword(keyword, chars) { fail @expected("`{keyword}`") }
}

// `what` describes the name, for the message if there isn't one.
pub fn Reader.name(edit self, what: Str, chars: AsciiSet = name_chars) -> Text {
  name: Text = @scanner.eat_word(chars)
  if name.is_empty() { fail @expected(what) }
  name
}

pub fn Reader.number(edit self) -> F64 {
  line = @line()
  digits = @name("a number", number_chars)
  if digits.to_float() is some(number) and number.is_finite() { return number }
  fail Mistake { line, message: "`{digits}` isn't a number" }
}

// Returns the mistake of having something else next.
pub fn Reader.expected(edit self, what: Str) -> Mistake {
  line = @line()
  var ahead = copy @scanner
  word = ahead.eat_while(name_chars)
  found = match ahead.peek() {
    _ if not word.is_empty() => "`{word}`"
    some(char) => "`{char}`"
    none => "the end of the file"
  }

  Mistake { line, message: "expected {what}, but found {found}" }
}
