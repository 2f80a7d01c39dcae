// Splits a program's source into tokens.
import scan
import ./value { Value }

// No file may be larger, whether it's a pupil's program, the policy or the checks. Reading one
// isn't paid for in steps or cells, so it mustn't take long.
pub const max_file_bytes = 1_000_000

// Keywords and punctuation. Where one symbol begins another, the longer comes first.
pub table Mark  | text: Str {
  let_word      | "let"
  fn_word       | "fn"
  if_word       | "if"
  else_word     | "else"
  while_word    | "while"
  for_word      | "for"
  in_word       | "in"
  return_word   | "return"
  break_word    | "break"
  continue_word | "continue"
  and_word      | "and"
  or_word       | "or"
  not_word      | "not"
  true_word     | "true"
  false_word    | "false"
  nothing_word  | "nothing"
  equal         | "=="
  unequal       | "!="
  at_most       | "<="
  at_least      | ">="
  less          | "<"
  greater       | ">"
  assign        | "="
  plus          | "+"
  minus         | "-"
  times         | "*"
  divide        | "/"
  remainder     | "%"
  dots          | ".."
  comma         | ","
  semicolon     | ";"
  open_paren    | "("
  close_paren   | ")"
  open_bracket  | "["
  close_bracket | "]"
  open_brace    | "\{"
  close_brace   | "}"
}

pub type Kind = name(Text) | number(Int) | text(Text) | mark(Mark) | end_of_line | end_of_file

pub data Token { kind: Kind, line: Int }

// A reason that a program can't be started.
pub data SyntaxError { line: Int, message: Text }

pub fn Kind.describe(self) -> Text {
  match self {
    :name(name) => "'{name}'"
    :number(number) => "'{number}'"
    :text(_) => "a text"
    :mark(mark) => "'{mark.text}'"
    :end_of_line => "the end of the line"
    :end_of_file => "the end of the file"
  }
}

// Returns the value that a token stands for by itself.
pub fn Kind.constant(self) -> Value? {
  match self {
    :number(number) => :number(number)
    :text(text) => Value.of_text(text)
    :mark(:true_word) => :truth(true)
    :mark(:false_word) => :truth(false)
    :mark(:nothing_word) => :nothing
    else => none
  }
}

const blanks = ascii_set(" \t\r")
const word_bytes = ascii_set_where(c => c is 'a'..='z' | 'A'..='Z' | '0'..='9' | '_')
const text_stops = ascii_set("\"\\\n")

// The last token is always the end of the file. A line doesn't end inside ( ) or [ ].
pub fn tokenize(source: Str) -> List<Token> {
  var input = scan.new(source.trim_prefix("\u{feff}")), tokens = List<Token>()
  var line = 1, open_brackets = 0
  loop {
    input.skip_while(blanks)
    if input.eat("#") { _ = input.eat_until('\n') }
    if input.is_at_end() { break }
    if input.eat("\n") {
      if open_brackets == 0 { tokens.push(Token { kind: :end_of_line, line }) }
      line += 1
      continue
    }

    kind = read_token(edit input, line)
    if kind is :mark(:open_paren | :open_bracket) { open_brackets += 1 }
    if kind is :mark(:close_paren | :close_bracket) { open_brackets -= 1 }
    tokens.push(Token { kind, line })
  }

  tokens.push(Token { kind: :end_of_file, line: tokens.last()?.line else 1 })
  tokens
}

fn read_token(edit input: scan.Scanner, line: Int) -> Kind {
  if input.eat("\"") { return :text(read_text(edit input, line)) }

  word = input.eat_while(word_bytes)
  if not word.is_empty() { return word_kind(word, line) }

  for mark in Mark.all {
    if input.eat(mark.text) { return :mark(mark) }
  }

  stray = input.peek() else panic("the caller saw more input")
  fail SyntaxError { line, message: "'{stray}' has no meaning here" }
}

fn word_kind(word: Str, line: Int) -> Kind {
  if not word[0].is_digit() {
    return if Mark.all.first_where(mark => mark.text == word) is some(keyword) {
      :mark(keyword)
    } else {
      :name(word)
    }
  }

  digits = word.replace("_", "")
  if not digits.bytes.all(byte => byte.is_digit()) {
    fail SyntaxError { line, message: "a name can't begin with a digit" }
  }

  :number(digits.to_int() else fail SyntaxError { line, message: "this number is too large" })
}

// Reads what follows an opening quote.
fn read_text(edit input: scan.Scanner, line: Int) -> Text {
  var text = ""
  loop {
    text.add(input.eat_until_one_of(text_stops))
    if input.eat("\"") { return text }
    if not input.eat("\\") {
      fail SyntaxError { line, message: "this text has no closing quote" }
    }

    if input.eat("n") {
      text.add("\n")
    } else if input.eat("\"") {
      text.add("\"")
    } else if input.eat("\\") {
      text.add("\\")
    } else {
      fail SyntaxError { line, message: `after \ in a text, write n, " or \` }
    }
  }
}
