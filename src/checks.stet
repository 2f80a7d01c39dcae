// Reads the teacher's checks. They're spelled with the language's tokens, but nothing in them runs.
import ./lexer { Kind, Mark, SyntaxError, Token }
import ./meter { Allowance }
import ./value { Value }

const max_checks = 100
const default_allowance = Allowance { steps: 100_000, cells: 10_000 }

// What a check runs: the top level of a pupil's file, or one of their functions.
pub type Subject = program | call(name: Text, arguments: List<Value>)

pub type Expected = answer(Value) | prints(Text)

pub data Check { subject: Subject, expected: Expected, allowance: Allowance }

// Fails with a SyntaxError at the first line that's wrong.
pub fn parse(source: Str) -> List<Check> {
  var checks = List<Check>(), allowance = default_allowance
  for at, text in source.lines() {
    var line = Line.new(text, at + 1)
    if line.next() == :end_of_file { continue }

    if line.eat_keyword("allow") {
      allowance = line.allowance()
    } else {
      checks.push(Check { subject: line.subject(), expected: line.expected(), allowance })
    }

    if line.next() != :end_of_file { fail line.unexpected("the end of the line") }
    if checks.size > max_checks { fail line.error("there are more than {max_checks} checks") }
  }

  checks
}

// Each line is split into tokens by itself, so that an open bracket can't join it to the next.
type Line { number: Int, tokens: List<Token>, at: Int = 0 }

fn Line.new(text: Str, number: Int) -> Line {
  tokens = lexer.tokenize(text) catch error { fail SyntaxError { ..error, line: number } }
  Line { number, tokens }
}

fn Line.allowance(edit self) -> Allowance {
  steps = @amount("steps")
  if not @eat(:mark(:comma)) { fail @unexpected("','") }
  Allowance { steps, cells: @amount("cells") }
}

fn Line.amount(edit self, unit: Str) -> Int {
  amount = @require_number()
  if not @eat(:name(unit)) { fail @unexpected("'{unit}'") }
  amount
}

fn Line.subject(edit self) -> Subject {
  if @eat_keyword("program") { return :program }

  :name(name) = copy @next() else fail @unexpected("a call, 'program' or 'allow'")
  @at += 1
  if not @eat(:mark(:open_paren)) { fail @unexpected("'('") }
  var arguments = List<Value>()
  while not @eat(:mark(:close_paren)) {
    arguments.push(@value())
    @end_item(:close_paren)
  }

  :call(name, arguments)
}

fn Line.expected(edit self) -> Expected {
  if @eat(:mark(:equal)) { return :answer(@value()) }
  if not @eat(:name("prints")) { fail @unexpected("'==' or 'prints'") }

  :text(text) = copy @next() else fail @unexpected("a text")
  @at += 1
  :prints(text)
}

// This doesn't recurse, so that a list can nest as deeply as a pupil's answer can.
fn Line.value(edit self) -> Value {
  var open = List<List<Value>>()
  loop {
    while @eat(:mark(:open_bracket)) { open.push([]) }
    item = if not open.is_empty() and @eat(:mark(:close_bracket)) {
      Value.of_list(open.remove(open.size - 1))
    } else {
      @simple_value()
    }

    edit items = open.last() else return item
    items.push(item)
    @end_item(:close_bracket)
  }
}

fn Line.simple_value(edit self) -> Value {
  if @eat(:mark(:minus)) { return :number(-@require_number()) }

  constant = @next().constant() else fail @unexpected("a value")
  @at += 1
  constant
}

fn Line.require_number(edit self) -> Int {
  :number(number) = copy @next() else fail @unexpected("a number")
  @at += 1
  number
}

fn Line.end_item(edit self, close: Mark) {
  if @next() != :mark(close) and not @eat(:mark(:comma)) {
    fail @unexpected("',' or '{close.text}'")
  }
}

fn Line.next(self) -> read Kind { @tokens[@at].kind }

fn Line.eat(edit self, kind: Kind) -> Bool {
  if @next() != kind { return false }
  @at += 1
  true
}

// The language doesn't reserve these words, so before a bracket they name a pupil's function.
fn Line.eat_keyword(edit self, word: Str) -> Bool {
  @tokens.get(@at + 1)?.kind != :mark(:open_paren) and @eat(:name(word))
}

fn Line.error(self, message: Str) -> SyntaxError { SyntaxError { line: @number, message } }

fn Line.unexpected(self, expected: Str) -> SyntaxError {
  found: Kind = if @next() == :end_of_file { :end_of_line } else { @next() }
  @error("expected {expected}, but found {found.describe()}")
}
