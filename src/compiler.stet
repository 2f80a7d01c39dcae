// Compiles a program in one pass over its tokens. This work isn't paid for in steps, so it has to
// take time in proportion to the source.
part expressions, statements

import ./code { ArgumentCount, Function, Instruction, Op, Primitive, Service, Variable }
import ./lexer { Kind, Mark, SyntaxError, Token }
import ./lists { Change }
import ./operators { Operator }
import ./value { Value }

// The compiler recurses, so without a limit one pupil's file could overflow its stack.
const max_nesting = 200

type Compiler {
  tokens: List<Token>,
  function_numbers: Map<Text, Int>,
  at: Int = 0,
  nesting: Int = 0,
  functions: List<Function> = [],  // those that are finished, in order
  body: Body = Body {},
}

// The function that's being compiled.
type Body {
  function: Function = Function {},
  slots: List<Text?> = [],  // the name of each slot that's in scope
  slot_of: Map<Text, Int> = Map(),
  scope: Int? = none,
  loops: List<Loop> = [],
  end_of_call: Int? = none,  // the position after the latest call that could be a statement
  is_top_level: Bool = true,
}

// `slots` is how many are in scope at `start`, and `exits` are the jumps out of the loop.
data Loop { start: Int, slots: Int, exits: List<Int> }

pub data Program { functions: List<Function>, function_numbers: Map<Text, Int> }

// Values refer to the program's functions by their positions, counted from `first`. The first is
// the top level, which takes the given parameters.
pub fn compile(source: Str, first: Int = 0, parameters: [Str] = []) -> Program {
  tokens = lexer.tokenize(source)
  var compiler = Compiler { function_numbers: number_functions(tokens, first + 1), tokens }
  for name in parameters { compiler.declare_parameter(name) }
  compiler.statements()
  if compiler.next() != :end_of_file { fail compiler.unexpected("a statement") }
  functions = [compiler.finish_function(Body {})] + compiler.functions
  Program { functions, function_numbers: compiler.function_numbers }
}

// Numbers the functions in advance, so that one can be used above its definition.
fn number_functions(tokens: [Token], first: Int) -> Map<Text, Int> {
  var numbers = Map<Text, Int>()
  for at in 1..tokens.size {
    if tokens[at - 1].kind == :mark(:fn_word) and tokens[at].kind is :name(name) {
      if numbers.has(name) {
        message = "there is already a function called '{name}'"
        fail SyntaxError { line: tokens[at].line, message }
      }

      numbers[name] = first + numbers.size
    }
  }

  numbers
}

// Ends the function that's being compiled, and goes back to `outer`.
fn Compiler.finish_function(edit self, take outer: Body) -> Function {
  @emit(:constant(:nothing))
  @emit(:give_back)
  replace(edit @body, outer).function
}

fn Compiler.next(self) -> read Kind { @tokens[@at].kind }

fn Compiler.next_is(self, mark: Mark) -> Bool { @next() == :mark(mark) }

fn Compiler.eat(edit self, mark: Mark) -> Bool {
  if not @next_is(mark) { return false }
  @at += 1
  true
}

fn Compiler.require_mark(edit self, mark: Mark) {
  if not @eat(mark) { fail @unexpected("'{mark.text}'") }
}

fn Compiler.require_name(edit self) -> Text {
  :name(name) = copy @next() else fail @unexpected("a name")
  @at += 1
  name
}

// Compiles items with commas between them up to `close`, and returns how many there were.
fn Compiler.comma_list(edit self, close: Mark, item: fn(edit Compiler) fails SyntaxError) -> Int {
  var count = 0
  while not @eat(close) {
    item(edit self)
    count += 1
    if not @next_is(close) and not @eat(:comma) { fail @unexpected("',' or '{close.text}'") }
  }

  count
}

// The line of the last token that was consumed.
fn Compiler.line(self) -> Int { @tokens[max(@at - 1, 0)].line }

fn Compiler.error(self, message: Str) -> SyntaxError { SyntaxError { line: @line(), message } }

fn Compiler.unexpected(self, expected: Str) -> SyntaxError {
  message = "expected {expected}, but found {@next().describe()}"
  SyntaxError { line: @tokens[@at].line, message }
}

fn Compiler.descend(edit self) {
  if @nesting == max_nesting { fail @error("this is nested more than {max_nesting} deep") }
  @nesting += 1
}

fn Compiler.ascend(edit self) { @nesting -= 1 }

// The position of the next instruction to be emitted.
fn Compiler.here(self) -> Int { @body.function.code.size }

fn Compiler.emit(edit self, take op: Op) {
  @body.function.code.push(Instruction { op, line: @line(), scope: @body.scope })
}

// Emits the last operation of a call that may do more than give a value, and so may be a statement.
fn Compiler.emit_call(edit self, take op: Op) {
  @emit(op)
  @body.end_of_call = @here()
}

// Emits a jump whose target isn't known yet, and returns its position for `land`.
fn Compiler.emit_forward(edit self, take op: Op) -> Int {
  @emit(op)
  @here() - 1
}

// Points the jump at `position` to the next instruction.
fn Compiler.land(edit self, position: Int) {
  here = @here()
  match edit @body.function.code[position].op {
    :short_circuit(_, target) | :jump(target, _) | :jump_unless(target) => target = here
    :next_number(exit) | :next_item(exit) => exit = here
    else => panic("only a jump has a target")
  }
}

// Names the slot that's on top of the stack.
fn Compiler.declare(edit self, name: Str) {
  if @body.slot_of.has(name) { fail @error("there is already a variable called '{name}'") }
  @body.slot_of[name] = @body.slots.size
  variable = Variable { name: Frozen.of("{name}"), slot: @body.slots.size, outer: @body.scope }
  @body.scope = @body.function.variables.size
  @body.function.variables.push(variable)
  @body.slots.push(name)
}

fn Compiler.declare_parameter(edit self, name: Str) {
  @declare(name)
  @body.function.arity += 1
}

fn Compiler.variable_slot(self, name: Str) -> Int {
  @body.slot_of.get(name) else {
    hint = if @body.is_top_level { "" } else { " (a function sees only its own variables)" }
    fail @error("nothing is called '{name}' here{hint}")
  }
}

// Drops all but the first `count` slots.
fn Compiler.close_scope(edit self, count: Int) {
  if @body.slots.size > count { @emit(:drop(@body.slots.size - count)) }
  @forget_slots(count)
}

fn Compiler.forget_slots(edit self, count: Int) {
  for slot in @body.slots.split_off(count) {
    name = slot else continue
    _ = @body.slot_of.swap_remove(name)
    newest = @body.scope else panic("every named slot is in scope")
    @body.scope = @body.function.variables[newest].outer
  }
}
