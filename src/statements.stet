// Compiles statements. Between statements, a call's part of the stack holds just its variables.
part of compiler

// Compiles up to the closing brace or the end of the file, and leaves that token.
fn Compiler.statements(edit self) {
  loop {
    while @next() is :end_of_line | :mark(:semicolon) { @at += 1 }
    if @next() is :end_of_file | :mark(:close_brace) { return }
    @statement()
    if not ends_statement(@next()) { fail @unexpected("the end of the line") }
  }
}

fn ends_statement(kind: Kind) -> Bool {
  kind is :end_of_line | :end_of_file | :mark(:semicolon | :close_brace)
}

fn Compiler.block(edit self) {
  @descend()
  @require_mark(:open_brace)
  outside = @body.slots.size
  @statements()
  @require_mark(:close_brace)
  @close_scope(outside)
  @ascend()
}

fn Compiler.statement(edit self) {
  if @eat(:let_word) { return @let_statement() }
  if @eat(:if_word) { return @if_statement() }
  if @eat(:while_word) { return @while_statement() }
  if @eat(:for_word) { return @for_statement() }
  if @eat(:break_word) { return @break_statement() }
  if @eat(:continue_word) { return @continue_statement() }
  if @eat(:return_word) { return @return_statement() }
  if @eat(:fn_word) { return @function_definition() }
  if @next() is not :name(_) { fail @unexpected("a statement") }
  if @next_builtin() == :primitive(:push) { return @list_statement(:push) }
  if @next_builtin() == :primitive(:pop) { return @list_statement(:pop) }
  if @is_assignment() { @assignment() } else { @call_statement() }
}

fn Compiler.is_assignment(self) -> Bool {
  last =
    @tokens[@at..].first_where(token => ends_statement(token.kind) or token.kind == :mark(:assign))
  last?.kind == :mark(:assign)
}

fn Compiler.call_statement(edit self) {
  @expression()
  if @body.end_of_call != @here() { fail @error("nothing is done with this value") }
  @emit(:drop(1))
}

fn Compiler.function_definition(edit self) {
  if @nesting > 0 { fail @error("a function can't be defined inside braces") }
  _ = @require_name()
  top_level = replace(edit @body, Body { is_top_level: false })
  @require_mark(:open_paren)
  _ = @comma_list(:close_paren, compiler => compiler.declare_parameter(compiler.require_name()))
  @block()
  function = @finish_function(top_level)
  @functions.push(function)
}

fn Compiler.let_statement(edit self) {
  name = @require_name()
  @require_mark(:assign)
  @expression()
  @emit(:keep)
  @declare(name)
}

fn Compiler.assignment(edit self) {
  (slot, indexes) = @place()
  @require_mark(:assign)
  @expression()
  @emit(if indexes == 0 { :store(slot) } else { :change(:set, slot, indexes) })
}

fn Compiler.list_statement(edit self, change: Change) {
  @at += 2
  (slot, indexes) = @place()
  if change == :push {
    @require_mark(:comma)
    @expression()
  } else {
    @emit(:constant(:nothing))
  }

  @require_mark(:close_paren)
  @emit(:change(change, slot, indexes))
}

// Compiles the indexes of a place such as `grid[y][x]`, and returns its slot and their number.
// They count as nesting, because the change recurses through them.
fn Compiler.place(edit self) -> (Int, Int) {
  slot = @variable_slot(@require_name())
  var indexes = 0
  while @eat_subscript() {
    @descend()
    indexes += 1
  }

  @nesting -= indexes
  (slot, indexes)
}

fn Compiler.return_statement(edit self) {
  if ends_statement(@next()) { @emit(:constant(:nothing)) } else { @expression() }
  @emit(:give_back)
}

fn Compiler.if_statement(edit self) {
  var exits = List<Int>()
  loop {
    @expression()
    skip = @emit_forward(:jump_unless(0))
    @block()
    if not @eat_else() {
      @land(skip)
      break
    }

    exits.push(@emit_forward(:jump(0, 0)))
    @land(skip)
    if not @eat(:if_word) {
      @block()
      break
    }
  }

  for exit in exits { @land(exit) }
}

// An `else` may begin a later line.
fn Compiler.eat_else(edit self) -> Bool {
  before = @at
  while @next() == :end_of_line { @at += 1 }
  if @eat(:else_word) { return true }
  @at = before
  false
}

fn Compiler.while_statement(edit self) {
  start = @here()
  @expression()
  exit = @emit_forward(:jump_unless(0))
  @loop_body(Loop { start, slots: @body.slots.size, exits: [exit] })
}

// The loop keeps its position and what it goes through in two slots that have no names.
fn Compiler.for_statement(edit self) {
  name = @require_name()
  @require_mark(:in_word)
  outside = @body.slots.size
  @expression()
  is_range = @eat(:dots)
  if is_range {
    @expression()
  } else {
    @emit(:keep)  // The body may change the variable that the items came from.
    @emit(:constant(:number(0)))
  }

  @body.slots.extend([none, none])
  start = @emit_forward(if is_range { :next_number(0) } else { :next_item(0) })
  enclosing = Loop { start, slots: @body.slots.size, exits: [start] }
  @declare(name)
  @loop_body(enclosing)
  @close_scope(outside)
}

fn Compiler.loop_body(edit self, take enclosing: Loop) {
  @body.loops.push(enclosing)
  @block()
  @continue_statement()
  finished = @body.loops.remove(@body.loops.size - 1)
  @forget_slots(finished.slots)
  for exit in finished.exits { @land(exit) }
}

fn Compiler.break_statement(edit self) {
  enclosing = @body.loops.last() else fail @error("'break' belongs inside a loop")
  dropped = @body.slots.size - enclosing.slots
  exit = @emit_forward(:jump(0, dropped))
  @body.loops[@body.loops.size - 1].exits.push(exit)
}

fn Compiler.continue_statement(edit self) {
  enclosing = @body.loops.last() else fail @error("'continue' belongs inside a loop")
  @emit(:jump(enclosing.start, @body.slots.size - enclosing.slots))
}
