// Compiles expressions, from the loosest binding to the tightest. Each leaves one slot on the
// stack.
part of compiler

type Precedence = comparison | sum | product

table operator_for(precedence: Precedence, mark: Mark) -> Operator? {
  :comparison | :equal     => :equal
  :comparison | :unequal   => :unequal
  :comparison | :less      => :less
  :comparison | :at_most   => :at_most
  :comparison | :greater   => :greater
  :comparison | :at_least  => :at_least
  :sum        | :plus      => :add
  :sum        | :minus     => :subtract
  :product    | :times     => :multiply
  :product    | :divide    => :divide
  :product    | :remainder => :remainder
  _           | _          => none
}

fn Compiler.eat_operator(edit self, precedence: Precedence) -> Operator? {
  :mark(mark) = @next() else return none
  operator = try operator_for(precedence, mark)
  @at += 1
  operator
}

fn Compiler.expression(edit self) {
  @conjunction()
  while @eat(:or_word) {
    jump = @emit_forward(:short_circuit(true, 0))
    @conjunction()
    @emit(:check_truth)
    @land(jump)
  }
}

// An expression inside brackets. This is the only way that expressions recurse.
fn Compiler.nested_expression(edit self) {
  @descend()
  @expression()
  @ascend()
}

fn Compiler.conjunction(edit self) {
  @negation()
  while @eat(:and_word) {
    jump = @emit_forward(:short_circuit(false, 0))
    @negation()
    @emit(:check_truth)
    @land(jump)
  }
}

fn Compiler.negation(edit self) {
  var count = 0
  while @eat(:not_word) { count += 1 }
  @comparison()
  for _ in 0..count { @emit(:invert) }
}

fn Compiler.comparison(edit self) {
  @sum()
  operator = @eat_operator(:comparison) else return
  @sum()
  @emit(:binary(operator))
  if @eat_operator(:comparison) is not none { fail @error("join two comparisons with 'and'") }
}

fn Compiler.sum(edit self) {
  @product()
  while @eat_operator(:sum) is some(operator) {
    @product()
    @emit(:binary(operator))
  }
}

fn Compiler.product(edit self) {
  @signed()
  while @eat_operator(:product) is some(operator) {
    @signed()
    @emit(:binary(operator))
  }
}

fn Compiler.signed(edit self) {
  var count = 0
  while @eat(:minus) { count += 1 }
  @postfix()
  for _ in 0..count { @emit(:negate) }
}

fn Compiler.postfix(edit self) {
  @primary()
  loop {
    if @eat(:open_paren) {
      @emit_call(:call(@expression_list(:close_paren)))
    } else if @eat_subscript() {
      @emit(:index)
    } else {
      return
    }
  }
}

fn Compiler.eat_subscript(edit self) -> Bool {
  if not @eat(:open_bracket) { return false }
  @nested_expression()
  @require_mark(:close_bracket)
  true
}

fn Compiler.expression_list(edit self, close: Mark) -> Int {
  @comma_list(close, compiler => compiler.nested_expression())
}

fn Compiler.primary(edit self) {
  if @eat(:open_paren) {
    @nested_expression()
    return @require_mark(:close_paren)
  }

  if @eat(:open_bracket) { return @emit(:make_list(@expression_list(:close_bracket))) }
  if @next_builtin() is some(builtin) { return @builtin_call(builtin) }
  if @next() is :name(_) { return @named_value() }

  constant = @next().constant() else fail @unexpected("a value")
  @at += 1
  @emit(:constant(constant))
}

// A variable hides a function of the same name.
fn Compiler.named_value(edit self) {
  name = @require_name()
  if not @body.slot_of.has(name) and @function_numbers.get(name) is some(number) {
    return @emit(:constant(:function(number)))
  }

  @emit(:load(@variable_slot(name)))
}

type Builtin = primitive(Primitive) | service(Service)

fn Builtin.name(self) -> Str {
  match self {
    :primitive(primitive) => primitive.name
    :service(service) => service.name
  }
}

fn Builtin.arguments(self) -> ArgumentCount {
  match self {
    :primitive(primitive) => primitive.arguments
    :service(service) => service.arguments
  }
}

// Returns the builtin that's called next. A program's own function hides a builtin. A variable
// only does while it holds a function, since names such as `text` are too good to reserve.
fn Compiler.next_builtin(self) -> Builtin? {
  :name(name) = @next() else return none
  if @tokens[@at + 1].kind != :mark(:open_paren) or @function_numbers.has(name) { return none }
  if Primitive.from_name(name) is some(primitive) { return :primitive(primitive) }
  :service(try Service.from_name(name))
}

fn Compiler.builtin_call(edit self, builtin: Builtin) {
  @at += 2  // The name and the bracket have been seen.
  if builtin is not :primitive(:push | :pop) and @body.slot_of.get(builtin.name()) is some(slot) {
    return @call_either(slot, builtin)
  }

  count = @expression_list(:close_paren)
  op = @builtin_op(builtin, count)
  if builtin is :service(_) { @emit_call(op) } else { @emit(op) }
}

// The variable at `slot` has the builtin's name, and which of them is called is only known as the
// program runs. That variable can't change while the arguments are worked out.
fn Compiler.call_either(edit self, slot: Int, builtin: Builtin) {
  @emit(:load_callee(slot))
  count = @expression_list(:close_paren)
  @emit(:call_instead(slot, count))

  // The variable's function may take a number of arguments that the builtin doesn't.
  @emit_call(@builtin_op(builtin, count) catch error { :refuse(Frozen.of(error.message)) })
}

fn Compiler.builtin_op(self, builtin: Builtin, count: Int) -> Op {
  @check_count(builtin, count)
  match builtin {
    :service(service) => :service(service, count)
    :primitive(:len) => :length
    :primitive(:text) => :to_text
    // A borrowed slot relies on this: no variable can change in the middle of an expression.
    :primitive(:push | :pop) =>
      fail @error("'{builtin.name()}' gives no value, so it needs a line of its own")
  }
}

fn Compiler.check_count(self, builtin: Builtin, count: Int) {
  (bound, expected) = match builtin.arguments() {
    :exactly(exact) if count != exact => ("", exact)
    :at_least(least) if count < least => ("at least ", least)
    else => return
  }

  arguments = expected.with_noun("argument", "arguments")
  fail @error("'{builtin.name()}' takes {bound}{arguments}, but got {count}")
}
