// Compiles expressions, from the loosest binding to the tightest. Each leaves one slot on the
// stack.
part of compiler

type Precedence = comparison | sum | product

table operator_for(precedence: Precedence, mark: Mark) -> Operator? {
  :comparison | :equal     => :equal
  :comparison | :unequal   => :unequal
  :comparison | :less      => :less
  :comparison | :at_most   => :at_most
  :comparison | :greater   => :greater
  :comparison | :at_least  => :at_least
  :sum        | :plus      => :add
  :sum        | :minus     => :subtract
  :product    | :times     => :multiply
  :product    | :divide    => :divide
  :product    | :remainder => :remainder
  _           | _          => none
}

fn Compiler.eat_operator(edit self, precedence: Precedence) -> Operator? {
  :mark(mark) = @next() else return none
  operator = try operator_for(precedence, mark)
  @at += 1
  operator
}

fn Compiler.expression(edit self) {
  @descend()
  @conjunction()
  while @eat(:or_word) {
    jump = @emit_forward(:short_circuit(true, 0))
    @conjunction()
    @emit(:check_truth)
    @land(jump)
  }

  @ascend()
}

fn Compiler.conjunction(edit self) {
  @negation()
  while @eat(:and_word) {
    jump = @emit_forward(:short_circuit(false, 0))
    @negation()
    @emit(:check_truth)
    @land(jump)
  }
}

fn Compiler.negation(edit self) {
  var count = 0
  while @eat(:not_word) { count += 1 }
  @comparison()
  for _ in 0..count { @emit(:invert) }
}

fn Compiler.comparison(edit self) {
  @sum()
  operator = @eat_operator(:comparison) else return
  @sum()
  @emit(:binary(operator))
  if @eat_operator(:comparison) is not none { fail @error("join two comparisons with 'and'") }
}

fn Compiler.sum(edit self) {
  @product()
  while @eat_operator(:sum) is some(operator) {
    @product()
    @emit(:binary(operator))
  }
}

fn Compiler.product(edit self) {
  @signed()
  while @eat_operator(:product) is some(operator) {
    @signed()
    @emit(:binary(operator))
  }
}

fn Compiler.signed(edit self) {
  var count = 0
  while @eat(:minus) { count += 1 }
  @postfix()
  for _ in 0..count { @emit(:negate) }
}

fn Compiler.postfix(edit self) {
  @primary()
  while @eat(:open_paren) { @emit(:call(@expression_list(:close_paren))) }
}

fn Compiler.expression_list(edit self, close: Mark) -> Int {
  @comma_list(close, compiler => compiler.expression())
}

fn Compiler.primary(edit self) {
  if @eat(:open_paren) {
    @expression()
    return @require_mark(:close_paren)
  }

  if @next() is :name(_) { return @named_value() }

  constant: Value = match @next() {
    :number(number) => :number(number)
    :text(text) => Value.of_text(text)
    :mark(:true_word) => :truth(true)
    :mark(:false_word) => :truth(false)
    :mark(:nothing_word) => :nothing
    else => fail @unexpected("a value")
  }

  @at += 1
  @emit(:constant(constant))
}

// A variable hides a function of the same name.
fn Compiler.named_value(edit self) {
  name = @require_name()
  if not @body.slot_of.has(name) and @function_numbers.get(name) is some(number) {
    return @emit(:constant(:function(number)))
  }

  @emit(:load(@variable_slot(name)))
}
