// Runs one computation's operations.
//
// An operation is priced once, paid for in as many installments as it takes, and only then carried
// out, all at once. One that stalls has changed nothing but what it owes. That is why pauses never
// alter a program's output or its count of steps.
part slicing

import ./code { Function, Instruction, Op, Service }
import ./listing { Binding }
import ./lists { Change }
import ./meter { Meter }
import ./operators
import ./stack { Slot, Stack, Stalled }
import ./value { Mistake, Value, mistake, steps_for_cells }

// A call in progress. Its arguments and variables begin at `base`, just above the function itself.
data Frame { function: Int, next: Int = 0, base: Int }

pub type Computation {
  pub readonly stack: Stack,
  frame: Frame,
  callers: List<Frame> = [],       // each is paid for by the slot of the function that it called
  pub readonly owed: Int? = none,  // none until the next operation has been priced
}

// Why `advance` returned. The machine prices a service, has it paid for and completes it.
pub type Stop = finished | needs(Service, arguments: Int)

// The caller has to check the number of arguments, and charge for the stack.
pub fn Computation.new(function: Int, arguments: [Value]) -> Computation {
  stack = Stack.of([Value.function(function)] + arguments)
  Computation { stack, frame: Frame { function, base: 1 } }
}

// Returns the number of the function, if the value is one that takes `count` arguments.
pub fn callable(value: Value, count: Int, functions: [Function]) -> Int {
  :function(function) = value else fail value.mismatch("a function")
  arity = functions[function].arity
  if count != arity {
    fail mistake("the function takes {arity.with_noun("argument", "arguments")}, but got {count}")
  }

  function
}

fn Computation.instruction(self, functions: [Function]) -> read Instruction {
  from functions

  functions[@frame.function].code[@frame.next]
}

// The line of the next operation that takes a step.
pub fn Computation.line(self, functions: [Function]) -> Int {
  code = functions[@frame.function].code[@frame.next..]
  next = code.first_where(instruction => @steps_for(instruction.op) != 0)
  next?.line else panic("a function ends by returning")
}

fn Computation.holds_function(self, slot: Int) -> Bool {
  @stack.slots[@frame.base + slot].value is :function(_)
}

// Returns a name and a value for each variable in scope in the innermost call, oldest first.
pub fn Computation.variables(self, functions: [Function]) -> Value {
  var bindings = List<Binding>(), scope = @instruction(functions).scope
  while scope is some(at) {
    variable = functions[@frame.function].variables[at]
    value = @stack.slots[@frame.base + variable.slot].value
    bindings.push(Binding { name: :text(variable.name), value })
    scope = variable.outer
  }

  bindings.reverse()
  listing.pairs(bindings, @stack.cells)
}

// There are never more variables than this.
pub fn Computation.slots_in_call(self) -> Int { @stack.slots.size - @frame.base }

// Runs until there's a reason to stop. Fails with Stalled or a Mistake, at the operation concerned.
// A finished computation has just its answer on the stack.
pub fn Computation.advance(edit self, functions: [Function], edit meter: Meter) -> Stop {
  claim meter.follows(old meter)
  claim meter.cells - old meter.cells == @stack.cells - old @stack.cells

  // It never stalls while every allowance would let it go on.
  claim if fails Stalled(stalled) { meter.is_short(stalled.wanted) }

  loop {
    if @try_operation(functions, edit meter) is some(stop) { return stop }
  }
}

// Pays for the next operation and carries it out, unless it's a service.
inline fn Computation.try_operation(edit self, functions: [Function], edit meter: Meter) -> Stop? {
  op = @instruction(functions).op
  if op is :service(service, count) { return :needs(service, count) }
  if not @is_priced() { @set_price(@steps_for(op)) }

  @pay(edit meter)
  next = @execute(op, functions, edit meter) else return :finished
  @go_to(next)
  none
}

// Programs run about 6% slower unless this, `call` and `load` are inline.
inline fn Computation.steps_for(self, op: Op) -> Int {
  match op {
    :load_callee(slot) | :call_instead(slot, _) => if @holds_function(slot) { 1 } else { 0 }
    :binary(operator) => 1 + operator.extra_steps(@stack.peek(1), @stack.peek(0))
    :index => 1 + lists.scanning_steps(@stack.peek(1))
    :length => 1 + lists.scanning_steps(@stack.peek(0))
    :to_text => 1 + steps_for_cells(@stack.peek(0).cells())
    else => 1
  }
}

pub fn Computation.is_priced(self) -> Bool { @owed is not none }

pub fn Computation.set_price(edit self, steps: Int) { @owed = steps }

// Pays what the allowances permit toward the next operation, and stalls if that isn't all of it.
pub fn Computation.pay(edit self, edit meter: Meter) {
  // Installments add up to exactly the price, and change nothing else in the computation.
  claim old @owed is some(before)
    and @owed is some(after)
    and after >= 0
    and before - after == meter.clock - old meter.clock
  claim succeeds == (@owed == 0)
  claim identical(self, Computation { ..old self, owed: @owed })

  owed = @owed else panic("an operation is priced before it's paid for")
  rest = owed - meter.pay(owed)
  @owed = rest
  if rest > 0 { fail Stalled { wanted: 0 } }
}

// Replaces a service's arguments with its result, and moves on.
pub fn Computation.complete(
  edit self,
  edit meter: Meter,
  count: Int,
  take result: Slot,
  elsewhere: Int,
) {
  @stack.replace(edit meter, count, result, elsewhere)
  @go_to(@frame.next + 1)
}

pub spec fn Computation.differs_only_in_debt(self, other: Computation) -> Bool {
  identical(self, Computation { ..other, owed: @owed })
}

// Whether the two differ in nothing but their spare memory.
pub spec fn Computation.stands_as(self, other: Computation) -> Bool {
  identical(@stack.slots, other.stack.slots)
    and identical(self, Computation { ..other, stack: @stack })
}

// Gives back memory that isn't charged for. Call this before another computation runs.
pub fn Computation.trim(edit self) {
  claim @stands_as(old self)

  if @stack.trim() { @callers.shrink_to_fit() }
}

fn Computation.go_to(edit self, next: Int) {
  @frame.next = next
  @owed = none
}

// Returns the position of the operation to do next, or none if the computation has finished. Where
// an operation makes two changes, only the first may need room.
fn Computation.execute(edit self, op: Op, functions: [Function], edit meter: Meter) -> Int? {
  claim meter.clock == old meter.clock and @owed == old @owed
  claim if fails { identical(self, old self) and identical(meter, old meter) }

  match op {
    :constant(value) => @stack.replace(edit meter, 0, Slot.borrowed(value))
    :load(slot) => @load(edit meter, slot)
    :load_callee(slot) => if @holds_function(slot) { @load(edit meter, slot) }
    :keep => @put(edit meter, 1, @stack.peek(0))
    :store(slot) => @assign(edit meter, 1, @frame.base + slot, copy @stack.peek(0))
    :drop(count) => @stack.drop(edit meter, count)
    :binary(operator) => @put(edit meter, 2, operator.apply(@stack.peek(1), @stack.peek(0)))
    :negate => @put(edit meter, 1, operators.negate(@stack.peek(0)))
    :invert => @put(edit meter, 1, :truth(not @stack.peek(0).as_truth()))
    :short_circuit(decisive, target) => {
      if @stack.peek(0).as_truth() == decisive { return target }
      @stack.drop(edit meter, 1)
    }
    :check_truth => _ = @stack.peek(0).as_truth()
    :jump(target, dropped) => {
      @stack.drop(edit meter, dropped)
      return target
    }
    :jump_unless(target) => {
      holds = @stack.peek(0).as_truth()
      @stack.drop(edit meter, 1)
      if not holds { return target }
    }
    :next_number(exit) => {
      position = @stack.peek(1).as_number()
      if position >= @stack.peek(0).as_number() { return exit }
      @put(edit meter, 0, :number(position))
      @assign(edit meter, 0, @stack.slots.size - 3, :number(position + 1))
    }
    :next_item(exit) => {
      container = @stack.peek(1)
      (item, after) = lists.next_item(container, @stack.peek(0).as_number()) else return exit
      slot = if container is :list(_) { Slot.borrowed(item) } else { Slot.owned(item) }
      @stack.replace(edit meter, 0, slot)
      @assign(edit meter, 0, @stack.slots.size - 2, :number(after))
    }
    :make_list(count) => @put(edit meter, count, Value.of_list(@stack.top_values(count)))
    :index => @index(edit meter)
    :change(change, slot, indexes) => @change(edit meter, change, @frame.base + slot, indexes)
    :length => @put(edit meter, 1, :number(lists.length(@stack.peek(0))))
    :to_text => @put(edit meter, 1, Value.of_text(@stack.peek(0).display()))
    :service(_, _) => panic("the machine carries out services")
    :refuse(message) => fail mistake(message.value)
    :call(count) => return @call(count, functions, ends_at: @frame.next)
    :call_instead(slot, count) => if @holds_function(slot) {
      // The builtin's operation comes next, and mustn't run when this call returns.
      return @call(count, functions, ends_at: @frame.next + 1)
    }
    :give_back => {
      @put(edit meter, @stack.slots.size - @frame.base + 1, @stack.peek(0))
      @frame = try @callers.pop()
    }
  }

  @frame.next + 1
}

// Enters the function that's below `count` arguments, and returns the position of its first
// operation. The caller will go on after the operation at `ends_at`.
inline fn Computation.call(edit self, count: Int, functions: [Function], ends_at: Int) -> Int {
  function = callable(@stack.peek(count), count, functions)
  @callers.push(Frame { ..@frame, next: ends_at })
  @frame = Frame { function, base: @stack.slots.size - count }
  0
}

inline fn Computation.load(edit self, edit meter: Meter, slot: Int) {
  @stack.replace(edit meter, 0, Slot.borrowed(@stack.slots[@frame.base + slot].value))
}

// Replaces the top `count` slots with a value that's charged in full.
fn Computation.put(edit self, edit meter: Meter, count: Int, take value: Value) {
  @stack.replace(edit meter, count, Slot.owned(value))
}

// Drops the top `count` slots, and puts a value in the slot at `index`.
fn Computation.assign(edit self, edit meter: Meter, count: Int, index: Int, value: Value) {
  @stack.update(edit meter, count, index, value.cells(), held => held = value)
}

// An item of a borrowed list is paid for by whatever holds the list.
fn Computation.index(edit self, edit meter: Meter) {
  container = @stack.slots[@stack.slots.size - 2]
  item = lists.item(container.value, @stack.peek(0))
  is_held = container.value is :list(_) and container.is_borrowed()
  @stack.replace(edit meter, 2, if is_held { Slot.borrowed(item) } else { Slot.owned(item) })
}

fn Computation.change(edit self, edit meter: Meter, change: Change, index: Int, indexes: Int) {
  operands = @stack.top_values(indexes + 1)
  plan = change.plan(@stack.slots[index].value, operands[..indexes], operands[indexes])
  cells = @stack.slots[index].value.cells() + plan.growth
  @stack.update(edit meter, operands.size, index, cells, whole => plan.apply(edit whole))
}
