// The builtins that reach beyond the caller's own stack.
//
// None of them may tell a task anything that depends on its ancestors or their other children, such
// as the steps that it has left. It could then print something else when it's run in slices.
// `random` does depend on what other tasks drew, but only those of the same program, whose order is
// the same however that program is sliced.
part of machine

const starting_steps = 8
const steps_per_variable = 4

// Pays for the running task's next operation, which takes `count` arguments, and carries it out.
fn Machine.serve(edit self, service: Service, count: Int) {
  spec caller = (old self).running_id()
  spec was = (old self).running()
  spec before = was.computation()
  spec given = before.stack.top_values(count)

  claim @carries_on_from(old self) and not @chain.is_empty()
  claim @keeps_verdicts_of(old self)

  // It's priced once, and its installments add up to that price.
  claim @meter.clock - old @meter.clock + (@tasks.at(caller).computation().owed else 0)
    == (before.owed else (1 + (old self).extra_steps(service, given)))
  claim if succeeds { @tasks.at(caller).computation().owed is none | some(0) }

  // One that stalls has changed nothing but what it owes, and stalls only if an allowance ran out.
  claim if fails Stalled(stalled) {
    @meter.is_short(stalled.wanted)
      and @meter.cells == old @meter.cells
      and @chain == old @chain
      and identical(@seats, old @seats)
      and identical(@running(), Task { ..was, life: @running().life })
      and @running().computation().differs_only_in_debt(before)
      and every id: TaskId {
        id == caller or identical(@tasks.get(id), (old @tasks).get(id))
      }
  }

  // Only a `print` that goes through adds output: one line, in the caller's own seat.
  claim @outputs()
    == if succeeds and service == :print {
      (old self).outputs().with_item_at(was.seat, (old @seats)[was.seat].output + line_of(given))
    } else {
      (old self).outputs()
    }

  // Only a `random` that goes through draws: once, from the caller's own seat.
  claim every at, seat in @seats {
    if succeeds and service == :random and at == was.seat {
      seat.dice.follows((old @seats)[at].dice)
    } else {
      seat.dice == (old @seats)[at].dice
    }
  }

  // The caller gets that draw, which is from 0 to n - 1.
  claim if succeeds and service == :random {
    given[0] is :number(n)
      and @tasks.at(caller).computation().stack.peek(0) is :number(rolled)
      and rolled == @seats[was.seat].dice.current % n
      and 0 <= rolled < n
  }

  // A child that `run` wakes gets just the steps and cells that its owner named.
  claim if succeeds and @chain.size > (old @chain).size {
    service == :run
      and given[0] is :task(child)
      and given[1] is :number(steps)
      and given[2] is :number(cells)
      and @is_granted((old @chain).size, child, Allowance { steps, cells })
  }

  // The answer to a question takes the place of its arguments, and is charged for in full.
  claim if succeeds and service is not :print | :start | :run | :discard {
    after = @tasks.at(caller).computation().stack
    after.slots.last() is some(answer)
      and after.slots == before.stack.slots[..before.stack.slots.size - count] + [answer]
      and answer.cells == answer.value.cells()
      and @meter.cells - old @meter.cells == after.cells - before.stack.cells
  }

  if not @running().computation().is_priced() {
    extra = @extra_steps(service, @running().computation().stack.top_values(count))
    @running().computation().set_price(1 + extra)
  }

  @tasks.at(@running_id()).computation().pay(edit @meter)
  arguments = @running().computation().stack.top_values(count)
  match service {
    :print => @print(arguments)
    :start => @start(arguments)
    :run => @begin_run(arguments)
    :discard => @discard(@child(arguments[0]))
    :random => @roll(arguments)
    else => @tell(count, @finding(service, arguments))
  }
}

// Answers a service that only asks a question.
fn Machine.finding(self, service: Service, arguments: [Value]) -> Value {
  match service {
    :my_steps => :number(@running().account.steps + @meter.usage().steps)
    :status => @asked_about(arguments).status()
    :answer => @asked_about(arguments).answer()
    :problem => @asked_about(arguments).problem()
    :steps => :number(@asked_about(arguments).account.steps)
    :memory => :number(@asked_about(arguments).account.cells)
    :line => @inspected(@asked_about(arguments)).line(@functions)
    :variables => @inspected(@asked_about(arguments)).variables(@functions)
    :name => Value.of_text(@pupil_seat(arguments).name)
    :output => Value.of_text(@pupil_seat(arguments).output)
    :print | :start | :run | :discard | :random => panic("`serve` carries these out")
  }
}

// Returns the steps that a service takes beyond its first.
fn Machine.extra_steps(self, service: Service, arguments: [Value]) -> Int {
  match service {
    :print => steps_for_cells(arguments.sum(argument => argument.cells()))
    :start => starting_steps
    :run => @steps_for_child(arguments[0], task => task.waking_steps())
    :variables => @steps_for_child(arguments[0], task => @inspected(task).listing_steps())
    // Asking any other task is a mistake, whose price mustn't tell what its program has printed.
    :output => steps_for_cells(cells_for_bytes(@pupil_seat(arguments).output.size)) catch _ { 0 }
    :discard | :my_steps | :name | :status | :answer | :problem | :steps | :memory | :line => 0
    :random => 0
  }
}

// If the value isn't a child, the service will fail before it does any work.
fn Machine.steps_for_child(self, value: Value, steps: fn(Task) -> Int) -> Int {
  if @find_child(value) is some(id) { steps(@tasks.at(id)) } else { 0 }
}

// Whoever wakes a deep chain pays a step for each task in it, or nesting would buy time that isn't
// counted.
fn Task.waking_steps(self) -> Int { @interrupted?.depth else 0 }

fn Task.listing_steps(self) -> Int {
  if @life is :unfinished(computation) {
    computation.slots_in_call() * steps_per_variable
  } else {
    0
  }
}

// Completes the running task's operation, replacing its arguments with the result.
fn Machine.reply(edit self, count: Int, take result: Slot, elsewhere: Int = 0) {
  @tasks.at(@running_id()).computation().complete(edit @meter, count, result, elsewhere)
}

// The same, for an operation that takes no more storage than before.
fn Machine.reply_in_place(edit self, count: Int, take result: Slot, freed: Int = 0) {
  @reply(count, result, -freed) catch _ { panic("a one-cell result fits in place of an argument") }
}

fn Machine.find_child(self, value: Value) -> TaskId? {
  if value is :task(id) and @running().children.has(id) { id } else { none }
}

fn Machine.child(self, value: Value) -> TaskId {
  if value is not :task(_) { fail value.mismatch("a task") }
  @find_child(value) else fail mistake("that task was discarded, or belongs to another program")
}

// The child that an inspecting service was asked about.
fn Machine.asked_about(self, arguments: [Value]) -> read Task {
  from self

  @tasks.at(@child(arguments[0]))
}

fn Machine.tell(edit self, count: Int, take finding: Value) { @reply(count, Slot.owned(finding)) }

// The line is measured before it's built. It could be far larger than the caller's storage, since
// one value can be passed many times over.
fn Machine.print(edit self, arguments: [Value]) {
  separators = max(arguments.size, 1)
  bytes = arguments.sum(argument => argument.display().size) + separators
  @reply(arguments.size, Slot.owned(:nothing), cells_for_bytes(bytes))

  seat = @running().seat
  @seats[seat].output.add(line_of(arguments))
}

fn line_of(arguments: [Value]) -> Text {
  var line = ""
  for at, argument in arguments {
    if at > 0 { line.add(" ") }
    line.add(argument.display())
  }

  line + "\n"
}

// Nothing may stall after the draw, or the call would draw again when it's resumed.
fn Machine.roll(edit self, arguments: [Value]) {
  seat = @running().seat
  number = @seats[seat].dice.roll(arguments[0].as_number())
  @reply_in_place(arguments.size, Slot.owned(:number(number)))
}

fn Machine.pupil_seat(self, arguments: [Value]) -> read Seat {
  from self

  id = @child(arguments[0])
  seat = @seats[@tasks.at(id).seat]
  if seat.task != id {
    fail mistake("only a pupil's task has a name and an output of its own")
  }

  seat
}

fn Machine.start(edit self, arguments: [Value]) {
  function = callable(arguments[0], arguments.size - 1, @functions)
  task = Task.new(:unfinished(Computation.new(function, arguments[1..])), @running().seat)
  cells = task.account.cells
  id = @tasks.add(task)
  @reply(arguments.size, Slot.owned(:task(id)), cells) catch stalled {
    _ = @tasks.remove(id)
    fail stalled
  }

  edit owner = @running()
  owner.children.add(id)
  owner.most_children = max(owner.most_children, owner.children.size)
}

// The arguments stay on the caller's stack until the child gives control back.
fn Machine.begin_run(edit self, arguments: [Value]) {
  child = @child(arguments[0])
  steps = arguments[1].as_number()
  cells = arguments[2].as_number()
  if steps < 0 or cells < 0 { fail mistake("an allowance can't be negative") }

  @running().computation().trim()
  if not @wake(child, Allowance { steps, cells }) { @complete_run(child) }
}

fn Machine.complete_run(edit self, child: TaskId) {
  // It has no stack, and will judge the child instead.
  if @running().life is :marking(_) { return }
  @reply_in_place(Service.run.arguments.least(), Slot.borrowed(@tasks.at(child).status()))
}

fn Machine.discard(edit self, child: TaskId) {
  edit owner = @running()
  _ = owner.children.swap_remove(child)
  if owner.children.size < owner.most_children / 4 {
    // The set's spare capacity isn't charged to anyone, so it mustn't be kept.
    owner.children = Set.of(owner.children.keys())
    owner.most_children = owner.children.size
  }

  freed = @remove_tree(child)
  @reply_in_place(1, Slot.owned(:nothing), freed)
}

fn Task.status(self) -> Value {
  Value.of_text(match @life {
    :unfinished(_) | :marking(_) => "needs {@lacks.name}"
    :done(_) => "done"
    :failed(_) => "failed"
  })
}

fn Task.answer(self) -> Value {
  :done(answer) = @life else fail mistake("the task has no answer, as it isn't done")
  answer
}

fn Task.problem(self) -> Value {
  if @life is :failed(problem) { Value.of_text(problem.message) } else { :nothing }
}

fn Task.line(self, functions: [Function]) -> Value {
  if @line_number(functions) is some(line) { :number(line) } else { :nothing }
}

fn Task.line_number(self, functions: [Function]) -> Int? {
  match @life {
    :unfinished(computation) => computation.line(functions)
    :marking(_) | :done(_) => none
    :failed(problem) => problem.line
  }
}

fn Task.variables(self, functions: [Function]) -> Value {
  :unfinished(computation) = @life else return Value.of_list([])
  computation.variables(functions)
}
