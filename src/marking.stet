// When a lesson has checks, a pupil's task runs no code of its own. It starts each check as a
// child, so checks are charged, paused and resumed just as other tasks are.
part of machine

const steps_per_check = 9
const marking_cells = 1  // its place among the checks

// `functions` has the one that each check calls, or none if the pupil didn't write it.
data Marking { functions: List<Int?>, stage: Stage = :paying(steps_per_check) }

// Which check it's at is told by the number of verdicts in the pupil's seat.
type Stage = paying(owed: Int) | under_way(check: TaskId, output_from: Int)

fn Marking.new(checks: [Check], top_level: Int, numbers: Map<Text, Int>) -> Marking {
  functions: List<Int?> = checks.map(check => match check.subject {
    :program => top_level
    :call(name, _) => numbers.get(name)
  })

  Marking { functions }
}

fn Task.marking(self) -> edit Marking {
  :marking(marking) = edit @life else panic("only a pupil's task goes through the checks")
  marking
}

fn Task.check_under_way(self) -> TaskId? {
  if @life is :marking(marking) and marking.stage is :under_way(check, _) { check } else { none }
}

// Whoever looks inside a pupil's task finds the check that's under way, if there is one.
fn Machine.inspected(self, task: Task) -> read Task {
  if task.check_under_way() is some(check) { @tasks.at(check) } else { task }
}

// Takes the running pupil on to their next stage. They only get control back from a check if it
// has ended or is the outermost to run out, and then judging it needs neither a step nor a cell.
fn Machine.mark(edit self) {
  spec was = (old self).running()
  spec stage = was.marking().stage

  claim @carries_on_from(old self) and (succeeds or not @chain.is_empty())

  // Nothing is done for a check until it's paid for, and judging it is free.
  claim if succeeds {
    @meter.clock - old @meter.clock == if stage is :paying(owed) { owed } else { 0 }
  }

  // A pupil who runs out gets no verdict for it, and is credited with what they've paid.
  claim if fails Stalled(stalled) {
    @meter.is_short(stalled.wanted)
      and identical(@seats, old @seats)
      and stage is :paying(owed)
      and @running().marking().stage is :paying(rest)
      and owed - rest == @meter.clock - old @meter.clock
  }

  at = @seats[@running().seat].verdicts.size
  match copy @running().marking().stage {
    :paying(owed) => {
      rest = owed - @meter.pay(owed)
      @running().marking().stage = :paying(rest)
      if rest > 0 { fail Stalled { wanted: 0 } }
      @begin_check(at)
    }
    :under_way(check, output_from) => @end_check(at, check, output_from)
  }
}

fn Machine.begin_check(edit self, at: Int) {
  spec pupil_id = (old self).running_id()
  spec was = (old self).running()
  spec before = (old @seats)[was.seat]

  // A check that runs is a new task inside its pupil's, on just its own allowance. Its storage is
  // charged, none of the output so far is its own, and its dice are at the seed.
  claim if @chain.size > (old @chain).size {
    @tasks.at(pupil_id).marking().stage is :under_way(child, output_from)
      and @chain == old @chain + [child]
      and not (old @tasks).has(child)
      and @is_granted((old @chain).size, child, @checks[at].allowance)
      and @meter.cells - old @meter.cells == @tasks.at(child).life.cells()
      and @tasks.at(child).seat == was.seat
      and output_from == before.output.size
      and @seats[was.seat].dice.current == @seed
  }

  // No check passes without having run.
  spec restarted = Seat { ..before, dice: Dice.new(old @seed) }
  claim identical(@seats, old @seats)
    or identical(@seats, (old @seats).with_item_at(was.seat, restarted))
    or (@adds_verdict_to(old self, was.seat)
      and @seats[was.seat].verdicts.last() is some(:not_done(_, _)))

  computation = first_call(@checks[at], @running().marking().functions[at], @functions) catch made {
    return @give_verdict(:not_done(:failed(Problem { line: none, message: made.message }), 0))
  }

  seat = @running().seat
  task = Task.new(:unfinished(computation), seat)
  if not @meter.hold(task.account.cells) { fail Stalled { wanted: task.account.cells } }

  check = @tasks.add(task)
  edit pupil = @tasks.at(@running_id())
  pupil.children.add(check)
  pupil.marking().stage = :under_way(check, @seats[seat].output.size)
  @seats[seat].dice = Dice.new(@seed)      // Its verdict mustn't depend on earlier draws.
  _ = @wake(check, @checks[at].allowance)  // If it's too large to run, it's judged next.
}

fn first_call(check: Check, function: Int?, functions: [Function]) -> Computation {
  number = function else fail mistake("there is no such function")
  :call(_, arguments) = check.subject else return Computation.new(number, [])
  Computation.new(callable(:function(number), arguments.size, functions), arguments)
}

fn Machine.end_check(edit self, at: Int, check: TaskId, output_from: Int) {
  spec seat = (old self).running().seat
  spec output = (old @seats)[seat].output[output_from..]

  // Only its own pupil gets the verdict, which is a pass just if it's done and did as expected.
  claim @adds_verdict_to(old self, seat)
  claim (@seats[seat].verdicts.last() is some(:passed))
    == ((old @tasks).at(check).life is :done(answer)
      and judge((old @checks)[at].expected, answer, output) is :passed)
  claim @outputs() == (old self).outputs()

  task = @tasks.at(check)
  verdict: Verdict = if task.life is :done(answer) {
    judge(@checks[at].expected, answer, @seats[@running().seat].output[output_from..])
  } else {
    :not_done(@ending(task), task.account.steps)
  }

  _ = @running().children.swap_remove(check)
  freed = @remove_tree(check)
  if not @meter.hold(-freed) { panic("giving storage back needs no room") }
  @give_verdict(verdict)
}

fn Machine.give_verdict(edit self, take verdict: Verdict) {
  seat = @running().seat
  @seats[seat].verdicts.push(verdict)
  if @seats[seat].verdicts.size == @checks.size {
    @finish(:done(:nothing))
  } else {
    @running().marking().stage = :paying(steps_per_check)
  }
}

// What earlier checks leave behind is in their pupil's seat. No service's price, and no answer to a
// question, depends on the seats, unless it's asked about a whole program, as only a policy can.
pub proof fn ignores_earlier_checks(
  one: Machine,
  other: Machine,
  service: Service,
  arguments: [Value],
) {
  require identical(one.tasks, other.tasks) and identical(one.functions, other.functions)
  require one.chain == other.chain and identical(one.meter, other.meter)
  require one.seats.size == other.seats.size
  require every seat in one.seats { arguments.first() != Value.task(seat.task) }
  require every seat in other.seats { arguments.first() != Value.task(seat.task) }

  claim if one.extra_steps(service, arguments) returns a
      and other.extra_steps(service, arguments) returns b {
    a == b
  }

  claim if one.finding(service, arguments) returns a
      and other.finding(service, arguments) returns b {
    identical(a, b)
  }

  claim if one.finding(service, arguments) fails made {
    other.finding(service, arguments) fails same and made == same
  }
}
