// The terms that the machine's claims are written in. None of this is built into the command.
part of machine

spec fn Machine.outputs(self) -> [Text] { @seats.map(seat => seat.output) }

// Whether the outermost task in `before` has been charged for every step since, and has kept to the
// allowance that it had then. Once it has left the chain, all of that is on its account.
spec fn Machine.carries_on_from(self, before: Machine) -> Bool {
  steps = @meter.clock - before.meter.clock
  spent = before.meter.spent(0) + steps
  cells = before.meter.held(0) + before.meter.room(0)
  before.chain.first() is some(id)
    and before.tasks.get(id) is some(was)
    and @tasks.get(id) is some(task)
    and @keeps_seat_of(id, before)
    and if @chain.is_empty() {
      task.account.steps == was.account.steps + spent
        and steps <= before.meter.steps_left(0)
        and task.account.peak_cells <= max(was.account.peak_cells, cells)
    } else {
      @chain[0] == id
        and task.account == was.account
        and @meter.spent(0) == spent
        and @meter.steps_left(0) == before.meter.steps_left(0) - steps
        and @meter.held(0) + @meter.room(0) == cells
    }
}

// Whether `id` still has the teacher's seat with no result in it, if it did in `before`.
spec fn Machine.keeps_seat_of(self, id: TaskId, before: Machine) -> Bool {
  if before.seats.last() is some(was) and was.task == id and was.result is none {
    @seats.last() is some(seat) and seat.task == id and seat.result is none
  } else {
    true
  }
}

// Whether the task at `level` is `id`, and has just this allowance left.
spec fn Machine.is_granted(self, level: Int, id: TaskId, allowance: Allowance) -> Bool {
  @chain.get(level) == id
    and @meter.steps_left(level) == allowance.steps
    and @meter.held(level) + @meter.room(level) == allowance.cells
}

// Whether the task at `level` is in the chain as it stood in `before`.
spec fn Machine.stands_at(self, before: Machine, level: Int) -> Bool {
  @chain.get(level) is some(id)
    and before.tasks.get(id) is some(was)
    and @tasks.get(id) is some(task)
    and identical(task.life, was.life)
    and task.account.steps + @meter.spent(level) == was.account.steps
    and @meter.held(level) == was.account.cells
}

// Whether it stands so, and is running whichever child it was running when it paused.
spec fn Machine.has_taken_up(self, before: Machine, level: Int) -> Bool {
  @stands_at(before, level)
    and @chain.get(level) is some(id)
    and before.tasks.get(id) is some(was)
    and if was.interrupted is some(run) {
      @is_granted(level + 1, run.child, run.rest)
    } else {
      level == @chain.size - 1
    }
}

// Whether `run` would put the task at `level` back with just the allowance that it has left, or is
// none if the chain ends above that level.
spec fn Machine.is_run_of(self, run: Interrupted?, level: Int) -> Bool {
  if level == @chain.size { return run is none }
  run is some(saved)
    and @is_granted(level, saved.child, saved.rest)
    and saved.depth == @chain.size - level
}

// Whether the task that was at `level` in `before` is paused as it stood, with all that it and its
// descendants had used on its account.
spec fn Machine.has_set_aside(self, before: Machine, level: Int, lacks: Resource) -> Bool {
  before.chain.get(level) is some(id)
    and before.tasks.get(id) is some(was)
    and @tasks.get(id) is some(task)
    and task.life.stands_as(was.life)
    and task.lacks == lacks
    and task.account.steps == was.account.steps + before.meter.spent(level)
    and task.account.cells == before.meter.held(level)
    and before.is_run_of(task.interrupted, level + 1)
}

spec fn Life.stands_as(self, other: Life) -> Bool {
  if self is :unfinished(one) and other is :unfinished(two) {
    one.stands_as(two)
  } else {
    identical(self, other)
  }
}

// Whether each seat stands as in `before`, or else has the account of its task, which wasn't
// running.
spec fn Machine.records_truly(self, before: Machine) -> Bool {
  @seats.size == before.seats.size and every at, seat in @seats {
    seat.task == before.seats[at].task
      and (identical(seat.result, before.seats[at].result)
        or (before.tasks.get(seat.task) is some(task)
          and task.level is none
          and seat.result is some((_, account))
          and account == task.account))
  }
}

spec fn Machine.keeps_verdicts_of(self, before: Machine) -> Bool {
  @seats.size == before.seats.size
    and every at, seat in @seats { identical(seat.verdicts, before.seats[at].verdicts) }
}

// Whether the seat at `judged` has one more verdict than in `before`, and all the rest stand.
spec fn Machine.adds_verdict_to(self, before: Machine, judged: Int) -> Bool {
  @seats.size == before.seats.size and every at, seat in @seats {
    earlier = before.seats[at].verdicts
    seat.verdicts.size == earlier.size + (if at == judged { 1 } else { 0 })
      and every i, verdict in earlier { identical(seat.verdicts[i], verdict) }
  }
}
