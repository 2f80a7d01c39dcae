// Runs a tree of tasks. A task is a computation together with its account, and its owner is the
// task that started it. Only the last task in the chain takes steps: each of the others is in the
// middle of a `run` of the next.
part services, lesson, marking, terms, resuming

import idmap { IdMap }
import ./checks { Check }
import ./code { Function, Service }
import ./compiler
import ./computation { Computation, callable }
import ./dice { Dice, Seed, default_seed }
import ./meter { Allowance, Meter, Resource, Shortage }
import ./stack { Slot, Stalled }
import ./value { Excerpt, Mistake, Value, cells_for_bytes, mistake, steps_for_cells }
import ./verdict { Verdict, judge }

// What a task takes apart from its values, so that idle children aren't free.
const task_cells = 32

pub type TaskId = idmap.Id<Task>

// What a task and all of its descendants have used.
pub data Account { steps: Int = 0, cells: Int, peak_cells: Int }

pub data Problem { line: Int?, message: Text }

type Life = unfinished(Computation) | marking(Marking) | done(Value) | failed(Problem)

pub type Task {
  life: Life,
  seat: Int,           // whose program it belongs to
  account: Account,    // This is out of date while the task is in the chain.
  level: Int? = none,  // its place in the chain
  children: Set<TaskId> = Set(),
  most_children: Int = 0,    // since the set was last rebuilt
  lacks: Resource = :steps,  // why it last paused
  wanted: Int = 0,           // the cells that its next operation found no room for
  interrupted: Interrupted? = none,
}

// A `run` that was under way when its caller was paused. It goes on when the caller does, with
// `rest` of its allowance. `depth` is the number of tasks that will then rejoin the chain below.
data Interrupted { child: TaskId, rest: Allowance, depth: Int }

type Machine {
  functions: List<Function>,
  max_answer_bytes: Size,  // how much of a whole program's answer is kept for the report
  checks: List<Check>,     // With none, the pupils' programs just run.
  seed: Seed,              // where the dice of each program and each check start
  tasks: IdMap<Task> = IdMap.new(),
  chain: List<TaskId> = [],  // one for each of the meter's levels
  meter: Meter = Meter.new(),
  seats: List<Seat> = [],
}
  claim @chain.size == @meter.depth()
  // No task is in the chain twice, or is removed while it's there.
  claim every level, id in @chain { @tasks.has(id) and @tasks.at(id).level == level }

fn Life.cells(self) -> Int {
  task_cells + match self {
    :unfinished(computation) => computation.stack.cells
    :marking(_) => marking_cells
    :done(answer) => answer.cells()
    :failed(_) => 0
  }
}

fn Life.has_ended(self) -> Bool { self is :done(_) | :failed(_) }

fn Task.new(take life: Life, seat: Int) -> Task {
  cells = life.cells()
  Task { life, seat, account: Account { cells, peak_cells: cells } }
}

fn Task.computation(self) -> edit Computation {
  :unfinished(computation) = edit @life else panic("only an unfinished task has operations to do")
  computation
}

fn Machine.running_id(self) -> TaskId { @chain[@chain.size - 1] }

fn Machine.running(self) -> edit Task { @tasks.at(@running_id()) }

// Runs the teacher's task, until it ends or the allowance runs out.
fn Machine.run(edit self, allowance: Allowance) {
  require @chain.is_empty()

  // Every step that any task takes goes on the teacher's account, which keeps to the allowance.
  claim @tasks.get((old self).teacher()) is some(task)
    and (old @tasks).get((old self).teacher()) is some(was)
    and task.account.steps - was.account.steps == @meter.clock - old @meter.clock
    and task.account.steps - was.account.steps <= allowance.steps
    and task.account.peak_cells <= max(was.account.peak_cells, allowance.cells)
  claim @keeps_seat_of((old self).teacher(), old self)

  if not @wake(@teacher(), allowance) { return }

  spec woken = self
  while not @chain.is_empty() {
    invariant @carries_on_from(woken)

    @advance() catch failure {
      match failure {
        Stalled(stalled) => @pause(stalled.wanted)
        Mistake(mistake) => {
          line = @running().computation().line(@functions)
          @finish(:failed(Problem { line, message: mistake.message }))
        }
      }
    }
  }
}

// Runs the last task in the chain until it finishes, has been given one service or has passed one
// stage of a check.
fn Machine.advance(edit self) {
  claim @carries_on_from(old self) and (succeeds or not @chain.is_empty())
  claim if fails Stalled(stalled) { @meter.is_short(stalled.wanted) }

  edit task = @tasks.at(@running_id())

  // A stalled operation isn't tried again until it will fit, since only one try was paid for.
  if not @meter.has_room(task.wanted) { fail Stalled { wanted: task.wanted } }
  task.wanted = 0
  if task.life is :marking(_) { return @mark() }

  match task.computation().advance(@functions, edit @meter) {
    :finished => @finish(:done(task.computation().stack.peek(0)))
    :needs(service, count) => @serve(service, count)
  }
}

// Adds a task to the chain, with the descendants that it was running when it paused. Returns false
// if it can't run: it has ended, or already holds more than it's allowed.
fn Machine.wake(edit self, id: TaskId, allowance: Allowance) -> Bool {
  require @tasks.at(id).level is none

  claim (old @tasks).get(id) is some(task)
    and result == (not task.life.has_ended() and task.account.cells <= allowance.cells)
  claim identical(@seats, old @seats) and @meter.clock == old @meter.clock
  claim @meter.agrees_with(old @meter, (old @chain).size) and (old @chain).is_prefix_of(@chain)
  claim every other in old @chain { identical(@tasks.get(other), (old @tasks).get(other)) }
  claim if result {
    @is_granted((old @chain).size, id, allowance)
      and every level in (old @chain).size..@chain.size { @has_taken_up(old self, level) }
  } else {
    @chain == old @chain and (old @tasks).get(id) is some(was) and identical(@tasks.at(id), Task {
      ..was,
      lacks: if was.life.has_ended() { was.lacks } else { :memory },
    })
  }

  spec before = self
  edit task = @tasks.at(id)
  if task.life.has_ended() { return false }
  if task.account.cells > allowance.cells {
    task.lacks = :memory
    return false
  }

  @enter(id, allowance)
  while @running().interrupted.take() is some(run) {
    invariant every other: TaskId {
      if not @chain[before.chain.size..].has(other) {
        identical(@tasks.get(other), before.tasks.get(other))
      }
    }

    invariant every level in before.chain.size..@chain.size - 1 { @has_taken_up(before, level) }
    invariant @stands_at(before, @chain.size - 1)
    invariant @tasks.get(@chain[@chain.size - 1]) is some(last)
      and before.tasks.get(@chain[@chain.size - 1]) is some(was)
      and identical(last.interrupted, was.interrupted)

    @enter(run.child, run.rest)
  }

  true
}

fn Machine.enter(edit self, id: TaskId, allowance: Allowance) {
  edit task = @tasks.at(id)
  if task.level is not none {
    panic("a task has one owner, which isn't among its descendants")
  }

  task.level = @chain.size
  @meter.enter(allowance, task.account.cells)
  @chain.push(id)
}

// Takes the last task off the chain and settles its account. Returns the rest of its allowance.
fn Machine.leave(edit self) -> Allowance {
  usage = @meter.leave()
  edit task = @tasks.at(@chain.remove(@chain.size - 1))
  task.level = none
  task.account.steps += usage.steps
  task.account.cells = usage.cells
  task.account.peak_cells = max(task.account.peak_cells, usage.peak_cells)
  usage.rest
}

// Pauses the outermost task that has run out, along with everything that it's running.
fn Machine.pause(edit self, wanted: Int) {
  proved require @meter.is_short(wanted)

  // Control goes to the owner of the task that the meter picks.
  claim (old @meter).shortage(wanted) is some(shortage)
    and @chain == (old @chain)[..shortage.level]
    and every level in shortage.level..(old @chain).size {
      @has_set_aside(old self, level, shortage.resource)
    }

  claim @carries_on_from(old self)

  // Pausing prints nothing, and neither costs nor gains anyone a step.
  claim identical(@seats, old @seats) and @meter.clock == old @meter.clock
  claim every level in 0..@chain.size { @meter.steps_left(level) == (old @meter).steps_left(level) }

  shortage = @meter.shortage(wanted) else panic("a task only stalls when an allowance runs out")
  @running().wanted = wanted
  if edit @running().life is :unfinished(computation) { computation.trim() }

  paused = @chain[shortage.level]
  @set_aside(shortage)
  if not @chain.is_empty() { @complete_run(paused) }
}

// Takes the task that has run out off the chain, with those below it.
fn Machine.set_aside(edit self, shortage: Shortage) {
  require 0 <= shortage.level < @chain.size

  claim @chain == (old @chain)[..shortage.level]
  claim every level in shortage.level..(old @chain).size {
    @has_set_aside(old self, level, shortage.resource)
  }

  claim identical(@seats, old @seats) and @meter.clock == old @meter.clock
  claim @meter.agrees_with(old @meter, @chain.size) and @carries_on_from(old self)

  var below: Interrupted? = none
  spec before = self
  for depth in 0..@chain.size - shortage.level {
    invariant @chain == before.chain[..before.chain.size - depth]
    invariant @meter.agrees_with(before.meter, @chain.size)
    invariant every id in @chain { identical(@tasks.get(id), before.tasks.get(id)) }
    invariant before.is_run_of(below, @chain.size)
    invariant every level in @chain.size..before.chain.size {
      @has_set_aside(before, level, shortage.resource)
    }

    id = @running_id()
    rest = @leave()
    edit task = @tasks.at(id)
    task.lacks = shortage.resource
    task.interrupted = below
    below = Interrupted { child: id, rest, depth: depth + 1 }
  }
}

// Ends the running task, and frees its stack and its descendants.
fn Machine.finish(edit self, take life: Life) {
  claim @carries_on_from(old self)
  claim @outputs() == (old self).outputs()
    and @keeps_verdicts_of(old self)
    and @meter.clock == old @meter.clock

  edit task = @running()
  var freed = task.life.cells() - life.cells()
  task.life = life
  children = replace(edit task.children, Set())
  spec before = self
  for child in children {
    invariant every id in @chain { identical(@tasks.get(id), before.tasks.get(id)) }
    invariant @keeps_seat_of(@chain[0], before)

    freed += @remove_tree(child)
  }

  if not @meter.hold(-freed) { panic("giving storage back needs no room") }

  child = @running_id()
  _ = @leave()
  if not @chain.is_empty() { @complete_run(child) }
}

// Removes a task and its descendants, and returns the cells that this frees. What they printed
// stays, and so does the charge for it.
fn Machine.remove_tree(edit self, root: TaskId) -> Int {
  claim @chain == old @chain and identical(@meter, old @meter)
  claim every id in @chain { identical(@tasks.get(id), (old @tasks).get(id)) }
  claim @outputs() == (old self).outputs() and @records_truly(old self)
  claim @keeps_verdicts_of(old self)

  spec before = self
  var pending: List<TaskId> = [root], freed = 0
  while pending.pop() is some(id) {
    invariant @records_truly(before)
    invariant every other: TaskId {
      not @tasks.has(other) or identical(@tasks.get(other), before.tasks.get(other))
    }

    task = @tasks.remove(id) else panic("a task is removed along with its owner's link to it")
    if task.level is not none { panic("a task's descendants are paused while it runs") }
    @record(id, task)
    freed += task.life.cells()
    for child in task.children { pending.push(child) }
  }

  freed
}
