// A lesson is the teacher's policy, run as the owner of one task for each pupil.
part of machine

// What a policy finds in its variables when it starts.
const policy_parameters: List<Text> = ["pupils", "lesson_steps", "lesson_memory"]

// A problem's message isn't charged for by its size, so a huge name in it is cut short.
const max_message_bytes = 200

// How much of each output and answer is shown, unless the teacher asks for another amount.
pub const default_show = 10_000

pub type Source = text(Text) | unreadable(reason: Text)

pub spec fn Source.size(self) -> Int {
  if self is :text(text) { text.size } else { 0 }
}

pub data Pupil { name: Text, source: Source }

// A program that returned `nothing` has no answer, and a pupil who is between checks has no line.
pub type Ending = done(answer: Excerpt?) | failed(Problem) | unfinished(lacks: Resource, line: Int?)

// How one program fared. Its output and account include those of all the tasks that it started.
pub data Outcome {
  name: Text,
  output: Text,
  ending: Ending,
  account: Account,
  verdicts: List<Verdict> = [],  // of the first checks, as far as they were judged
}

pub data Lesson {
  allowance: Allowance,
  teacher: Outcome,
  pupils: List<Outcome>,
  checks: List<Check> = [],
}

// The place of the teacher or a pupil. It outlasts their task, which a policy may discard.
type Seat {
  name: Text,
  task: TaskId,
  dice: Dice,  // shared by all of the program's tasks
  output: Text = "",
  verdicts: List<Verdict> = [],
  result: (Ending, Account)? = none,
}

// The tasks of the teacher and the pupils take `needed` cells before any of them has run.
pub data TooLittleStorage { needed: Int }

// Fails with a SyntaxError if the policy has one. A pupil's only fails that pupil's task.
pub fn run_lesson(
  policy: Str,
  pupils: [Pupil],
  allowance: Allowance,
  max_answer_bytes: Size = default_show,
  checks: [Check] = [],
  seed: Seed = default_seed,
) -> Lesson uses nothing {
  // The whole lesson is never reported as using more than it was allowed.
  claim if succeeds {
    result.allowance == allowance
      and result.teacher.account.steps <= allowance.steps
      and result.teacher.account.peak_cells <= allowance.cells
  }

  var machine = Machine.new(policy, pupils, allowance, max_answer_bytes, checks, seed)
  needed = machine.tasks.at(machine.teacher()).account.cells
  if needed > allowance.cells { fail TooLittleStorage { needed } }

  machine.run(allowance)
  machine.into_lesson(allowance)
}

// The teacher has the last seat, and is charged for the pupils' tasks from the start.
fn Machine.new(
  policy: Str,
  pupils: [Pupil],
  allowance: Allowance,
  max_answer_bytes: Size = default_show,
  checks: [Check] = [],
  seed: Seed = default_seed,
) -> Machine {
  claim if succeeds {
    result.seats.last() is some(seat)
      and result.tasks.get(seat.task) is some(task)
      and seat.result is none
      and task.account.steps == 0
      and task.account.peak_cells == task.account.cells
  }

  claim if succeeds {
    result.seed == seed and every seat in result.seats { seat.dice.current == seed }
  }

  parameters = policy_parameters.map(name => name[..])
  program = compiler.compile(policy, 0, parameters)
  var machine = Machine { functions: program.functions, max_answer_bytes, checks, seed }
  var ids = List<TaskId>()
  for pupil in pupils {
    life = machine.load(pupil.source)
    ids.push(machine.add_seat(pupil.name, life))
  }

  arguments: List<Value> = [
    Value.of_list(ids.map(id => Value.task(id))),
    :number(allowance.steps),
    :number(allowance.cells),
  ]
  id = machine.add_seat("teacher", :unfinished(Computation.new(0, arguments)))
  pupil_cells = ids.sum(pupil => machine.tasks.at(pupil).account.cells)
  edit teacher = machine.tasks.at(id)
  teacher.children = Set.of(ids)
  teacher.account.cells += pupil_cells
  teacher.account.peak_cells += pupil_cells
  machine
}

fn Machine.load(edit self, source: Source) -> Life {
  match source {
    :unreadable(reason) => :failed(Problem { line: none, message: reason })
    :text(text) => {
      first = @functions.size
      program = compiler.compile(text, first) catch error {
        message = error.message.first_bytes(max_message_bytes)
        return :failed(Problem { line: error.line, message })
      }

      @functions.append(program.functions)
      if @checks.is_empty() {
        :unfinished(Computation.new(first, []))
      } else {
        :marking(Marking.new(@checks, first, program.function_numbers))
      }
    }
  }
}

fn Machine.add_seat(edit self, name: Str, take life: Life) -> TaskId {
  task = @tasks.add(Task.new(life, @seats.size))
  @seats.push(Seat { name, task, dice: Dice.new(@seed) })
  task
}

fn Machine.teacher(self) -> TaskId { @seats[@seats.size - 1].task }

// Keeps what the report needs of a task that's being removed, if it's a whole program.
fn Machine.record(edit self, id: TaskId, task: Task) {
  // Nobody is charged for what's kept, so it has to be small however large the answer was.
  claim if @seats[task.seat].task == id and @seats[task.seat].result is some((:done(kept), _)) {
    (kept?.text.size else 0) <= @max_answer_bytes
  }

  if @seats[task.seat].task != id { return }

  @seats[task.seat].result = (@ending(task), task.account)
}

fn Machine.ending(self, task: Task) -> Ending {
  match task.life {
    :unfinished(_) | :marking(_) =>
      :unfinished(task.lacks, @inspected(task).line_number(@functions))
    :done(:nothing) => :done(none)
    :done(answer) => :done(answer.excerpt(@max_answer_bytes))
    :failed(problem) => :failed(problem)
  }
}

fn Machine.into_lesson(take self, allowance: Allowance) -> Lesson {
  claim result.allowance == allowance
  claim if (old @seats).last() is some(seat) and seat.result is none {
    (old @tasks).get(seat.task) is some(task) and result.teacher.account == task.account
  }

  _ = @remove_tree(@teacher())
  var outcomes = List<Outcome>()
  spec seats = @seats
  for at, seat in take @seats {
    invariant every i in 0..at {
      seats[i].result is some((_, spent)) and outcomes[i].account == spent
    }

    (ending, account) = seat.result else panic("every task descends from the teacher")
    outcomes.push(Outcome {
      name: seat.name,
      output: seat.output,
      ending,
      account,
      verdicts: seat.verdicts,
    })
  }

  teacher = outcomes.remove(outcomes.size - 1)
  Lesson { allowance, teacher, pupils: outcomes, checks: @checks }
}
