// A teacher's policy gives out the turns, and no pupil can spoil the lesson under ours (rule 1).
import server/scenarios { CommandResult, run_command, write_file }
import ./classroom { lesson }
import ./machine { Pupil }
import ./main { default_policy, small_class, with_command }
import ./meter { Allowance }
import ./samples
import ./value { Excerpt }

test "an endless loop only uses its own share" with scenarios {
  with_command(small_class, () => {
    expect run_command("class --steps 10000 --memory 1000") == CommandResult {
      stdout: `
        == Pupil ani ==
        | Halo 42
        done, with the answer [1]

        == Pupil budi ==
        out of steps at line 2

        Pupil           Result         Steps  Peak cells
        ani             done              10          37
        budi            out of steps   4,275          35
        (whole lesson)  done           4,449         148
        (allowed)                     10,000       1,000

        `,
    }
  })
}

test "a policy decides who runs, and isn't taken for a pupil" with scenarios {
  with_command(small_class, () => {
    write_file("class/turns.gil", `run(pupils[1], 5, 99); print(len(pupils), steps(pupils[1]))`)
    result = run_command("class --policy class/turns.gil")
    expect result.exit_code == 0 and result.stdout.starts_with("== Pupil ani ==\nnever ran\n")
    expect result.stdout.contains("== Teacher ==\n| 2 5\ndone\n")
  })
}

// The last four hold little or nothing of what an owner finds when it looks inside them.
type Troublemaker =
  | spinner
  | hoarder
  | chatterer
  | recurser
  | breeder
  | nester
  | scribbler
  | sharer
  | quoter
  | namer
  | declarer

// Returns a program that passes one value as all `count` arguments of a call that never ends.
fn endless_call(value: Str, count: Int) -> Text {
  parameters = List.filled_by(count, at => "a{at}").join(", ")
  "fn spin({parameters}) \{ while true \{} }; fn share(a) \{ spin({"a, ".repeat(count)}) }\n"
    + "share({value})"
}

fn Troublemaker.source(self) -> Text {
  match self {
    :spinner => `while true {}`
    :hoarder => `let a = [0]; while true { a = [a, a, a, a, a, a, a, a, a] }`
    :chatterer => `while true { print("aku") }`
    :recurser => `fn f() { f() }; f()`
    :breeder => `fn f() {}; while true { start(f) }`
    :nester =>
      `fn f(n) { if n > 0 { run(start(f, n - 1), 9999999, 9999999) }; while true {} }; f(300)`
    :scribbler => `}{`
    :sharer => `let a = []; for i in 0..5000 { push(a, i) }; ` + endless_call("a", 1000)
    :quoter => endless_call("\"{"x".repeat(40_000)}\"", 100)
    :namer => "let {"x".repeat(40_000)} = 1; while true \{}"
    :declarer => endless_call("1", 500)
  }
}

type Classmates = List<Troublemaker> where it.size <= 4

test "under the default policy, classmates can't change how a pupil fares" (
  seed: Int,
  classmates: Classmates,
  steps: u16,
  cells: u16,
) {
  source = samples.program(seed)
  unruly = classmates.map(mate => mate.source())
  quiet: List<Text> = classmates.map(_ => "")

  // The policy itself needs this much for each pupil.
  size = classmates.size + 1
  allowance = Allowance { steps: 250 * size + steps, cells: 100 + 60 * size + cells }
  result = lesson(default_policy, unruly + [source], allowance)
  expect result.teacher.ending == :done(none)
  expect result.pupils.last() == lesson(default_policy, quiet + [source], allowance).pupils.last()
  expect result.pupils.sum(pupil => pupil.account.steps) < result.teacher.account.steps
}

const policies = embed "../policies/"

// The least that README.md says the example policy needs for two pupils.
const enough_for_two = Allowance { steps: 400_000, cells: 321_000 }

test "no classmate stops any of our policies, or changes how the next pupil fares under it" {
  policy = policies[each(0..policies.size)].1.utf8_lossy()
  next = `print("Halo"); let n = 1; while true {}`
  calm = lesson(policy, ["", next], enough_for_two)
  for mate in Troublemaker.all {
    result = lesson(policy, [mate.source(), next], enough_for_two)
    expect result.teacher.ending == :done(none) and result.pupils[1] == calm.pupils[1]

    // What the policy says of the pupil is still there, and early enough for the report to show it.
    expect result.teacher.output.lines().last() == calm.teacher.output.lines().last()
    expect result.teacher.output.size < 400
  }
}

test "no classmate stops any of our policies from marking the next pupil" {
  policy = policies[each(0..policies.size)].1.utf8_lossy()
  exercise = "allow 20_000 steps, 9_000 cells\nprogram == 1\nfactorial(5) == 120"
  for mate in Troublemaker.all {
    result = lesson(policy, [mate.source(), samples.factorial], enough_for_two, exercise)
    expect result.teacher.ending == :done(none)
    expect result.pupils[1].verdicts is [:wrong_answer(_, _), :passed]
  }
}

const example_class = embed "../examples/class/"
const short_first: Str = embed "../policies/short-first.gil"

test "the example class, under the example policy" {
  pupils = example_class.map(((name, bytes)) => Pupil { name, source: :text(bytes.utf8_lossy()) })
  result = machine.run_lesson(short_first, pupils, Allowance { steps: 200_000, cells: 20_000 })
  expect result.teacher.output.lines() == [
    "round 1 eko.gil: failed",
    "round 2 citra.gil: done",
    "round 3 ani.gil: done",
    "round 4 dewi.gil: needs memory",
    `budi.gil is stuck at line 5 with [["n", 10]]`,
  ]
  expect result.pupils[0].output == "Bilangan prima: [2, 3, 5, 7, 11, 13, 17, 19, 23, 29]\n"
  expect result.pupils[2].ending == :done(Excerpt { text: "300", is_cut: false })
}
