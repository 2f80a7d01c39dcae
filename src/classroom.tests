// How the tests start a lesson, when they don't go through the command.
import ./checks
import ./machine { Lesson, Outcome, Pupil, run_lesson }
import ./meter { Allowance }

pub const plenty = Allowance { steps: 1_000_000, cells: 100_000 }

// The pupils are named p0, p1 and so on.
pub fn class_of(sources: [Text]) -> List<Pupil> {
  List.filled_by(sources.size, at => Pupil { name: "p{at}", source: :text(sources[at]) })
}

// `exercise` is the text of a file of checks.
pub fn lesson(
  policy: Str,
  sources: [Text],
  allowance: Allowance = plenty,
  exercise: Str = "",
) -> Lesson {
  run_lesson(policy, class_of(sources), allowance, checks: checks.parse(exercise))
}

// Returns what the program printed, followed by its problem or what it ran out of.
pub fn transcript_of(outcome: Outcome) -> Text {
  outcome.output + match outcome.ending {
    :unfinished(lacks, _) => "needs {lacks.name}"
    :done(_) => ""
    :failed(problem) => problem.message
  }
}

// The same, for a program that has a lesson to itself.
pub fn transcript(source: Str, allowance: Allowance = plenty) -> Text {
  transcript_of(lesson(source, [], allowance).teacher)
}

// The steps in one turn, for a test to generate.
pub type Turn = Int where 1 <= it <= 200
