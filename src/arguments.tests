// A pupil's file can't pass for one of the teacher's options (rule 1).
import file_details
import server/scenarios { CommandResult, run_command, write_file }
import ./litter { Litter }
import ./main { with_command }

// Ani is right and Budi is wrong. He has left checks and a policy of his own, where no pattern sees
// them.
const budis_files: List<(Text, Text)> = [
  ("checks.txt", "f(3) == 6\n"),
  ("ani.gil", "fn f(n) \{ return 2 * n }\n"),
  ("budi.gil", "fn f(n) \{ return 0 }\n"),
  (".k.gil", "f(3) == 0\n"),
  (".p.gil", "run(pupils[1], 1000, 1000)\n"),
]

fn refusal(argument: Str) -> CommandResult {
  stderr = "giliran: \"{argument}\" could be an option or a file's name; "
    + "name the class's folder from outside it, or put -- before the pattern\n"
  CommandResult { exit_code: 2, stderr }
}

test "an option that's also the path of a file or a folder is refused" with scenarios {
  (file, argument, arguments) = each(
    ("--checks=.k.gil", "--checks=.k.gil", "--checks checks.txt --checks=.k.gil ani.gil budi.gil"),
    ("--policy=.p.gil", "--policy=.p.gil", "ani.gil budi.gil --policy=.p.gil --checks checks.txt"),
    ("--steps=0/main.gil", "--steps=0", "--steps=0 ani.gil budi.gil"),
  )

  with_command(budis_files, () => {
    write_file(file, "")
    expect run_command(arguments) == refusal(argument)
  })
}

test "a name after -- is a pupil's, and one that isn't given doesn't matter" with scenarios {
  with_command(budis_files, () => {
    write_file("--checks=.k.gil", "")
    write_file("-x.gil", "fn f(n) \{ return 2 * n }\n")
    expect run_command("--checks=checks.txt -- -x.gil ani.gil budi.gil") == CommandResult {
      stdout: `
        == Pupil -x ==
        done

        == Pupil ani ==
        done

        == Pupil budi ==
        check 1, f(3): gave 0, not 6
        done

        == Checks ==
        check 1, f(3): passed by 2 of 3

        Pupil           Result  Passed        Steps  Peak cells
        -x              done       1/1           13          69
        ani             done       1/1           13          69
        budi            done       0/1           11          68
        (whole lesson)  done                    240         217
        (allowed)                       100,000,000   4,000,000

        `,
    }
  })
}

test "a file named -- is refused where it would turn an option into a pupil" with scenarios {
  with_command(budis_files, () => {
    write_file("--", "")
    write_file("--checks", "")
    write_file("k/checks.txt", "f(3) == 6\n")
    expect run_command("-- --checks ani.gil --checks k/checks.txt") == refusal("--")
  })
}

// Names that mean something on a command line.
table Trap      | path: Str {
  checks        | "--checks=.k.gil"
  policy        | "--policy=.p.gil"
  steps         | "--steps=0"
  bare_checks   | "--checks"
  joined_checks | "--checks=checks.txt"
  help          | "--help"
  letter        | "-h"
  dash          | "-"
  dashes        | "--"
}

// What a shell makes of `*`.
fn everything() -> Text {
  io.list_names(".").filter(name => not name.starts_with(".")).join(" ")
}

fn marks_truly(result: CommandResult) -> Bool {
  result.exit_code == 0
    and result.stdout.contains("== Pupil ani ==\ndone\n")
    and result.stdout.contains("== Pupil budi ==\ncheck 1, f(3): gave 0, not 6\ndone\n")
}

test "whatever a pupil's files are called, the teacher's options hold or the lesson is refused"
    with scenarios {
  first = each(0..Trap.all.size)
  traps = [Trap.all[first], Trap.all[each(first..Trap.all.size)]]
  with_command(budis_files, () => {
    for trap in traps { write_file(trap.path, "") }
    for option in ["--checks checks.txt", "--checks=checks.txt"] {
      for arguments in ["{option} {everything()}", "{everything()} {option}"] {
        result = run_command(arguments)
        expect marks_truly(result) or (result.exit_code == 2 and result.stdout == "")
      }

      // After `--`, he can only stop the lesson by taking a name that the teacher typed, or `-`.
      typed = option.cut(' ').0
      result = run_command("{option} -- {everything()}")
      if traps.any(trap => trap.path == typed) {
        expect result == refusal(typed)
      } else if traps.has(:dash) {
        expect result.exit_code == 2 and result.stderr.starts_with("giliran: PUPIL: ")
      } else {
        expect marks_truly(result)
      }
    }
  })
}

test "such a name is refused whatever kind of thing has it" with scenarios {
  trap = each(Trap.all.filter(trap => trap != :dashes))
  with_command(budis_files, () => {
    each(Litter.all).leave_in(".", trap.path)
    expect run_command("{everything()} --checks checks.txt") == refusal(trap.path)
  })
}

test "an option that's no file's path is taken, whatever begins like it" with scenarios {
  with_command(budis_files, () => {
    write_file("--checks=./other", "")
    write_file("--", "")
    expect marks_truly(run_command("--checks=./checks.txt -- ani.gil budi.gil"))
  })
}

test "a path is refused if it's in a folder that a pattern can list, but that can't be searched"
    with scenarios {
  with_command(budis_files, () => {
    write_file("--checks=budi/k.gil", "")
    write_file("budi/k.gil", "f(3) == 0\n")
    file_details.chmod("--checks=budi", 0o444)
    expect run_command("--checks checks.txt --checks=budi/k.gil ani.gil budi.gil")
      == refusal("--checks=budi/k.gil")
  })
}
