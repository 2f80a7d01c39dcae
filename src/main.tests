// The command's options and exit codes, and how the other tests run it.
import server/scenarios { CommandResult, run_command, start_command, write_file }

// Runs the scene on a simulated machine, whose command is the real main and whose disk starts with
// these files.
pub fn with_command(files: [(Text, Text)] = [], scene: fn()) {
  contents = files.map(((path, text)) => (path[..], text.bytes))
  scenarios.run(main, autostart: false, files: contents, scene)
}

pub const small_class: List<(Text, Text)> = [
  ("class/ani.gil", "print(\"Halo\", 6 * 7)\nreturn [1]\n"),
  ("class/budi.gil", "let n = 0\nwhile true \{}\n"),
  ("class/notes.txt", "not a program"),
]

test "a policy that doesn't finish still gets its report, and exit code 1" with scenarios {
  (policy, verdict) = each(
    (`run(pupils[0], 99, 99); while true {}`, "out of steps at line 1"),
    (`run(pupils[0], 99, 99); run(pupils[2], 1, 1)`, "failed at line 1: there is no position 2"),
  )

  with_command(small_class, () => {
    write_file("turns", policy)
    result = run_command("class --policy turns --steps 999")
    expect result.exit_code == 1 and result.stderr == "giliran: the policy didn't finish\n"
    expect result.stdout.contains("| Halo 42")
      and result.stdout.contains("== Teacher ==\n{verdict}")
  })
}

test "--show cuts both the output and the answer" with scenarios {
  with_command(() => {
    write_file(
      "ani.gil",
      `
        print("ab")
        print("cé")
        return [1, 22, 333]
        `,
    )
    expect run_command("ani.gil --show 5") == CommandResult {
      stdout: `
        == Pupil ani ==
        | ab
        | c
        ... (bytes left out: 3; see --show)
        done, with the answer [1, 2... (the rest is left out; see --show)

        Pupil           Result        Steps  Peak cells
        ani             done             11          40
        (whole lesson)  done            126         106
        (allowed)               100,000,000   4,000,000

        `,
    }
  })
}

test "a width that's negative or too narrow is refused" with scenarios {
  width = each(-80, -1, 1, 19)
  with_command(small_class, () => {
    stderr = "giliran: --width: must be 0, or at least 20 (see --help)\n"
    expect run_command("class --width {width}") == CommandResult { exit_code: 2, stderr }
  })
}

test "a lesson that can't start exits with 2" with scenarios {
  (arguments, message) = each(
    ("x", `"x": no such file or folder`),
    ("class --policy x", `"x": no such file or folder`),
    ("class --checks x", `"x": no such file or folder`),
    (".", "found no pupil's .gil file"),
    ("class/ani.gil --memory 10", "this class needs --memory 71 or more to start"),
    ("class/ani.gil --memory 70", "this class needs --memory 71 or more to start"),
    (
      "class --policy class/notes.txt",
      "line 1 of the policy: expected a statement, but found 'not'",
    ),
  )

  with_command(small_class, () => {
    expect run_command(arguments) == CommandResult { exit_code: 2, stderr: "giliran: {message}\n" }
  })
}

test "a lesson starts if its tasks just fit" with scenarios {
  with_command(small_class, () => {
    result = run_command("class/ani.gil --memory 71")
    expect result.exit_code == 1 and result.stdout.ends_with(`
      (whole lesson)  out of memory            1          71
      (allowed)                      100,000,000          71

      `)
  })
}

test "a reader that goes away ends the tool with 141" with scenarios {
  with_command(small_class, () => {
    process = start_command("class/ani.gil")
    process.close_output()
    expect process.wait_for_exit(1m) == 141
  })
}

test "checks that can't be used stop the lesson with exit code 2" with scenarios {
  (exercise, message): (Text, Text) = each(
    (
      "# Faktorial\nfactorial(0) == 1\nfactorial(2 + 3) == 120\n",
      "line 3 of the checks: expected ',' or ')', but found '+'",
    ),
    ("# Nothing yet\nallow 500 steps, 200 cells\n", "found no check in the --checks file"),
    ("f() == 1\n".repeat(101), "line 101 of the checks: there are more than 100 checks"),
  )

  with_command(small_class, () => {
    write_file("checks.txt", exercise)
    expect run_command("class --checks checks.txt")
      == CommandResult { exit_code: 2, stderr: "giliran: {message}\n" }
  })
}

test "a seed that's out of range is refused" with scenarios {
  seed = each(-1, 0, 2_147_483_647)
  with_command(small_class, () => {
    stderr = "giliran: --seed: must be from 1 to 2,147,483,646 (see --help)\n"
    expect run_command("class --seed {seed}") == CommandResult { exit_code: 2, stderr }
  })
}

test "so is one that's missing, or isn't a 64-bit whole number" with scenarios {
  seed = each("", "dadu", "1.5", "99999999999999999999")
  with_command(small_class, () => {
    result = run_command("class --seed {seed}")
    expect result.exit_code == 2 and result.stdout == "" and result.stderr.contains("--seed")
  })
}
