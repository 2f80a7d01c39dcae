// These tests run the real main on a simulated machine.
import server/scenarios { CommandResult, run_command, start_command, write_file }

// Runs the scene on a simulated machine, whose command is the real main and whose disk starts with
// these files.
pub fn with_command(files: [(Text, Text)] = [], scene: fn()) {
  scenarios.run(main, autostart: false, () => {
    for (path, text) in files { write_file(path, text) }
    scene()
  })
}

pub const small_class: List<(Text, Text)> = [
  ("class/ani.gil", "print(\"Halo\", 6 * 7)\nreturn [1]\n"),
  ("class/budi.gil", "let n = 0\nwhile true \{}\n"),
  ("class/notes.txt", "not a program"),
]

test "a policy that doesn't finish still gets its report, and exit code 1" with scenarios {
  (policy, verdict) = each(
    (`run(pupils[0], 99, 99); while true {}`, "out of steps at line 1"),
    (`run(pupils[0], 99, 99); run(pupils[2], 1, 1)`, "failed at line 1: there is no position 2"),
  )

  with_command(small_class, () => {
    write_file("turns", policy)
    result = run_command("class --policy turns --steps 999")
    expect result.exit_code == 1 and result.stderr == "giliran: the policy didn't finish\n"
    expect result.stdout.contains("| Halo 42")
      and result.stdout.contains("== Teacher ==\n{verdict}")
  })
}

test "a width that's negative or too narrow is refused" with scenarios {
  width = each(-80, -1, 1, 19)
  with_command(small_class, () => {
    stderr = "giliran: --width: must be 0, or at least 20 (see --help)\n"
    expect run_command("class --width {width}") == CommandResult { exit_code: 2, stderr }
  })
}

test "a lesson that can't start exits with 2" with scenarios {
  (arguments, message) = each(
    ("x", `"x": no such file or folder`),
    ("class --policy x", `"x": no such file or folder`),
    ("class --checks x", `"x": no such file or folder`),
    (".", "found no pupil's .gil file"),
    ("class/ani.gil --memory 10", "this class needs --memory 71 or more to start"),
    ("class/ani.gil --memory 70", "this class needs --memory 71 or more to start"),
    (
      "class --policy class/notes.txt",
      "line 1 of the policy: expected a statement, but found 'not'",
    ),
  )

  with_command(small_class, () => {
    expect run_command(arguments) == CommandResult { exit_code: 2, stderr: "giliran: {message}\n" }
  })
}

test "a lesson starts if its tasks just fit" with scenarios {
  with_command(small_class, () => {
    result = run_command("class/ani.gil --memory 71")
    expect result.exit_code == 1 and result.stdout.ends_with(`
      (whole lesson)  out of memory            1          71
      (allowed)                      100,000,000          71

      `)
  })
}

test "a reader that goes away ends the tool with 141" with scenarios {
  with_command(small_class, () => {
    process = start_command("class/ani.gil")
    process.close_output()
    expect process.wait_for_exit(1m) == 141
  })
}

test "checks that can't be used stop the lesson with exit code 2" with scenarios {
  (exercise, message): (Text, Text) = each(
    (
      "# Faktorial\nfactorial(0) == 1\nfactorial(2 + 3) == 120\n",
      "line 3 of the checks: expected ',' or ')', but found '+'",
    ),
    ("# Nothing yet\nallow 500 steps, 200 cells\n", "found no check in the --checks file"),
    ("f() == 1\n".repeat(101), "line 101 of the checks: there are more than 100 checks"),
  )

  with_command(small_class, () => {
    write_file("checks.txt", exercise)
    expect run_command("class --checks checks.txt")
      == CommandResult { exit_code: 2, stderr: "giliran: {message}\n" }
  })
}

test "a seed that's out of range is refused" with scenarios {
  seed = each(-1, 0, 2_147_483_647)
  with_command(small_class, () => {
    stderr = "giliran: --seed: must be from 1 to 2,147,483,646 (see --help)\n"
    expect run_command("class --seed {seed}") == CommandResult { exit_code: 2, stderr }
  })
}

test "so is one that's missing, or isn't a 64-bit whole number" with scenarios {
  seed = each("", "dadu", "1.5", "99999999999999999999")
  with_command(small_class, () => {
    result = run_command("class --seed {seed}")
    expect result.exit_code == 2 and result.stdout == "" and result.stderr.contains("--seed")
  })
}

// 2027 * 48271 is 97,845,317.
test "the seed reaches the policy and every check" with scenarios {
  with_command(() => {
    write_file("class/ani.gil", "return random(1000)")
    write_file("checks.txt", "program == 317\nprogram == 317")
    write_file("turns.gil", "run(pupils[0], 99, 99); print(random(1000))")
    result = run_command("class --checks checks.txt --policy turns.gil --seed 2027")
    expect result.stdout.contains("== Teacher ==\n| 317\n") and result.stdout.contains(" 2/2 ")
  })
}

test "a pupil rolls dice, unless they have a function named random" with scenarios {
  with_command(() => {
    write_file(
      "class/ani.gil",
      `
        let rolls = []
        for i in 0..8 { push(rolls, random(6) + 1) }
        print(rolls)
        `,
    )
    write_file(
      "class/budi.gil",
      `
        fn random(n) { return 99 }
        print(random(6))
        `,
    )
    expect run_command("class") == CommandResult {
      stdout: `
        == Pupil ani ==
        | [2, 1, 1, 2, 2, 6, 6, 6]
        done

        == Pupil budi ==
        | 99
        done

        Pupil           Result        Steps  Peak cells
        ani             done             69          48
        budi            done              9          36
        (whole lesson)  done            237         154
        (allowed)               100,000,000   4,000,000

        `,
    }
  })
}

test "the largest seed, and the most and fewest sides" with scenarios {
  with_command(() => {
    write_file("class/ani.gil", `print(random(1_000_000), random(1), random(1_000_000))`)
    expect run_command("class --seed 2147483646") == CommandResult {
      stdout: `
        == Pupil ani ==
        | 435376 0 88761
        done

        Pupil           Result        Steps  Peak cells
        ani             done             10          36
        (whole lesson)  done            125         102
        (allowed)               100,000,000   4,000,000

        `,
    }
  })
}

test "tasks share their program's dice, and only a mistake leaves no draw behind" with scenarios {
  with_command(() => {
    write_file(
      "class/ani.gil",
      `
        fn player(n) { return [random(n), random(n)] }
        print(random(100))
        let a = start(player, 100)
        let b = start(player, 100)
        let c = start(player, 0)
        run(b, 100, 100)
        print(answer(b))
        discard(b)
        run(c, 100, 100)
        print(problem(c))
        run(a, 100, 100)
        print(answer(a))
        print(random(100))
        `,
    )
    expect run_command("class") == CommandResult {
      stdout: `
        == Pupil ani ==
        | 71
        | [94, 86]
        | expected a number from 1 to 1,000,000, but got 0
        | [37, 41]
        | 83
        done

        Pupil           Result        Steps  Peak cells
        ani             done             94         146
        (whole lesson)  done            209         210
        (allowed)               100,000,000   4,000,000

        `,
    }
  })
}

test "mistakes with random" with scenarios {
  with_command(() => {
    write_file("class/ani.gil", `print(random(0))`)
    write_file("class/budi.gil", `print(random(1_000_001))`)
    write_file(
      "class/citra.gil",
      `
        print("mulai")
        print(random("6"))
        `,
    )
    write_file("class/dewi.gil", `print(random(-6))`)
    expect run_command("class") == CommandResult {
      stdout: `
        == Pupil ani ==
        failed at line 1: expected a number from 1 to 1,000,000, but got 0

        == Pupil budi ==
        failed at line 1: expected a number from 1 to 1,000,000, but got 1000001

        == Pupil citra ==
        | mulai
        failed at line 2: expected a number, but got a text

        == Pupil dewi ==
        failed at line 1: expected a number from 1 to 1,000,000, but got -6

        Pupil           Result        Steps  Peak cells
        ani             failed            2          34
        budi            failed            2          34
        citra           failed            5          35
        dewi            failed            3          34
        (whole lesson)  done            259         226
        (allowed)               100,000,000   4,000,000

        `,
    }
  })
}

test "a policy can shuffle the turns" with scenarios {
  with_command(() => {
    write_file("class/ani.gil", `print("Halo")`)
    write_file("class/budi.gil", `print("Halo")`)
    write_file("class/citra.gil", `print("Halo")`)
    write_file(
      "turns.gil",
      `
        let waiting = pupils
        while len(waiting) > 0 {
          let at = random(len(waiting))
          print(name(waiting[at]), run(waiting[at], 100, 100))
          waiting[at] = waiting[len(waiting) - 1]
          pop(waiting)
        }
        `,
    )
    expect run_command("class --policy turns.gil --seed 2027") == CommandResult {
      stdout: `
        == Pupil ani ==
        | Halo
        done

        == Pupil budi ==
        | Halo
        done

        == Pupil citra ==
        | Halo
        done

        == Teacher ==
        | citra done
        | ani done
        | budi done
        done

        Pupil           Result        Steps  Peak cells
        ani             done              5          35
        budi            done              5          35
        citra           done              5          35
        (whole lesson)  done            126         157
        (allowed)               100,000,000   4,000,000

        `,
    }
  })
}

test "a check can roll dice" with scenarios {
  with_command(() => {
    write_file(
      "class/ani.gil",
      `
        fn double(n) { return n * 2 }
        fn dice() { return [random(6) + 1, random(6) + 1] }
        `,
    )
    write_file(
      "class/budi.gil",
      `
        fn double(n) { return n + n }
        fn dice() { return [6, 6] }
        `,
    )
    write_file(
      "checks.txt",
      `
        double(4) == 8
        dice() == [2, 1]
        `,
    )
    expect run_command("class --checks checks.txt") == CommandResult {
      stdout: `
        == Pupil ani ==
        done

        == Pupil budi ==
        check 2, dice(): gave [6, 6], not [2, 1]
        done

        == Checks ==
        check 1, double(4): passed by 2 of 2
        check 2, dice(): passed by 1 of 2

        Pupil           Result  Passed        Steps  Peak cells
        ani             done       2/2           32          70
        budi            done       1/2           26          70
        (whole lesson)  done                    217         176
        (allowed)                       100,000,000   4,000,000

        `,
    }
  })
}

test "asking for the output of a task that isn't a pupil's takes one step" with scenarios {
  with_command(() => {
    write_file(
      "ani.gil",
      `
        fn idle() {}
        fn peek() { output(start(idle)) }
        fn cost() {
          let t = start(peek)
          run(t, 1000, 1000)
          return [steps(t), problem(t)]
        }
        print(cost())
        print(cost())
        `,
    )
    expect run_command("ani.gil") == CommandResult {
      stdout: `
        == Pupil ani ==
        | [11, "only a pupil's task has a name and an output of its own"]
        | [11, "only a pupil's task has a name and an output of its own"]
        done

        Pupil           Result        Steps  Peak cells
        ani             done             82         145
        (whole lesson)  done            197         209
        (allowed)               100,000,000   4,000,000

        `,
    }
  })
}
