// How the command marks an exercise (rules 2, 8 and 9). marking.tests has the finer points.
import server/scenarios { CommandResult, run_command, write_file }
import ./main { with_command }
import ./samples

const example_exercise = embed "../examples/factorial/"

test "the example exercise" with scenarios {
  with_command(() => {
    for (name, bytes) in example_exercise { write_file("class/{name}", bytes) }
    result = run_command("class --checks class/checks.gil")
    expect result.exit_code == 0 and result.stdout.contains(`
      ani             done       4/4          427         130
      budi            done       1/4          237          74
      citra           done       3/4       33,603      10,033
      `)
  })
}

test "each pupil is told why they missed a check" with scenarios {
  with_command(() => {
    write_file("class/ani.gil", samples.factorial)
    write_file(
      "class/budi.gil",
      `
        fn factorial(n) {
          let r = 1
          for i in 1..n { r = r * i }
          return r
        }
        `,
    )
    write_file(
      "class/citra.gil",
      `
        fn factorial(n) {
          if n == 1 { return 1 }
          return n * factorial(n - 1)
        }
        `,
    )
    write_file(
      "class/dewi.gil",
      `
        fn factorial(n) {
          while n > 0 {}
          return 1
        }
        `,
    )
    write_file("class/eko.gil", `fn faktorial(n) { return 1 }`)
    write_file("class/fajar.gil", `fn factorial(n, r) { return r }`)
    write_file(
      "class/gita.gil",
      `
        fn factorial(n) {
          return n *
        }
        `,
    )
    write_file(
      "class/checks.gil",
      `
        # Faktorial
        factorial(0) == 1

        factorial( 5 ) == 120  # the usual one
        `,
    )
    expect run_command("class --checks class/checks.gil") == CommandResult {
      stdout: `
        == Pupil ani ==
        done

        == Pupil budi ==
        check 2, factorial(5): gave 24, not 120
        done

        == Pupil citra ==
        check 1, factorial(0): out of memory at line 3
        done

        == Pupil dewi ==
        check 2, factorial(5): out of steps at line 2
        done

        == Pupil eko ==
        check 1, factorial(0): failed: there is no such function
        check 2, factorial(5): failed: there is no such function
        done

        == Pupil fajar ==
        check 1, factorial(0): failed: the function takes 2 arguments, but got 1
        check 2, factorial(5): failed: the function takes 2 arguments, but got 1
        done

        == Pupil gita ==
        failed at line 2: expected a value, but found the end of the line

        == Checks ==
        check 1, factorial(0): passed by 3 of 7
        check 2, factorial(5): passed by 2 of 7

        Pupil           Result  Passed        Steps  Peak cells
        ani             done       2/2           90          84
        budi            done       1/2           58          73
        citra           done       1/2       33,290      10,033
        dewi            done       1/2      100,024          69
        eko             done       0/2           18          33
        fajar           done       0/2           18          33
        gita            failed     0/2            0          32
        (whole lesson)  done                134,661      10,343
        (allowed)                       100,000,000   4,000,000

        `,
    }
  })
}

test "a check can ask for output, and can run the whole program" with scenarios {
  with_command(() => {
    write_file(
      "class/ani.gil",
      `
        fn say(x) { print(x) }
        fn greet(who) {
          print("Halo")
          run(start(say, who), 100, 100)
        }
        print("Selesai")
        return [-1, "a", true, nothing]
        `,
    )
    write_file(
      "class/budi.gil",
      `
        fn greet(who) { print("Hai\n" + who) }
        return [-1, "a", 1, nothing]
        `,
    )
    write_file(
      "class/citra.gil",
      `
        fn greet(who) { print("Halo"); print(who); print() }
        print("Selesai")
        return 1 / 0
        `,
    )
    write_file(
      "checks.txt",
      `
        greet("Ani") prints "Halo\nAni"
        program prints "Selesai"
        program == [-1, "a", true, nothing]
        `,
    )
    expect run_command("class --checks checks.txt") == CommandResult {
      stdout: `
        == Pupil ani ==
        | Halo
        | Ani
        | Selesai
        | Selesai
        done

        == Pupil budi ==
        | Hai
        | Ani
        check 1, greet("Ani"): printed "Hai" as line 1, not "Halo"
        check 2, program: printed nothing as line 1, not "Selesai"
        check 3, program: gave [-1, "a", 1, nothing], not [-1, "a", true, nothing]
        done

        == Pupil citra ==
        | Halo
        | Ani
        |
        | Selesai
        | Selesai
        check 1, greet("Ani"): printed "" as line 3, not nothing
        check 2, program: failed at line 3: can't divide by zero
        check 3, program: failed at line 3: can't divide by zero
        done

        == Checks ==
        check 1, greet("Ani"): passed by 1 of 3
        check 2, program: passed by 1 of 3
        check 3, program: passed by 1 of 3

        Pupil           Result  Passed        Steps  Peak cells
        ani             done       3/3           72         111
        budi            done       0/3           49          75
        citra           done       0/3           49          73
        (whole lesson)  done                    373         259
        (allowed)                       100,000,000   4,000,000

        `,
    }
  })
}

test "a check gets exactly its allowance, even a step at a time" with scenarios {
  with_command(() => {
    write_file("class/ani.gil", samples.factorial)
    write_file(
      "checks.txt",
      `
        allow 41 steps, 45 cells
        factorial(3) == 6
        allow 42 steps, 44 cells
        factorial(3) == 6
        allow 42 steps, 45 cells
        factorial(3) == 6
        factorial(3) == 6
        `,
    )
    write_file("turns.gil", `while run(pupils[0], 1, 1000) == "needs steps" {}`)
    expect run_command("class --checks checks.txt --policy turns.gil") == CommandResult {
      stdout: `
        == Pupil ani ==
        check 1, factorial(3): out of steps at line 3
        check 2, factorial(3): out of memory at line 2
        done

        == Checks ==
        check 1, factorial(3): passed by 0 of 1
        check 2, factorial(3): passed by 0 of 1
        check 3, factorial(3): passed by 1 of 1
        check 4, factorial(3): passed by 1 of 1

        Pupil           Result  Passed        Steps  Peak cells
        ani             done       2/4          193          78
        (whole lesson)  done                  2,475         119
        (allowed)                       100,000,000   4,000,000

        `,
    }
  })
}

const counter = `
  fn count(n) {
    let i = 0
    while i != n { i = i + 1 }
    return i
  }
  `

test "a policy looks into the check under way, and can leave it unjudged" with scenarios {
  with_command(() => {
    write_file("class/ani.gil", counter)
    write_file("class/budi.gil", counter)
    write_file("class/citra.gil", counter)
    write_file(
      "checks.txt",
      `
        allow 50 steps, 100 cells
        count(-1) == -1
        count(2) == 2
        `,
    )
    write_file(
      "turns.gil",
      `
        let ani = pupils[0]
        print(line(ani), variables(ani))
        print(run(ani, 59, 1000), line(ani), variables(ani), memory(ani))
        print(run(ani, 1, 1000), line(ani), variables(ani), memory(ani))
        print(run(ani, 1000, 1000), answer(ani))
        run(pupils[1], 59, 1000)
        discard(pupils[1])
        `,
    )
    expect run_command("class --checks checks.txt --policy turns.gil") == CommandResult {
      stdout: `
        == Pupil ani ==
        check 1, count(-1): out of steps at line 3
        done

        == Pupil budi ==
        check 1, count(-1): not judged
        check 2, count(2): not judged
        out of steps at line 3

        == Pupil citra ==
        check 1, count(-1): not judged
        check 2, count(2): not judged
        never ran

        == Teacher ==
        | nothing []
        | needs steps 3 [["n", -1], ["i", 5]] 69
        | needs steps nothing [] 33
        | done nothing
        done

        == Checks ==
        check 1, count(-1): passed by 0 of 3
        check 2, count(2): passed by 1 of 3

        Pupil           Result        Passed        Steps  Peak cells
        ani             done             1/2           94          70
        budi            out of steps     0/2           59          70
        citra           never ran        0/2            0          33
        (whole lesson)  done                          230         195
        (allowed)                             100,000,000   4,000,000

        `,
    }
  })
}

test "a check's storage and output count against its pupil" with scenarios {
  with_command(() => {
    write_file(
      "class/ani.gil",
      `
        fn one() { return 1 }
        fn shout() { while true { print("selamat pagi semuanya") } }
        fn deep() { return deep() }
        `,
    )
    write_file(
      "checks.txt",
      `
        allow 1_000 steps, 40 cells
        shout() == nothing
        one() == 1
        allow 1_000 steps, 500 cells
        deep() == 1
        one() == 1
        `,
    )
    write_file("turns.gil", `print(run(pupils[0], 5000, 200))`)
    expect run_command("class --checks checks.txt --policy turns.gil") == CommandResult {
      stdout: `
        == Pupil ani ==
        | selamat pagi semuanya
        | selamat pagi semuanya
        check 1, shout(): out of memory at line 2
        check 3, deep(): not judged
        check 4, one(): not judged
        out of memory at line 3

        == Teacher ==
        | needs memory
        done

        == Checks ==
        check 1, shout(): passed by 0 of 1
        check 2, one(): passed by 1 of 1
        check 3, deep(): passed by 0 of 1
        check 4, one(): passed by 0 of 1

        Pupil           Result         Passed        Steps  Peak cells
        ani             out of memory     1/4          305         200
        (whole lesson)  done                           316         241
        (allowed)                              100,000,000   4,000,000

        `,
    }
  })
}

test "a long answer is cut, and a lesson that runs out leaves a check unjudged" with scenarios {
  with_command(() => {
    write_file(
      "class/ani.gil",
      `
        fn echo(s) { return s + s }
        fn spin() { while true {} }
        `,
    )
    write_file(
      "checks.txt",
      `
        echo("ab") == "abab"
        echo("éééééééééééééééééééééééééééééééééééééééééééééééééééééééééééé") == ""
        spin() == 1
        `,
    )
    write_file("turns.gil", `run(pupils[0], 1_000_000, 100_000)`)
    expect run_command("class --checks checks.txt --policy turns.gil --steps 1000")
      == CommandResult {
        exit_code: 1,
        stderr: "giliran: the policy didn't finish\n",
        stdout: `
          == Pupil ani ==
          check 2, echo("éééééééééééééééééééééééééééééééé
          + éééééééééééééééééééééééééééé"): gave "éééééé
          + ééééééééééééééééééééééééééééééééééééééé
          + ééééééééééééééééééééééééééééééééééééééé
          + ééééééééééééééé..., not ""
          check 3, spin(): not judged
          out of steps at line 2

          == Teacher ==
          out of steps at line 1

          == Checks ==
          check 1, echo("ab"): passed by 1 of 1
          check 2, echo("éééééééééééééééééééééééééééééééé
          + éééééééééééééééééééééééééééé"): passed by 0 of 1
          check 3, spin(): passed by 0 of 1

          Pupil           Result        Passed  Steps  Peak cells
          ani             out of steps     1/3    994         115
          (whole lesson)  out of steps          1,000         156
          (allowed)                             1,000   4,000,000

          `,
      }
  })
}

test "what an earlier check printed doesn't change a later verdict" with scenarios {
  with_command(() => {
    line = "satu dua tiga empat lima enam tujuh delapan sembilan sepuluh"
    write_file(
      "budi.gil",
      `
        fn idle() {}
        fn peek() { output(start(idle)) }
        fn safe() { return run(start(peek), 20, 100) }
        fn count() { for i in 0..8 { print("LINE") } }
        `.replace("LINE", line),
    )
    write_file("checks.txt", "safe() == \"failed\"\ncount() == nothing\nsafe() == \"failed\"\n")
    expect run_command("budi.gil --checks checks.txt") == CommandResult {
      stdout: "== Pupil budi ==\n" + "| {line}\n".repeat(8) + `
        done

        == Checks ==
        check 1, safe(): passed by 1 of 1
        check 2, count(): passed by 1 of 1
        check 3, safe(): passed by 1 of 1

        Pupil           Result  Passed        Steps  Peak cells
        budi            done       3/3          139         200
        (whole lesson)  done                    254         264
        (allowed)                       100,000,000   4,000,000

        `,
    }
  })
}
