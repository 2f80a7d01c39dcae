// What `random` gives (rule 10), and whose sequence it draws from.
// With the default seed, `random(100)` gives 71, 94, 86, 37, 41 and 83.
import server/scenarios { CommandResult, run_command, write_file }
import ./classroom { lesson, transcript }
import ./main { with_command }

// The C++ standard gives this value for minstd_rand, which is the same sequence.
test "the 10,000th value from a seed of 1" {
  var dice = Dice.new(1)
  for _ in 0..10_000 { _ = dice.roll(6) }
  expect dice.current == 399_268_537
}

test "a number of sides that's out of range is a mistake, and draws nothing" {
  sides = each(Int.min_value(), -6, 0, 1_000_001, Int.max_value())
  var dice = Dice.new(7)
  expect dice.roll(sides) fails value.Mistake { .. }
  expect dice.current == 7
}

test "a pupil rolls dice, unless they have a function named random" with scenarios {
  with_command(() => {
    write_file(
      "class/ani.gil",
      `
        let rolls = []
        for i in 0..8 { push(rolls, random(6) + 1) }
        print(rolls)
        `,
    )
    write_file(
      "class/budi.gil",
      `
        fn random(n) { return 99 }
        print(random(6))
        `,
    )
    expect run_command("class") == CommandResult {
      stdout: `
        == Pupil ani ==
        | [2, 1, 1, 2, 2, 6, 6, 6]
        done

        == Pupil budi ==
        | 99
        done

        Pupil           Result        Steps  Peak cells
        ani             done             69          48
        budi            done              9          36
        (whole lesson)  done            237         154
        (allowed)               100,000,000   4,000,000

        `,
    }
  })
}

test "the largest seed, and the most and fewest sides" with scenarios {
  with_command(() => {
    write_file("class/ani.gil", `print(random(1_000_000), random(1), random(1_000_000))`)
    expect run_command("class --seed 2147483646") == CommandResult {
      stdout: `
        == Pupil ani ==
        | 435376 0 88761
        done

        Pupil           Result        Steps  Peak cells
        ani             done             10          36
        (whole lesson)  done            125         102
        (allowed)               100,000,000   4,000,000

        `,
    }
  })
}

test "mistakes with random" with scenarios {
  with_command(() => {
    write_file("class/ani.gil", `print(random(0))`)
    write_file("class/budi.gil", `print(random(1_000_001))`)
    write_file(
      "class/citra.gil",
      `
        print("mulai")
        print(random("6"))
        `,
    )
    write_file("class/dewi.gil", `print(random(-6))`)
    expect run_command("class") == CommandResult {
      stdout: `
        == Pupil ani ==
        failed at line 1: expected a number from 1 to 1,000,000, but got 0

        == Pupil budi ==
        failed at line 1: expected a number from 1 to 1,000,000, but got 1000001

        == Pupil citra ==
        | mulai
        failed at line 2: expected a number, but got a text

        == Pupil dewi ==
        failed at line 1: expected a number from 1 to 1,000,000, but got -6

        Pupil           Result        Steps  Peak cells
        ani             failed            2          34
        budi            failed            2          34
        citra           failed            5          35
        dewi            failed            3          34
        (whole lesson)  done            259         226
        (allowed)               100,000,000   4,000,000

        `,
    }
  })
}

test "tasks share their program's dice, and only a mistake leaves no draw behind" with scenarios {
  with_command(() => {
    write_file(
      "class/ani.gil",
      `
        fn player(n) { return [random(n), random(n)] }
        print(random(100))
        let a = start(player, 100)
        let b = start(player, 100)
        let c = start(player, 0)
        run(b, 100, 100)
        print(answer(b))
        discard(b)
        run(c, 100, 100)
        print(problem(c))
        run(a, 100, 100)
        print(answer(a))
        print(random(100))
        `,
    )
    expect run_command("class") == CommandResult {
      stdout: `
        == Pupil ani ==
        | 71
        | [94, 86]
        | expected a number from 1 to 1,000,000, but got 0
        | [37, 41]
        | 83
        done

        Pupil           Result        Steps  Peak cells
        ani             done             94         146
        (whole lesson)  done            209         210
        (allowed)               100,000,000   4,000,000

        `,
    }
  })
}

test "a task draws only when it has paid for the call, which needs no more storage" {
  source = `
    fn roll() { return random(100) }
    let task = start(roll)
    print(run(task, 1, 34), random(100), run(task, 1, 34), random(100))
    print(run(task, 1, 34), answer(task))
    `
  expect transcript(source) == "needs steps 71 needs steps 86\ndone 94\n"
}

test "the policy and each pupil roll their own dice, however their turns are mixed" {
  policy = `for round in 0..3 { print(random(100)); for p in pupils { run(p, 4, 99) } }`
  source = `print(random(100)); print(random(100)); print(random(100))`
  result = lesson(policy, [source, source])
  for outcome in result.pupils + [result.teacher] { expect outcome.output == "71\n94\n86\n" }
}

test "a pupil's function rolls the dice of the policy that calls or starts it" {
  policy = `
    run(pupils[0], 99, 99)
    let roll = answer(pupils[0])
    roll()
    run(start(roll), 99, 99)
    `
  source = `fn roll() { print(random(100)) }; roll(); return roll`
  expect lesson(policy, [source]).teacher.output == "71\n94\n"
}

test "a policy can shuffle the turns" with scenarios {
  with_command(() => {
    write_file("class/ani.gil", `print("Halo")`)
    write_file("class/budi.gil", `print("Halo")`)
    write_file("class/citra.gil", `print("Halo")`)
    write_file(
      "turns.gil",
      `
        let waiting = pupils
        while len(waiting) > 0 {
          let at = random(len(waiting))
          print(name(waiting[at]), run(waiting[at], 100, 100))
          waiting[at] = waiting[len(waiting) - 1]
          pop(waiting)
        }
        `,
    )
    expect run_command("class --policy turns.gil --seed 2027") == CommandResult {
      stdout: `
        == Pupil ani ==
        | Halo
        done

        == Pupil budi ==
        | Halo
        done

        == Pupil citra ==
        | Halo
        done

        == Teacher ==
        | citra done
        | ani done
        | budi done
        done

        Pupil           Result        Steps  Peak cells
        ani             done              5          35
        budi            done              5          35
        citra           done              5          35
        (whole lesson)  done            126         157
        (allowed)               100,000,000   4,000,000

        `,
    }
  })
}

test "a check can roll dice" with scenarios {
  with_command(() => {
    write_file(
      "class/ani.gil",
      `
        fn double(n) { return n * 2 }
        fn dice() { return [random(6) + 1, random(6) + 1] }
        `,
    )
    write_file(
      "class/budi.gil",
      `
        fn double(n) { return n + n }
        fn dice() { return [6, 6] }
        `,
    )
    write_file(
      "checks.txt",
      `
        double(4) == 8
        dice() == [2, 1]
        `,
    )
    expect run_command("class --checks checks.txt") == CommandResult {
      stdout: `
        == Pupil ani ==
        done

        == Pupil budi ==
        check 2, dice(): gave [6, 6], not [2, 1]
        done

        == Checks ==
        check 1, double(4): passed by 2 of 2
        check 2, dice(): passed by 1 of 2

        Pupil           Result  Passed        Steps  Peak cells
        ani             done       2/2           32          70
        budi            done       1/2           26          70
        (whole lesson)  done                    217         176
        (allowed)                       100,000,000   4,000,000

        `,
    }
  })
}

// 2027 * 48271 is 97,845,317.
test "the seed reaches the policy and every check" with scenarios {
  with_command(() => {
    write_file("class/ani.gil", "return random(1000)")
    write_file("checks.txt", "program == 317\nprogram == 317")
    write_file("turns.gil", "run(pupils[0], 99, 99); print(random(1000))")
    result = run_command("class --checks checks.txt --policy turns.gil --seed 2027")
    expect result.stdout.contains("== Teacher ==\n| 317\n") and result.stdout.contains(" 2/2 ")
  })
}
