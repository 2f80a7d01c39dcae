// Calling a variable that holds a function reaches that function, even if it's named like a builtin
// (rule 12).
import server/scenarios { CommandResult, run_command, write_file }
import ./classroom { lesson, transcript }
import ./code { Primitive, Service }
import ./computation { answer }
import ./main { with_command }
import ./samples

test "a variable that's named like a builtin is called if it holds a function" with scenarios {
  with_command(() => {
    write_file(
      "class/ani.gil",
      `
        fn f(x) { return 7 }
        fn g(random) { return random(3) }
        print(g(f))
        print(g(0))
        `,
    )
    write_file(
      "class/budi.gil",
      `
        fn six() { return 6 }
        fn play(random) { return random() }
        print(play(six))
        print(random(100))
        `,
    )
    write_file(
      "class/citra.gil",
      `
        fn f(x) { return [x, x, x] }
        let len = f
        print(len("ab"))
        len = 5
        print(len("ab"))
        `,
    )
    expect run_command("class") == CommandResult {
      stdout: `
        == Pupil ani ==
        | 7
        | 1
        done

        == Pupil budi ==
        | 6
        | 71
        done

        == Pupil citra ==
        | ["ab", "ab", "ab"]
        | 2
        done

        Pupil           Result        Steps  Peak cells
        ani             done             21          38
        budi            done             16          37
        citra           done             22          47
        (whole lesson)  done            262         199
        (allowed)               100,000,000   4,000,000

        `,
    }
  })
}

test "if it holds anything else, the builtin is called at its usual cost" with scenarios {
  with_command(() => {
    write_file(
      "ani.gil",
      `
        let random = 0
        random = random(6)
        let text = "a"
        for len in ["xyz"] { print(random, text(random) + text, len(len)) }
        `,
    )
    expect run_command("ani.gil") == CommandResult {
      stdout: `
        == Pupil ani ==
        | 1 1a 3
        done

        Pupil           Result        Steps  Peak cells
        ani             done             28          49
        (whole lesson)  done            143         113
        (allowed)               100,000,000   4,000,000

        `,
    }
  })
}

test "calls of a variable that's named like a builtin" {
  (source, expected) = each(
    (`let text = 1; return text(text)`, `"1"`),
    (`fn len(a) { return 7 }; return len([])`, "7"),
    (`let len = 1; if false { len(1, 2) }; return 3`, "3"),
    (`let len = 1; return len(1, 2)`, "line 1: 'len' takes 1 argument, but got 2"),
    (`let start = 1; start()`, "line 1: 'start' takes at least 1 argument, but got 0"),
    (`let len = 1; return len(1 / 0, 2)`, "line 1: can't divide by zero"),
    (`let len = "ab"; len(len); return len`, `"ab"`),
    (`let len = "ab"; len(len) + 1`, "line 1: nothing is done with this value"),
    (`if true { let len = f }; return len("ab")`, "2"),
    (`if true { let len = f }; len("ab")`, "line 1: nothing is done with this value"),
    (`let push = f; let pop = f; let a = [1]; push(a, 2); pop(a); return a`, "[1]"),
    (`let pop = f; return pop([1])`, "line 1: 'pop' gives no value, so it needs a line of its own"),
    (
      `fn len(a) {}; let len = 1; return len("ab")`,
      "line 1: expected a function, but got a number",
    ),
  )

  expect answer(`fn f(a) { return 7 }; ` + source) == expected
}

test "a function named random hides the builtin, but a variable that holds a number doesn't" {
  expect transcript(`print(random()); fn random() { return 4 }`) == "4\n"
  expect transcript(`let random = random(100); print(random, random(100))`) == "71 94\n"
}

// The builtins that a variable can stand in for.
fn callable_names() -> List<Text> {
  names: List<Text> = Service.all.map(service => "{service.name}")
  names + [Primitive.len, Primitive.text].map(primitive => "{primitive.name}")
}

// This policy prints what an owner sees of a program before each of its steps.
const watcher = `
  let p = pupils[0]
  while status(p) == "needs steps" { print(line(p), memory(p)); run(p, 1, 999) }
  `

test "a variable that holds a function is called in the same way, whatever its name" {
  name = each(callable_names())
  arguments = each("", "1", "\n[2],\n1 / 0", "1, 2, 3", "NAME(1, 2, 3), NAME, 3")
  use = each(
    `let NAME = f; return NAME(ARGUMENTS)`,
    `fn g(NAME) { NAME(ARGUMENTS); return [NAME(ARGUMENTS)[0]] }; return g(f)`,
    `for NAME in [f, h] { NAME(ARGUMENTS) }`,
    `let NAME = 0; NAME = h; return NAME(ARGUMENTS)`,
  )
  source =
    `fn f(a, b, c) { return [c, b, a] }; fn h() {}` + "\n" + use.replace("ARGUMENTS", arguments)
  expect lesson(watcher, [source.replace("NAME", name)])
    == lesson(watcher, [source.replace("NAME", "plain")])
}

test "a variable that holds anything else makes no difference to the builtin" {
  name = each(callable_names())
  count = if Service.from_name(name) is some(service) { service.arguments.least() } else { 1 }
  arguments = [each("t", "f", "6", "\n\"abc\""), "9", "99"].first_items(count).join(", ")
  source = "fn f() \{}; fn g(NAME, t) \{ return {name}({arguments}\n) }\n"
    + "return g({each("0", "[f]")}, start(f))"
  expect lesson(watcher, [source.replace("NAME", name)])
    == lesson(watcher, [source.replace("NAME", "plain")])
}

test "a random program fares the same if its variables are named like the builtins it calls" (
  seed: Int,
) {
  source = samples.program(seed)
  names = callable_names()
  (alike, plain) =
    (names.join(" = 0; let "), names.map(name => name.upper_ascii()).join(" = 0; let "))
  outcomes = [alike, plain].map(declared => {
    declaring = source.replace("let tasks =", "let {declared} = 0; let tasks =")
    lesson(`run(pupils[0], 3000, 1500)`, [declaring]).pupils[0]
  })

  expect outcomes[0] == outcomes[1]
}

test "an owner sees the line of each step, whichever of the two is called" with scenarios {
  with_command(() => {
    write_file(
      "ani.gil",
      `
        fn f(x) { return 7 }
        let len = f
        len(
          "ab")
        len = 0
        print(len(
          "ab"))
        len(1,
          2)
        `,
    )
    write_file(
      "turns.gil",
      `
        let p = pupils[0]
        let lines = []
        while status(p) == "needs steps" { push(lines, line(p)); run(p, 1, 100) }
        print(lines)
        `,
    )
    expect run_command("ani.gil --policy turns.gil") == CommandResult {
      stdout: `
        == Pupil ani ==
        | 2
        failed at line 9: 'len' takes 1 argument, but got 2

        == Teacher ==
        | [2, 2, 3, 4, 4, 1, 1, 4, 5, 5, 7, 7, 7, 7, 8, 9, 9]
        done

        Pupil           Result        Steps  Peak cells
        ani             failed           17          37
        (whole lesson)  done            292          99
        (allowed)               100,000,000   4,000,000

        `,
    }
  })
}
