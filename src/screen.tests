// How the command breaks long lines (rule 7). report.tests tries that on generated text.
import server/scenarios { CommandResult, run_command, write_file }
import ./main { with_command }

test "a long line can't put a pupil's words where a verdict would be" with scenarios {
  gap = " ".repeat(78)
  with_command(() => {
    write_file("budi.gil", "print(\"{gap}done, with the answer 42\")\nwhile true \{}\n")
    result = run_command("budi.gil --steps 10000")
    expect result == CommandResult {
      stdout: """
        == Pupil budi ==
        | {gap}
        + done, with the answer 42
        out of steps at line 2

        Pupil           Result         Steps  Peak cells
        budi            out of steps   8,775          47
        (whole lesson)  done           8,895         114
        (allowed)                     10,000   4,000,000

        """,
    }

    expect run_command("budi.gil --steps 10000 --width 0")
      == CommandResult { stdout: result.stdout.replace("\n+ ", "") }
  })
}

test "nor can a long name, which leaves classmates' rows as they were" with scenarios {
  long = "b".repeat(71)
  with_command(() => {
    write_file("7b/ani.gil", `print("Halo")`)
    write_file("7b/{long}done.gil", "return 1 / 0")
    write_file("7b/{"c".repeat(41)}.gil", "")
    expect run_command("7b") == CommandResult {
      stdout: """
        == Pupil ani ==
        | Halo
        done

        == Pupil {long}
        + done ==
        failed at line 1: can't divide by zero

        == Pupil ccccccccccccccccccccccccccccccccccccccccc ==
        done

        Pupil           Result        Steps  Peak cells
        ani             done              5          35
        {long}done  fai
        + led            3          35
        ccccccccccccccccccccccccccccccccccccccccc  done              2          34
        (whole lesson)  done            213         185
        (allowed)               100,000,000   4,000,000

        """,
    }
  })
}

test "at the least width, tabs and accents count for more, and the table is broken too"
    with scenarios {
  with_command(() => {
    write_file(
      "ani.gil",
      """
        print("123456789012345678")
        print("1234567890123456789")
        print("a\tb\tc")
        print("aééééééééé")
        print()
        return "selamat pagi semuanya"
        """,
    )
    lines = [
      "== Pupil ani ==",
      "| 123456789012345678",
      "| 123456789012345678",
      "+ 9",
      "| a\tb\t",
      "+ c",
      "| aéééééééé",
      "+ é",
      "|",
      "done, with the answe",
      "+ r \"selamat pagi se",
      "+ muanya\"",
      "",
      "Pupil           Resu",
      "+ lt        Steps  P",
      "+ eak cells",
      "ani             done",
      "+              19   ",
      "+        48",
      "(whole lesson)  done",
      "+             134   ",
      "+       115",
      "(allowed)           ",
      "+     100,000,000   ",
      "+ 4,000,000",
      "",
    ]
    expect run_command("ani.gil --width 20") == CommandResult { stdout: lines.join("\n") }
  })
}

test "breaking changes neither what --show counts nor what a policy reads" with scenarios {
  with_command(() => {
    write_file("ani.gil", `print("abcdefghijklmnopqrstuvwxyz")`)
    write_file("turns", `run(pupils[0], 99, 99); print(len(output(pupils[0])))`)
    report = run_command("ani.gil --policy turns --width 20 --show 27").stdout
    expect report.contains("| abcdefghijklmnopqr\n+ stuvwxyz\ndone\n\n== Teacher ==\n| 27\n")
  })
}
