// How the command finds, limits and names the pupils' files. One that can't be used fails only its
// own pupil (rule 1). roster.tests tries more kinds of file, without the command.
import file_details
import io
import sim
import system
import server/scenarios { CommandResult, run_command, write_file }
import ./main { small_class, with_command }

// Citra's carriage returns don't end her comment.
test "a folder's pupils are just its own files that end in .gil, hidden or not" with scenarios {
  with_command(() => {
    write_file("7a/._ani.gil", "")
    write_file("7a/BUDI.GIL", "print(2)\n")
    write_file("7a/ani.gil", "print(1)\n")
    write_file("7a/citra.gil", "# Tugas\rprint(3)\r")
    write_file("7a/old/eko.gil", "print(5)\n")
    write_file("7b/ani.gil", "print(4)\n")
    write_file("7c/dewi.gil.txt", "print(6)\n")
    expect run_command("7a 7b 7c") == CommandResult {
      stdout: `
        == Pupil ._ani ==
        done

        == Pupil 7a/ani.gil ==
        | 1
        done

        == Pupil citra ==
        done

        == Pupil 7b/ani.gil ==
        | 4
        done

        Pupil           Result        Steps  Peak cells
        ._ani           done              2          34
        7a/ani.gil      done              5          35
        citra           done              2          34
        7b/ani.gil      done              5          35
        (whole lesson)  done            261         228
        (allowed)               100,000,000   4,000,000

        `,
    }
  })
}

test "neither the checks nor the policy is taken for a pupil, even by name" with scenarios {
  places = each("class", "class/ani.gil class/budi.gil ./class/checks.gil class/turns.gil")
  with_command(small_class, () => {
    write_file("class/checks.gil", "program == [1]")
    write_file("class/turns.gil", "run(pupils[0], 99, 99)")
    result = run_command("{places} --checks class/checks.gil --policy class/turns.gil")
    expect result.exit_code == 0 and result.stdout.contains("check 1, program: passed by 1 of 2\n")
  })
}

test "files with the same name are told apart" with scenarios {
  with_command(small_class, () => {
    write_file("ani.gil", "")
    report = run_command("class/ ani.gil --steps 999").stdout
    expect report.lines().filter(line => line.starts_with("=="))
      == ["== Pupil class/ani.gil ==", "== Pupil budi ==", "== Pupil ani.gil =="]
  })
}

test "a file's name can't forge a row, a classmate's name or a line that the policy prints"
    with scenarios {
  with_command(small_class, () => {
    for name in ["(whole lesson)", "ani.gil", "x\nbudi"] { write_file("class/{name}.gil", "") }
    write_file("ani.gil", "")
    write_file("turns", "for pupil in pupils \{ print(name(pupil)) }")
    report = run_command("class ani.gil --policy turns --steps 999 --memory 999").stdout
    expect report.cut_text("== Teacher ==\n").1 == `
      | (whole lesson)
      | class/ani.gil
      | class/ani.gil.gil
      | budi
      | x�budi
      | ani.gil
      done

      Pupil              Result     Steps  Peak cells
      "(whole lesson)"   never ran      0          33
      class/ani.gil      never ran      0          33
      class/ani.gil.gil  never ran      0          33
      budi               never ran      0          33
      "x\u{fffd}budi"    never ran      0          33
      ani.gil            never ran      0          33
      (whole lesson)     done          46         264
      (allowed)                       999         999

      `
  })
}

// Returns a program of exactly `bytes` bytes: the line, and then a comment.
fn padded(line: Str, bytes: Int) -> Text { "{line}\n#{"x".repeat(bytes - line.size - 3)}\n" }

test "however small the lesson, a file may have 10,000 bytes" with scenarios {
  with_command(small_class, () => {
    write_file("class/ani.gil", `print("Halo")`)
    write_file("class/budi.gil", padded(`print("fits")`, 10_000))
    write_file("class/citra.gil", padded(`print("é")`, 10_001))
    expect run_command("class --memory 10000") == CommandResult {
      stdout: `
        == Pupil ani ==
        | Halo
        done

        == Pupil budi ==
        | fits
        done

        == Pupil citra ==
        failed: the file has more than 10,000 bytes; see --memory

        Pupil           Result        Steps  Peak cells
        ani             done              5          35
        budi            done              5          35
        citra           failed            0          32
        (whole lesson)  done            213         185
        (allowed)               100,000,000      10,000

        `,
    }
  })
}

test "a pupil's file may have their share of --memory, and the policy's more" with scenarios {
  with_command(small_class, () => {
    policy = `for p in pupils { print(name(p), run(p, 100, 100)) }`
    write_file("class/ani.gil", `print("Halo")`)
    write_file("class/budi.gil", padded(`print("fits")`, 12_000))
    write_file("class/citra.gil", padded(`print("too long")`, 12_001))
    write_file("class/turns.gil", padded(policy, 12_500))
    expect run_command("class --memory 36002 --policy class/turns.gil") == CommandResult {
      stdout: `
        == Pupil ani ==
        | Halo
        done

        == Pupil budi ==
        | fits
        done

        == Pupil citra ==
        failed: the file has more than 12,000 bytes; see --memory

        == Teacher ==
        | ani done
        | budi done
        | citra failed
        done

        Pupil           Result        Steps  Peak cells
        ani             done              5          35
        budi            done              5          35
        citra           failed            0          32
        (whole lesson)  done             50         157
        (allowed)               100,000,000      36,002

        `,
    }
  })
}

test "a file that isn't text only fails its pupil" with scenarios {
  with_command(small_class, () => {
    write_file("class/budi.gil", [u8(255)])
    result = run_command("class")
    expect result.exit_code == 0 and result.stdout.contains("| Halo 42")
    expect result.stdout.contains("== Pupil budi ==\nfailed: the file isn't UTF-8 text\n")
  })
}

test "a pupil's link to itself fails only them, in their place" with scenarios {
  with_command(() => {
    write_file("class/ani/ani.gil", "print(1)")
    file_details.make_symlink("budi", "class/budi")
    write_file("class/citra/citra.gil", "print(3)")
    result = run_command("class/ani class/budi class/citra")
    expect result.exit_code == 0 and result.stdout.starts_with(`
      == Pupil ani ==
      | 1
      done

      == Pupil budi ==
      failed: can't read class/budi: the path or the operation is invalid

      == Pupil citra ==
      | 3
      `)
  })
}

test "a file or a folder that's swapped with a pipe, at any moment, only fails its pupil"
    with scenarios {
  (arguments, swapped) = each(
    ("class/ani.gil class/budi.gil", "class/budi.gil"),
    ("class", "class/budi.gil"),
    ("class/ani.gil budi", "budi"),
  )
  operation = each(1..=50)
  with_command(small_class, () => {
    write_file("class/budi.gil", "")
    write_file("budi/budi.gil", "")
    file_details.make_pipe("pipe", 0o644)
    (result, swap) = sim.pause_at_file_operation(
      operation,
      1m,
      () => run_command(arguments),
      _ => io.swap("pipe", system.any_path(swapped)),
    )

    if operation == 50 { expect swap is none }  // So no moment was left out.
    expect result.exit_code == 0 and result.stdout.starts_with("== Pupil ani ==\n| Halo 42\n")
    expect result.stdout.contains("== Pupil budi ==\ndone\n")
      or result.stdout.contains("== Pupil budi ==\nfailed: can't read ")
  })
}
