import server/scenarios { CommandResult, run_command, write_file }
import ./main { with_command }

fn numbers(cells: Int) -> Value { Value.of_list(List.filled(cells - 2, Value.nothing)) }

// Returns the cells of each name and value that's listed.
fn sizes(bindings: [(Int, Int)], held: Int) -> List<(Int, Int)> {
  given = bindings.map(((name, value)) => Binding { name: numbers(name), value: numbers(value) })
  :list(listed) = pairs(given, held) else panic("the pairs are a list")
  List.filled_by(listed.size(), at => {
    :list(pair) = listed.at(at) else panic("a pair is a list")
    (pair.at(0).cells(), pair.at(1).cells())
  })
}

test sizes {
  [], 1                             => []
  [(3, 1200), (3, 2)], 100          => [(3, 1200), (3, 2)]
  [(3, 1201), (3, 1200)], 100       => [(3, 3), (3, 1200)]
  [(3, 600), (3, 600), (4, 4)], 100 => [(3, 600), (3, 600), (3, 3)]
  [(1201, 50)], 100                 => [(3, 50)]
}

test "an owner pays for the list, which leaves out what there's no room for" with scenarios {
  with_command(() => {
    write_file(
      "ani.gil",
      `
        fn spin(a, b, c, d) { while true {} }
        fn share() {
          let items = []
          for i in 0..1500 { push(items, i) }
          spin(items, items, items, 1)
        }
        let task = start(share)
        run(task, 9000, 2000)
        let seen = variables(task)
        print(memory(task), len(seen[0][1]), len(seen[1][1]), seen[2], seen[3])
        `,
    )
    expect run_command("ani.gil") == CommandResult {
      stdout: `
        == Pupil ani ==
        | 1540 1500 1500 ["c", "<large>"] ["d", 1]
        done

        Pupil           Result        Steps  Peak cells
        ani             done          9,063       4,611
        (whole lesson)  done          9,178       4,675
        (allowed)               100,000,000   4,000,000

        `,
    }
  })
}
