fn numbers(cells: Int) -> Value { Value.of_list(List.filled(cells - 2, Value.nothing)) }

// Returns the cells of each name and value that's listed.
fn sizes(bindings: [(Int, Int)], held: Int) -> List<(Int, Int)> {
  given = bindings.map(((name, value)) => Binding { name: numbers(name), value: numbers(value) })
  :list(listed) = pairs(given, held) else panic("the pairs are a list")
  List.filled_by(listed.size(), at => {
    :list(pair) = listed.at(at) else panic("a pair is a list")
    (pair.at(0).cells(), pair.at(1).cells())
  })
}

test sizes {
  [], 1                             => []
  [(3, 1200), (3, 2)], 100          => [(3, 1200), (3, 2)]
  [(3, 1201), (3, 1200)], 100       => [(3, 3), (3, 1200)]
  [(3, 600), (3, 600), (4, 4)], 100 => [(3, 600), (3, 600), (3, 3)]
  [(1201, 50)], 100                 => [(3, 50)]
}
