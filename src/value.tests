// A plain tree, to compare values with.
type Tree = leaf(Bool) | node(List<Tree>)

fn value_of(tree: Tree) -> Value {
  match tree {
    :leaf(truth) => :truth(truth)
    :node(trees) => Value.of_list(trees.map(value_of))
  }
}

fn text_of(tree: Tree) -> Text {
  match tree {
    :leaf(truth) => "{truth}"
    :node(trees) => "[{trees.map(text_of).join(", ")}]"
  }
}

fn cells_of(tree: Tree) -> Int {
  match tree {
    :leaf(_) => 1
    :node(trees) => 2 + trees.sum(cells_of)
  }
}

test "values compare, print and count as plain trees do" (a: Tree, b: Tree) {
  expect value_of(a).equals(value_of(a))
  expect value_of(a).equals(value_of(b)) == (a == b)
  expect value_of(a).written() == text_of(a)
  expect value_of(a).cells() == cells_of(a)
}

test "an excerpt is the start of the whole, and says whether there's more" (tree: Tree) {
  whole = text_of(tree)
  for limit in 0..=whole.size + 1 {
    expect value_of(tree).excerpt(limit)
      == Excerpt { text: whole.first_bytes(limit), is_cut: limit < whole.size }
  }
}

test "a text is quoted only inside a list" {
  text = Value.of_text("a \"b\"\n\\")
  expect text.display() == "a \"b\"\n\\" and text.cells() == 3
  expect Value.of_list([text, :nothing]).display() == `["a \"b\"\n\\", nothing]`
}

test "lists can nest more deeply than the machine's stack" {
  var value = Value.of_list([])
  for _ in 1..200_000 { value = Value.of_list([value]) }
  expect value.equals(value) and not value.equals(Value.of_list([value]))
  expect value.written() == "[".repeat(200_000) + "]".repeat(200_000)
}
