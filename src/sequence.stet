// A list whose copies share their structure, as a tree with the items in its leaves.
//
// Copying one takes constant time, and changing a copy only rebuilds the path to one item. That is
// what lets the language charge a single step for either, however long the list is.

const branch_bits = 4
const branch_size = 1 << branch_bits

type Node<T: Copy + Owned> = leaf(List<T>) | branch(List<Frozen<Node<T>>>)

// `shift` is the number of an index's bits that the nodes below the root use.
pub type Sequence<T: Copy + Owned> { pub readonly size: Int, shift: Int, root: Frozen<Node<T>> }

pub fn Sequence.new<T: Copy + Owned>() -> Sequence<T> {
  Sequence { size: 0, shift: 0, root: Frozen.of(Node<T>.leaf([])) }
}

fn position(index: Int, shift: Int) -> Int { (index >> shift) & (branch_size - 1) }

fn item_in<T: Copy + Owned>(node: Node<T>, shift: Int, index: Int) -> read T {
  match node {
    :leaf(items) => items[position(index, shift)]
    :branch(nodes) => item_in(nodes[position(index, shift)].value, shift - branch_bits, index)
  }
}

pub fn Sequence.at(self, index: Int) -> read T {
  require 0 <= index < @size

  item_in(@root.value, @shift, index)
}

fn change_in<T: Copy + Owned>(
  edit shared: Frozen<Node<T>>,
  shift: Int,
  index: Int,
  change: nonblocking fn(edit T),
) {
  at = position(index, shift)
  shared.edit_value(node => match edit node {
    :leaf(items) => change(edit items[at])
    :branch(nodes) => change_in(edit nodes[at], shift - branch_bits, index, change)
  })
}

pub fn Sequence.change_at(edit self, index: Int, change: nonblocking fn(edit T)) {
  require 0 <= index < @size

  change_in(edit @root, @shift, index, change)
}

fn push_in<T: Copy + Owned>(edit shared: Frozen<Node<T>>, shift: Int, index: Int, item: T) {
  at = position(index, shift)
  shared.edit_value(node => match edit node {
    :leaf(items) => items.push(item)
    :branch(nodes) => {
      if at == nodes.size {
        nodes.push(Frozen.of(if shift == branch_bits { Node<T>.leaf([]) } else { :branch([]) }))
      }

      push_in(edit nodes[at], shift - branch_bits, index, item)
    }
  })
}

pub fn Sequence.push(edit self, item: T) {
  if @size == branch_size << @shift {
    @root = Frozen.of(Node<T>.branch([@root]))
    @shift += branch_bits
  }

  push_in(edit @root, @shift, @size, item)
  @size += 1
}

// Spare capacity is given back, since a program is only charged for the items that it still has.
fn pop_in<T: Copy + Owned>(edit shared: Frozen<Node<T>>, shift: Int, index: Int) {
  shared.edit_value(node => match edit node {
    :leaf(items) => {
      items.pop()
      items.shrink_to_fit()
    }
    :branch(nodes) => if index % (1 << shift) == 0 {
      _ = nodes.pop()
    } else {
      pop_in(edit nodes[position(index, shift)], shift - branch_bits, index)
    }
  })
}

pub fn Sequence.remove_last(edit self) {
  require @size > 0

  @size -= 1
  pop_in(edit @root, @shift, @size)
  if @root.value is :branch([only]) {
    @root = only
    @shift -= branch_bits
  }
}
