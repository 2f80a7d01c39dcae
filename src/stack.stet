// A computation's variables and temporary values. Every change is charged to the meter before it's
// made, so an operation that finds no room leaves no trace, and can be tried again later.
import ./meter { Meter }
import ./value { Value }

// A value, and the cells that it's charged for here.
pub data Slot { value: Value, cells: Int } where cells >= 1

pub fn Slot.owned(take value: Value) -> Slot { Slot { cells: value.cells(), value } }

// Takes one cell. This is only for a value that's paid for elsewhere for as long as the slot lasts,
// such as a variable's value in an expression or an argument, or a constant in the source.
pub fn Slot.borrowed(take value: Value) -> Slot { Slot { value, cells: 1 } }

pub fn Slot.is_borrowed(self) -> Bool { @cells < @value.cells() }

// The operation can't go on until it has more steps, or else room for `wanted` more cells.
pub data Stalled { wanted: Int }

pub type Stack {
  pub readonly slots: List<Slot> = [],
  pub readonly cells: Int = 0,
  longest: Int = 0,  // the most slots since spare capacity was last given back
}
  claim @cells == @slots.sum(slot => slot.cells)

// The caller has to charge for the new stack's cells.
pub fn Stack.of(values: [Value]) -> Stack {
  slots = values.map(value => Slot.owned(value))
  Stack { cells: slots.sum(slot => slot.cells), longest: slots.size, slots }
}

// Returns the value that has `depth` others above it.
pub fn Stack.peek(self, depth: Int) -> read Value { @slots[@slots.size - 1 - depth].value }

pub fn Stack.top_values(self, count: Int) -> List<Value> {
  @slots[@slots.size - count..].map(slot => slot.value)
}

fn cells_in_top(slots: [Slot], count: Int) -> Int {
  slots[slots.size - count..].sum(slot => slot.cells)
}

// Replaces the top `count` slots with one. `elsewhere` is what the same operation adds to the
// computation's storage outside this stack, or frees if it's negative.
pub fn Stack.replace(
  edit self,
  edit meter: Meter,
  count: Int,
  take slot: Slot,
  elsewhere: Int = 0,
) {
  require 0 <= count <= @slots.size

  claim meter.clock == old meter.clock
  claim if succeeds {
    meter.cells - old meter.cells == @cells - old @cells + elsewhere
  }

  claim if succeeds {
    @slots == (old @slots)[..(old @slots).size - count] + [old slot]
  }

  claim if fails { identical(self, old self) and identical(meter, old meter) }

  // It asks for just the cells that it needs, and goes ahead whenever they fit.
  spec needed = (old slot).cells - cells_in_top(old @slots, count) + elsewhere
  claim succeeds == (old meter).has_room(needed)
  claim if fails Stalled(stalled) {
    stalled.wanted == needed
  } else {
    meter.cells == old meter.cells + needed
  }

  growth = slot.cells - cells_in_top(@slots, count)
  if not meter.hold(growth + elsewhere) { fail Stalled { wanted: growth + elsewhere } }
  @slots.truncate(@slots.size - count)
  @slots.push(slot)
  @cells += growth
  @longest = max(@longest, @slots.size)
}

pub fn Stack.drop(edit self, edit meter: Meter, count: Int) {
  require 0 <= count <= @slots.size

  claim meter.clock == old meter.clock
  claim meter.cells - old meter.cells == @cells - old @cells
  claim @slots == (old @slots)[..(old @slots).size - count]

  freed = cells_in_top(@slots, count)
  if not meter.hold(-freed) { panic("giving storage back needs no room") }
  @slots.truncate(@slots.size - count)
  @cells -= freed
}

// Drops the top `count` slots, and changes the value at `index`, which will then take `cells`.
pub fn Stack.update(
  edit self,
  edit meter: Meter,
  count: Int,
  index: Int,
  cells: Int,
  change: nonblocking fn(edit Value),
) {
  require 0 <= count and 0 <= index < @slots.size - count

  claim meter.clock == old meter.clock
  claim meter.cells - old meter.cells == @cells - old @cells
  claim if fails { identical(self, old self) and identical(meter, old meter) }

  // It asks for just the cells that it needs, and goes ahead whenever they fit.
  spec needed = cells - (old @slots)[index].cells - cells_in_top(old @slots, count)
  claim succeeds == (old meter).has_room(needed)
  claim if fails Stalled(stalled) {
    stalled.wanted == needed
  } else {
    @cells == old @cells + needed
  }

  growth = cells - @slots[index].cells - cells_in_top(@slots, count)
  if not meter.hold(growth) { fail Stalled { wanted: growth } }
  @slots.truncate(@slots.size - count)
  change(edit @slots[index].value)
  @slots[index].cells = cells
  @cells += growth
}

// Gives back memory that the stack no longer uses, and so isn't charged for. Returns whether there
// was enough of it to be worth the work.
pub fn Stack.trim(edit self) -> Bool {
  if @longest <= 4 * @slots.size + 16 { return false }
  @slots.shrink_to_fit()
  @longest = @slots.size
  true
}
