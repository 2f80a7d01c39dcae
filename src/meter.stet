// Counts steps and storage against a chain of nested allowances.
//
// Each running computation has a level, from the teacher at level 0 down to the one that is taking
// steps. There is one clock and one count of cells for all of them, and each level remembers where
// those stood when it was entered. So a charge reaches every ancestor at once, and takes the same
// time however deep the chain is.

// What an owner grants: this many more steps, and this many cells of storage in all.
pub data Allowance { steps: Int, cells: Int } where steps >= 0 and cells >= 0

// What a computation and its descendants used, from entering a level until leaving it.
pub data Usage { steps: Int, cells: Int, peak_cells: Int, rest: Allowance }

pub type Resource = steps | memory

// The level that has to pause, and what it lacks.
pub data Shortage { level: Int, resource: Resource }

type Level {
  allowance: Allowance,
  entered_at: Int,     // the clock when this level was entered
  cells_outside: Int,  // the cells that aren't this computation's or its descendants'
  deadline: Int,       // the clock at which this level or an outer one runs out of steps
  ceiling: Int,        // the count of cells at which this level or an outer one is full
  peak: Int,           // the highest count of cells so far, leaving out inner levels that are open
}

spec fn Level.own_deadline(self) -> Int { @entered_at + @allowance.steps }

spec fn Level.own_ceiling(self) -> Int { @cells_outside + @allowance.cells }

pub type Meter {
  pub readonly clock: Int = 0,
  pub readonly cells: Int = 0,
  levels: List<Level> = [],
}
  // Nobody in the chain is ever over their allowance.
  claim every level in @levels { @clock - level.entered_at <= level.allowance.steps }
  claim every level in @levels { @cells - level.cells_outside <= level.allowance.cells }
  claim every level in @levels {
    level.peak - level.cells_outside <= level.allowance.cells and level.peak <= level.ceiling
  }
  claim if @levels.last() is some(level) { @cells <= level.peak }
  // A level's deadline and ceiling are the tightest of its own and its ancestors'.
  claim every level in @levels { @clock <= level.deadline and @cells <= level.ceiling }
  claim every i in 0..@levels.size {
    every j in 0..=i {
      @levels[i].deadline <= @levels[j].deadline and @levels[i].ceiling <= @levels[j].ceiling
    }
  }
  claim every i in 0..@levels.size {
    @levels[i].deadline
      == if i == 0 {
        @levels[i].own_deadline()
      } else {
        min(@levels[i].own_deadline(), @levels[i - 1].deadline)
      }
  }
  claim every i in 0..@levels.size {
    @levels[i].ceiling
      == if i == 0 {
        @levels[i].own_ceiling()
      } else {
        min(@levels[i].own_ceiling(), @levels[i - 1].ceiling)
      }
  }

pub fn Meter.new() -> Meter { Meter {} }

pub fn Meter.depth(self) -> Size { @levels.size }

// The claims are in terms of these four, which describe one level as if it kept its own account.
pub spec fn Meter.spent(self, level: Int) -> Int {
  if @levels.get(level) is some(open) { @clock - open.entered_at } else { 0 }
}

pub spec fn Meter.held(self, level: Int) -> Int {
  if @levels.get(level) is some(open) { @cells - open.cells_outside } else { 0 }
}

pub spec fn Meter.steps_left(self, level: Int) -> Int {
  if @levels.get(level) is some(open) { open.allowance.steps - @spent(level) } else { 0 }
}

pub spec fn Meter.room(self, level: Int) -> Int {
  if @levels.get(level) is some(open) { open.allowance.cells - @held(level) } else { 0 }
}

// Whether the outermost `count` levels stand as they did in `before`.
pub spec fn Meter.agrees_with(self, before: Meter, count: Int) -> Bool {
  every i in 0..count {
    @spent(i) == before.spent(i)
      and @steps_left(i) == before.steps_left(i)
      and @held(i) == before.held(i)
      and @room(i) == before.room(i)
  }
}

// Whether the same levels are open as in `before`, on the same allowances, and each has been
// charged for every step and cell since.
pub spec fn Meter.follows(self, before: Meter) -> Bool {
  @depth() == before.depth() and @clock >= before.clock and every i in 0..@depth() {
    @spent(i) == before.spent(i) + @clock - before.clock
      and @steps_left(i) == before.steps_left(i) - (@clock - before.clock)
      and @held(i) == before.held(i) + @cells - before.cells
      and @room(i) == before.room(i) - (@cells - before.cells)
  }
}

// Opens a level for a computation that already holds `held` of the counted cells.
pub fn Meter.enter(edit self, allowance: Allowance, held: Int) {
  require 0 <= held <= allowance.cells

  // The child gets what it was granted, and its ancestors gain nothing.
  claim @depth() == (old self).depth() + 1 and @clock == old @clock and @cells == old @cells
  claim @spent(@depth() - 1) == 0 and @steps_left(@depth() - 1) == allowance.steps
  claim @held(@depth() - 1) == held and @room(@depth() - 1) == allowance.cells - held
  claim @agrees_with(old self, @depth() - 1)

  // The minimum comes before the sum, so that a grant of any size can't overflow.
  var steps = allowance.steps, room = allowance.cells - held
  if @levels.last() is some(outer) {
    steps = min(steps, outer.deadline - @clock)
    room = min(room, outer.ceiling - @cells)
  }

  @levels.push(Level {
    allowance,
    entered_at: @clock,
    cells_outside: @cells - held,
    deadline: @clock + steps,
    ceiling: @cells + room,
    peak: @cells,
  })
}

// Returns what the innermost level has used so far.
pub fn Meter.usage(self) -> Usage {
  require @depth() > 0

  claim result.steps == @spent(@depth() - 1) and result.cells == @held(@depth() - 1)
  claim result.rest.steps == @steps_left(@depth() - 1)
  claim result.rest.cells == @held(@depth() - 1) + @room(@depth() - 1)
  claim result.cells <= result.peak_cells <= result.rest.cells

  level = @levels[@levels.size - 1]
  steps = @clock - level.entered_at
  Usage {
    steps,
    cells: @cells - level.cells_outside,
    peak_cells: level.peak - level.cells_outside,
    rest: Allowance { steps: level.allowance.steps - steps, cells: level.allowance.cells },
  }
}

// Closes the innermost level. Its ancestors get no refund.
pub fn Meter.leave(edit self) -> Usage {
  require @depth() > 0

  claim result == (old self).usage()
  claim @depth() == (old self).depth() - 1 and @clock == old @clock and @cells == old @cells
  claim @agrees_with(old self, @depth())

  usage = @usage()
  inner = @levels.remove(@levels.size - 1)
  if @levels.size > 0 {
    edit outer = @levels[@levels.size - 1]
    outer.peak = max(outer.peak, inner.peak)
  }

  usage
}

// Spends as many of the `owed` steps as every level can afford, and returns how many that was.
pub fn Meter.pay(edit self, owed: Int) -> Int {
  require @depth() > 0 and owed >= 0

  claim 0 <= result <= owed and @clock == old @clock + result
  claim @depth() == (old self).depth() and @cells == old @cells
  claim every i in 0..@depth() {
    @spent(i) == (old self).spent(i) + result
      and @steps_left(i) == (old self).steps_left(i) - result
      and @held(i) == (old self).held(i)
      and @room(i) == (old self).room(i)
  }

  claim result == owed or any i in 0..@depth() { @steps_left(i) == 0 }

  paid = min(owed, @levels[@levels.size - 1].deadline - @clock)
  @clock += paid
  paid
}

// Whether every level has room for this many more cells.
pub fn Meter.has_room(self, growth: Int) -> Bool {
  require @depth() > 0

  claim result == every i in 0..@depth() { growth <= @room(i) }

  growth <= @levels[@levels.size - 1].ceiling - @cells
}

// Charges every level for `growth` more cells, or gives cells back if it's negative. Returns false,
// and changes nothing, if some level has no room.
pub fn Meter.hold(edit self, growth: Int) -> Bool {
  require @depth() > 0

  claim result == (old self).has_room(growth)
  claim result or identical(self, old self)
  claim @depth() == (old self).depth() and @clock == old @clock
  claim if result { @cells == old @cells + growth }
  claim if result {
    every i in 0..@depth() {
      @held(i) == (old self).held(i) + growth
        and @room(i) == (old self).room(i) - growth
        and @spent(i) == (old self).spent(i)
        and @steps_left(i) == (old self).steps_left(i)
    }
  }

  if not @has_room(growth) { return false }
  @cells += growth
  edit level = @levels[@levels.size - 1]
  level.peak = max(level.peak, @cells)
  true
}

// Storage runs out as if it were taken a cell at a time, so only where there is the least room.
spec fn Meter.is_full(self, level: Int, wanted: Int) -> Bool {
  wanted > @room(level) and every i in 0..@depth() { @room(level) <= @room(i) }
}

spec fn Meter.has_run_out(self, level: Int, wanted: Int) -> Bool {
  @steps_left(level) == 0 or @is_full(level, wanted)
}

// Whether some level has no steps left, or no room for `wanted` more cells.
pub spec fn Meter.is_short(self, wanted: Int) -> Bool {
  any i in 0..@depth() { @steps_left(i) == 0 or wanted > @room(i) }
}

// Returns the outermost level that has run out, when the innermost needs `wanted` more cells.
pub fn Meter.shortage(self, wanted: Int) -> Shortage? {
  require @depth() > 0

  claim (result is none) == every i in 0..@depth() { @steps_left(i) > 0 and wanted <= @room(i) }
  claim if result is some(short) {
    0 <= short.level < @depth()
      and @has_run_out(short.level, wanted)
      and (short.resource == :memory) == @is_full(short.level, wanted)
  }

  claim if result is some(short) {
    every i in 0..short.level { not @has_run_out(i, wanted) }
  }

  // An owner that has steps, and more room than its child, is never stopped by that child's greed.
  claim if result is some(short) and @steps_left(short.level) > 0 {
    every i in short.level..@depth() { @room(short.level) <= @room(i) }
  }

  lowest = @levels[@levels.size - 1].ceiling
  is_blocked = not @has_room(wanted)
  if not is_blocked and @levels[@levels.size - 1].deadline > @clock { return none }

  // This only passes levels that are about to be closed, so opening them has paid for it.
  var level = @levels.size - 1
  while level > 0 {
    invariant @levels[level].deadline == @clock or (is_blocked and @levels[level].ceiling == lowest)

    outer = @levels[level - 1]
    if not (outer.deadline == @clock or (is_blocked and outer.ceiling == lowest)) { break }
    level -= 1
  }

  is_full = is_blocked and @levels[level].ceiling == lowest
  Shortage { level, resource: if is_full { :memory } else { :steps } }
}
