// Improves an order by trying many small rearrangements of it.
//
// Greedy choices miss padding and boundaries, and the gain from moving fields as a group. This
// search scores each rearrangement exactly, and it also accepts one that's no worse than the order
// that it had a while ago (late acceptance), which lets it leave a local minimum. Its seeds and its
// amount of work are fixed, so the same sample always gives the same order.
import parallel
import random
import ./field_types { Alignment, ByteCount }
import ./layouts { Boundary, Schema }
import ./patterns { Pattern }

// This isn't the number of cores, since the answer mustn't depend on the machine.
const run_count = 4

// How many words and fields a run may visit, which takes a second or two.
const work_per_run = 2_000_000_000

// Returns an order that takes no more bytes than `start`. The fields begin at `offset`, which is a
// boundary.
pub fn improve(schema: Schema, found: [Pattern], start: [Size], offset: Size = 0) -> List<Size> {
  if start.size < 2 { return copy start }
  problem = Problem.new(schema, found, offset)
  results = parallel.filled_by(run_count, number => run(problem, start, number))
  (results.min_by(result => result.total) else panic("there's at least one run")).order
}

// The sample as one set of bits for each field, so that a word tests 64 patterns at once. A bit
// stands for a power of two of records, and a pattern has a bit for each one in its binary count.
type Problem {
  shapes: List<Shape>,
  boundary: Boundary,
  offset: Size,
  shifts: List<u64>,         // Each bit in word `w` of a set stands for 2 ^ shifts[w] records.
  fillers: List<List<u64>>,  // By column, the records that fill the field.
}

data Shape { size: ByteCount, alignment: Alignment }

fn Problem.new(schema: Schema, found: [Pattern], offset: Size) -> Problem {
  var shifts = List<u64>(), fillers = List.filled(schema.fields.size, List<u64>())
  largest = found.map(pattern => pattern.count).max() else 0
  for shift in 0..u64(largest).bit_width() {
    var bit = 0
    for pattern in found {
      if (pattern.count >> shift) & 1 == 0 { continue }
      if bit == 0 {
        shifts.push(u64(shift))
        for edit set in fillers { set.push(0) }
      }

      for column in pattern.filled { fillers[column][shifts.size - 1] |= u64(1) << bit }
      bit = (bit + 1) % 64
    }
  }

  shapes = schema.fields.map(field => Shape {
    size: field.field_type.size(),
    alignment: field.field_type.alignment(),
  })

  Problem { shapes, boundary: schema.boundary, offset, shifts, fillers }
}

// An order, and the records that reach each position in it, by filling that field or a later one.
// `reached` and `reach_counts` end with an extra position, which no record reaches.
type Arrangement { order: List<Size>, reached: List<List<u64>>, reach_counts: List<Int> }

// The positions from `start` up to `end`.
data Window { start: Size, end: Size }

fn Arrangement.new(problem: Problem, order: [Size]) -> Arrangement {
  var arrangement = Arrangement {
    order: copy order,
    reached: List.filled(order.size + 1, List.filled(problem.shifts.size, u64(0))),
    reach_counts: List.filled(order.size + 1, 0),
  }

  arrangement.recount(problem, Window { start: 0, end: order.size })
  arrangement
}

// Catches up after the fields in a window have moved. The sets outside it can't have changed.
simd fn Arrangement.recount(edit self, problem: Problem, window: Window) {
  for at in reverse window.start..window.end {
    fillers = problem.fillers[@order[at]]
    @reach_counts[at] = unite(edit @reached[at], @reached[at + 1], fillers, problem.shifts)
  }
}

// Stores the union of two sets, and returns how many records it stands for.
inline fn unite(edit union: [u64], first: [u64], second: [u64], shifts: [u64]) -> Int {
  require first.size == union.size, second.size == union.size, shifts.size == union.size

  // The sum is at most the number of records, so nothing wraps. A guard would stop vectorizing.
  var count = u64(0)
  for word in 0..union.size {
    bits = first[word] | second[word]
    union[word] = bits
    count +%= u64(bits.count_ones()) <<% (shifts[word] & 63)
  }

  Int(count)
}

// The bytes that the shortened records take in this order, past the problem's offset.
fn Arrangement.total(self, problem: Problem) -> Int {
  var total = 0, end: Int = problem.offset
  for at, column in @order {
    shape = problem.shapes[column]
    end = align(end, shape.alignment) + shape.size
    total += (@reach_counts[at] - @reach_counts[at + 1]) * align(end, problem.boundary)
  }

  total - @reach_counts[0] * problem.offset
}

// Rounds up to a multiple of a power of two, without the division that `round_up` takes.
fn align(offset: Int, step: Boundary) -> Int { (offset + step - 1) & ~(step - 1) }

fn any_window(field_count: Size, edit rng: random.Rng) -> Window {
  // Short windows are commoner, since they cost less and are likelier to help.
  size = 2 + rng.below(1 + rng.below(field_count - 1))
  start = rng.below(field_count - size + 1)
  Window { start, end: start + size }
}

// Either exchanges the first and last columns, or moves a block from one end to the other.
fn rearrange(edit columns: [Size], edit rng: random.Rng) {
  block = 1 + rng.below(1 + rng.below(columns.size - 1))
  match rng.below(5) {
    0 => columns.swap(0, columns.size - 1)
    1 | 2 => columns.rotate_left(block)
    else => columns.rotate_left(columns.size - block)
  }
}

// Makes a random change, and returns its window. Trading that with `spare` undoes the change.
fn Arrangement.vary(
  edit self,
  problem: Problem,
  edit spare: Arrangement,
  edit rng: random.Rng,
) -> Window {
  window = any_window(@order.size, edit rng)
  @trade(edit spare, window)
  edit columns = @order[window.start..window.end]
  columns.copy_from(spare.order[window.start..window.end])
  rearrange(edit columns, edit rng)
  @recount(problem, window)
  window
}

// Swaps a window with another arrangement's, which moves the sets without copying their words.
fn Arrangement.trade(edit self, edit other: Arrangement, window: Window) {
  for at in window.start..window.end {
    swap(edit @order[at], edit other.order[at])
    swap(edit @reached[at], edit other.reached[at])
    swap(edit @reach_counts[at], edit other.reach_counts[at])
  }
}

data Scored { order: List<Size>, total: Int }

fn run(problem: Problem, start: [Size], run_number: Int) -> Scored {
  var rng = random.new(run_number)
  var current = Arrangement.new(problem, start), spare = copy current
  var total = current.total(problem), best = Scored { order: copy start, total }

  // These proportions did best in trials on 16 to 1,000 fields. Each run may at first stray 1%
  // further from the start than the run before it.
  work_per_step = start.size * (problem.shifts.size / 4 + 8)
  step_count = min(300 * start.size * start.size, work_per_run / work_per_step)
  var history = List.filled(1 + step_count / (20 * start.size), total + total * run_number / 100)

  for step in 0..step_count {
    window = current.vary(problem, edit spare, edit rng)
    new_total = current.total(problem)
    slot = step % history.size
    if new_total <= max(total, history[slot]) {
      total = new_total
      if total < best.total { best = Scored { order: current.order, total } }
    } else {
      current.trade(edit spare, window)
    }

    history[slot] = total
  }

  best
}
