// Lays dies out on a round wafer, and blocks out on a die.

// The upper bound is far above any real wafer, and keeps the arithmetic exact.
pub type Millimeters = Decimal(2) where 0 <= it <= 10_000
pub type Length = Millimeters where it > 0

pub type BlocksPerDie = Int where 1 <= it <= 1_000_000_000

// In millimeters from the wafer's center. As in SVG, y grows downward.
pub data Rectangle { left: F64, top: F64, width: F64, height: F64 }

pub fn Rectangle.center(self) -> (F64, F64) { (@left + @width / 2.0, @top + @height / 2.0) }

pub data Wafer {
  diameter: Length,
  edge: Millimeters,  // the width of the rim, which no die may reach into
  die_width: Length,
  die_height: Length,
  blocks_per_die: BlocksPerDie,
}

pub fn to_float(length: Millimeters) -> F64 { F64(length.units) / 100.0 }

// Counts the dies without listing them, so that a caller can refuse a layout that's too large.
pub fn Wafer.die_count(self) -> Int {
  claim never panics

  @row_sizes().sum()
}

// Returns the dies in reading order.
pub fn Wafer.dies(self) -> List<Rectangle> {
  claim result.size == @die_count()

  width = to_float(@die_width)
  height = to_float(@die_height)
  row_sizes = @row_sizes()
  var dies = List<Rectangle>()
  for row, size in row_sizes {
    invariant dies.size == row_sizes[..row].sum()

    top = (F64(row) - F64(row_sizes.size) / 2.0) * height
    for column in 0..size {
      invariant dies.size == row_sizes[..row].sum() + column

      dies.push(Rectangle { left: (F64(column) - F64(size) / 2.0) * width, top, width, height })
    }
  }

  dies
}

// Returns how many dies are in each row. Along each axis, the wafer's center is either on a die or
// between two, and this takes the alignment that fits the most dies.
fn Wafer.row_sizes(self) -> List<Int> {
  claim never panics
  claim are_row_sizes(result)

  var best = List<Int>()
  for row_parity in 0..2 {
    for column_parity in 0..2 {
      sizes = @aligned_row_sizes(row_parity, column_parity)
      if sizes.sum() > best.sum() { best = sizes }
    }
  }

  best
}

// At most a million of the smallest dies fit across the largest wafer, so no count overflows.
spec fn are_row_sizes(sizes: [Int]) -> Bool {
  sizes.size <= 1_000_000 and every size in sizes { 0 <= size <= 1_000_000 }
}

// The number of rows has one parity, and the size of every row has the other, so columns line up.
fn Wafer.aligned_row_sizes(self, row_parity: Int, column_parity: Int) -> List<Int> {
  claim never panics
  claim are_row_sizes(result)

  usable = @diameter.units - 2 * @edge.units
  if usable <= 0 { return [] }

  rows = round_down_to_parity(usable / @die_height.units, row_parity)
  List.filled_by(rows, row => {
    // A row can be as long as the chord at its outer side, which is `span` from its mirror image.
    span = max(rows - 2 * row, 2 * (row + 1) - rows) * @die_height.units
    prove span * span <= usable * usable by { scaling_keeps_order(span, usable, span) }

    chord = (usable * usable - span * span).isqrt()
    round_down_to_parity(chord / @die_width.units, column_parity)
  })
}

// Returns 0 if no count is small enough.
fn round_down_to_parity(count: Int, parity: Int) -> Int {
  if count % 2 == parity or count == 0 { count } else { count - 1 }
}

// Returns the part of a die that one of its blocks covers. The blocks fill the die in reading
// order, in rows whose sizes differ by at most one.
pub fn Wafer.block_area(self, die: Rectangle, block: Size) -> Rectangle {
  require block < @blocks_per_die

  rows = @blocks_per_die.isqrt()
  row = block * rows / @blocks_per_die
  first = (row * @blocks_per_die).ceil_div(rows)
  columns = ((row + 1) * @blocks_per_die).ceil_div(rows) - first
  width = die.width / F64(columns)
  height = die.height / F64(rows)
  Rectangle {
    left: die.left + F64(block - first) * width,
    top: die.top + F64(row) * height,
    width,
    height,
  }
}
