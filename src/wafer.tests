const typical = Wafer { diameter: 100, edge: 0, die_width: 30, die_height: 40, blocks_per_die: 4 }

test "a die may touch the rim, but not reach into it" {
  // The diagonal of a 30 by 40 die is 50.
  expect Wafer { ..typical, diameter: 50 }.dies()
    == [Rectangle { left: -15.0, top: -20.0, width: 30.0, height: 40.0 }]
  expect Wafer { ..typical, diameter: 49.99 }.die_count() == 0
  expect typical.die_count() == 4
  expect Wafer { ..typical, edge: 0.01 }.die_count() == 3  // Two by two no longer fits.
  expect Wafer { ..typical, edge: 50 }.die_count() == 0
  expect Wafer { ..typical, edge: 500 }.die_count() == 0
}

type Diameter = Int where 1 <= it <= 60
type Side = Int where 2 <= it <= 25

fn millimeters(whole: Int) -> Length { Millimeters.units(100 * whole) }

fn is_on_wafer(left: F64, top: F64, width: F64, height: F64, radius: F64) -> Bool {
  [left, left + width].all(x => [top, top + height].all(y => x * x + y * y <= radius * radius))
}

test "the dies are those of the best centered grid" (diameter: Diameter, across: Side, down: Side) {
  wafer = Wafer {
    diameter: millimeters(diameter + 4),
    edge: 2,
    die_width: millimeters(across),
    die_height: millimeters(down),
    blocks_per_die: 1,
  }

  (width, height, radius) = (F64(across), F64(down), F64(diameter) / 2.0)

  var grids = List<List<Rectangle>>()
  for (x_shift, y_shift) in [(0.0, 0.0), (0.5, 0.0), (0.0, 0.5), (0.5, 0.5)] {
    var grid = List<Rectangle>()
    for row in -16..16 {
      for column in -16..16 {
        (left, top) = ((F64(column) + x_shift) * width, (F64(row) + y_shift) * height)
        if is_on_wafer(left, top, width, height, radius) {
          grid.push(Rectangle { left, top, width, height })
        }
      }
    }

    grids.push(grid)
  }

  expect grids.has(wafer.dies())
  expect grids.map(grid => grid.size).max() == wafer.die_count()
}

test "the blocks fill their die, with no gap or overlap" {
  wafer = Wafer { ..typical, blocks_per_die: each(1..70) }
  die = Rectangle { left: 10.0, top: -40.0, width: 30.0, height: 40.0 }
  var x = die.left, y = die.top
  for block in 0..wafer.blocks_per_die {
    area = wafer.block_area(die, block)
    expect (area.left - x).abs() < 1e-9 and (area.top - y).abs() < 1e-9
    x += area.width
    if (x - 40.0).abs() < 1e-9 {
      x = die.left
      y += area.height
    }
  }

  expect x == die.left and y.abs() < 1e-9
}
