// A height above the ground, in whole numbers, so that heights can be put in order exactly.

pub const units_per_cell = 4096
pub const grains_per_unit = 100_000

type Leftover = i32 where -grains_per_unit / 2 <= it <= grains_per_unit / 2

// Lifts, shadows and fitted grays go by the nearest whole unit. A chosen gray needs more than that:
// 20% of a cell is just two steps of 0.1, but rounds down to 819 units. So a height also keeps the
// grains that the rounding left over.
pub data Height { units: Size, leftover: Leftover = 0 }

pub fn Height.of_cells(cells: F64) -> Height {
  exact = cells * F64(units_per_cell)
  units = nearest_int(exact)
  Height { units, leftover: i32(nearest_int((exact - F64(units)) * F64(grains_per_unit))) }
}

fn nearest_int(number: F64) -> Int {
  number.round().to_int() else panic("a surface's height is finite")
}

pub fn Height.in_grains(self) -> Int { @units * grains_per_unit + @leftover }

test "a height keeps what rounding to units leaves over, either way" {
  expect Height.of_cells(0.2) == Height { units: 819, leftover: 20_000 }
  expect Height.of_cells(0.3) == Height { units: 1229, leftover: -20_000 }
  expect Height.of_cells(0.3).in_grains() == 122_880_000
}
