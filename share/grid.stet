// A town's street grid. Each square of it holds one house, and streets run between the squares.

pub table Grid | label: Str | columns: Int | rows: Int {
  village      | "Village"  | 5            | 4
  borough      | "Borough"  | 6            | 5
  city         | "City"     | 7            | 6
}

// Houses are counted from the north-west of town, starting at 0.
pub data House { column: Int, row: Int }

// A corner is where streets meet. The one at (x, y) is north-west of the house in column x and row
// y, so the boundary is where x is 0 or `columns`, or y is 0 or `rows`.
pub data Corner { x: Int, y: Int }

pub fn Grid.has(self, house: House) -> Bool {
  0 <= house.column < @columns and 0 <= house.row < @rows
}

// Lists the houses row by row.
pub fn Grid.houses(self) -> List<House> {
  claim every house in result { @has(house) }

  List.filled_by(@columns * @rows, i => House { column: i % @columns, row: i / @columns })
}

// Every parade comes in here, halfway down the western edge.
pub fn Grid.gate(self) -> Corner { Corner { x: 0, y: @rows / 2 } }
