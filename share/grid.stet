// A town's street grid. Each square of it holds one house, and streets run between the squares.

pub table Grid | label: Str | columns: Int | rows: Int {
  village      | "Village"  | 5            | 4
  borough      | "Borough"  | 6            | 5
  city         | "City"     | 7            | 6
}
