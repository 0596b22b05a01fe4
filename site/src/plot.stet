// The plot, and the stems that were recorded in it. Places and distances are whole centimeters and
// diameters are whole millimeters, so no rule depends on how a float is rounded.
import json { Json }
import ./species { Species }

pub const last_census = 2022
pub const this_census = 2027

pub const width = 20_000
pub const height = 10_000
pub const quadrat_side = 2_000
pub const columns = width / quadrat_side
pub const rows = height / quadrat_side

// A tree enters the register once it's this thick.
pub const least_diameter = 50

pub type Tag = Int where 1 <= it <= 9_999
pub type Diameter = Int where 1 <= it <= 3_000
pub type Coordinate = Int where 0 <= it <= width

// x runs east and y runs north, from the plot's southwest corner.
pub data Point { x: Coordinate, y: Coordinate }

pub Point is Json

// A line of the register, as it was written at the last census. Or a new tree that has been placed,
// as it was measured in this one. Only a new tree's species can be "not sure".
pub data Stem {
  key tag: Tag,
  species: Species?,
  diameter: Diameter,
  at: Point,
  is_new: Bool = false,
}

// What it could have added to its recorded diameter by now, in millimeters, if it's thriving.
pub fn Stem.most_growth(self) -> u8 {
  claim if @is_new { result == 0 }
  claim if not @is_new and @species is some(kind) { result == kind.most_growth }

  if @species is some(kind) and not @is_new { kind.most_growth } else { 0 }
}

pub spec fn has_distinct_tags(stems: [Stem]) -> Bool {
  every i in 0..stems.size {
    every j in 0..i { stems[j].tag != stems[i].tag }
  }
}

pub fn Point.squared_distance(self, other: Point) -> Int {
  (@x - other.x) * (@x - other.x) + (@y - other.y) * (@y - other.y)
}

// This is rounded to the nearest centimeter.
pub fn Point.distance(self, other: Point) -> Int {
  claim 0 <= result <= 2 * width
  claim result * (result - 1) <= @squared_distance(other) <= result * (result + 1)

  squared = @squared_distance(other)
  whole = squared.isqrt()
  if squared > whole * (whole + 1) { whole + 1 } else { whole }
}

pub type Column = Int where 0 <= it < columns
pub type Row = Int where 0 <= it < rows

// One of the squares that the plot is staked out in.
pub data Quadrat { column: Column, row: Row }

pub const quadrats: List<Quadrat> =
  List.filled_by(columns * rows, i => Quadrat { column: i / rows, row: i % rows })

pub fn Point.quadrat(self) -> Quadrat {
  Quadrat { column: min(@x / quadrat_side, columns - 1), row: min(@y / quadrat_side, rows - 1) }
}

pub fn Quadrat.name(self) -> Text { "{Char('A' + u8(@column))}{@row + 1}" }

// The southwest corner.
pub fn Quadrat.corner(self) -> Point { Point { x: @column * quadrat_side, y: @row * quadrat_side } }

expect Point { x: 100, y: 500 }.distance(Point { x: 400, y: 100 }) == 500
expect Point { x: 0, y: 0 }.distance(Point { x: 2, y: 2 }) == 3
expect Point { x: 1_999, y: 2_000 }.quadrat().name() == "A2"
expect Point { x: width, y: height }.quadrat().name() == "J5"
