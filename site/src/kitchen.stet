// What a kitchen is made of, and what can go wrong in one.
import json { Json }
import ./geometry { Point, Rect }

pub const width = 800

pub table Material | stops_chef: Bool | stops_sight: Bool {
  brick            | true             | true
  counter          | true             | true
  glass            | true             | false
  laundry          | false            | true
}

pub data Block { material: Material, rect: Rect }

// `anger` is the pressure that the sight of such a mistake adds in each tick.
pub table Severity | rank: Int | anger: Int {
  slip             | 1         | 10
  blunder          | 2         | 18
  disaster         | 3         | 30
}

// Every mistake adds pressure, and a worse one adds more.
claim every severity: Severity { severity.anger > 0 }

claim every a: Severity {
  every b: Severity { (a.rank > b.rank) == (a.anger > b.anger) }
}

pub table Dish | severity: Severity | ruined_name: Str   | saved_name: Str {
  toast        | :slip              | "Burnt toast"      | "Golden toast"
  sundae       | :slip              | "Melted sundae"    | "Frosty sundae"
  souffle      | :slip              | "Sunken soufflé"   | "Towering soufflé"
  cake         | :blunder           | "Fallen cake"      | "Perfect cake"
  soup         | :blunder           | "Overflowing soup" | "Simmering soup"
  sauce        | :disaster          | "Burning sauce"    | "Silky sauce"
  roast        | :disaster          | "Blazing roast"    | "Tender roast"
}

Dish is Json

// `place` is where the dish stands on its counter.
pub data Mistake { key dish: Dish, place: Point }

// The middle of the dish, which is the point that the chef has to see.
pub fn Mistake.center(self) -> Point { Point { x: @place.x, y: @place.y + 24 } }

// A stretch of floor or counter, at the height `y`.
pub data Floor { left: Int, right: Int, y: Int }

// Whether his middle is over this stretch. He can stand farther out: see flight.stands_on.
pub fn Floor.has(self, spot: Point) -> Bool { spot.y == @y and @left <= spot.x <= @right }

const reach = 80

// The chef is beside a mistake when he stands with his middle over its mat.
pub fn Mistake.mat(self) -> Floor {
  claim every spot: Point {
    result.has(spot) == (spot.y == @place.y and (spot.x - @place.x).abs() <= 80)
  }

  Floor { left: @place.x - reach, right: @place.x + reach, y: @place.y }
}

pub data Kitchen {
  height: Int,
  blocks: List<Block>,
  mistakes: List<Mistake>,
  start: Point,
  dining_room: Floor,
}
