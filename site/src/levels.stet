// The five kitchens. Their mistakes are listed as the tickets come in, which is seldom the best
// order.
import ./geometry { Point, Rect }
import ./kitchen { Block, Dish, Floor, Kitchen, Material, Mistake, width }

pub table Level | title: Str        | par_seconds: Int | advice: Str {
  bistro        | "The Bistro"      | 30               | "Glare at the cake until the boiler is full, then hop over and land on its mat."
  brasserie     | "The Brasserie"   | 45               | "He can fly through laundry, but he can't see through it. Is the nearest dish the one to fix first?"
  patisserie    | "The Pâtisserie"  | 75               | "He can see through glass, but he can't fly through it. Going down is cheap, and coming back up isn't."
  cellar        | "The Cellar"      | 90               | "He starts halfway up. Leave yourself something to be angry about on the way back."
  hotel         | "The Grand Hotel" | 90               | "Seven dishes, two chimneys and a critic at table one. Dead ends come first."
}

pub fn Level.next(self) -> Level? { Level.all.get(Int(self) + 1) }

pub table Level.kitchen(self) -> Kitchen {
  :bistro     => bistro
  :brasserie  => brasserie
  :patisserie => patisserie
  :cellar     => cellar
  :hotel      => hotel
}

const bistro = tower(
  Point { x: 140, y: 0 },
  Floor { left: 380, right: width, y: 680 },
  [mistake(:cake, 550, 70), mistake(:sauce, 130, 360)],
  [block(:counter, 430, 800, 0, 70), shelf(0, 330, 360)],
)

const brasserie = tower(
  Point { x: 100, y: 0 },
  Floor { left: 0, right: 420, y: 1340 },
  [
    mistake(:soup, 340, 0),
    mistake(:toast, 715, 0),
    mistake(:sauce, 130, 780),
    mistake(:cake, 680, 1040),
  ],
  [
    block(:brick, 590, 620, 0, 140),
    block(:laundry, 620, 800, 100, 160),
    shelf(0, 240, 300),
    shelf(520, 800, 520),
    shelf(0, 320, 780),
    shelf(500, 800, 1040),
  ],
)

const patisserie = tower(
  Point { x: 140, y: 0 },
  Floor { left: 0, right: 420, y: 1500 },
  [mistake(:sauce, 460, 960), mistake(:cake, 715, 480), mistake(:souffle, 700, 0)],
  [
    block(:glass, 360, 376, 0, 1180),
    shelf(0, 150, 480),
    shelf(0, 150, 960),
    shelf(570, 800, 480),
    shelf(376, 610, 960),
  ],
)

const cellar = tower(
  Point { x: 350, y: 960 },
  Floor { left: 380, right: width, y: 2040 },
  [
    mistake(:cake, 620, 960),
    mistake(:roast, 120, 600),
    mistake(:soup, 470, 0),
    mistake(:sundae, 85, 0),
    mistake(:sauce, 670, 1480),
    mistake(:toast, 85, 1720),
  ],
  [
    block(:brick, 180, 210, 0, 90),
    block(:laundry, 170, 220, 90, 290),
    block(:brick, 0, 520, 290, 330),
    shelf(0, 320, 600),
    block(:brick, 270, 800, 920, 960),
    shelf(0, 260, 1240),
    shelf(470, 800, 1480),
    shelf(0, 180, 1720),
    block(:laundry, 170, 220, 1720, 1920),
    block(:brick, 0, 220, 1920, 1950),
  ],
)

const hotel = tower(
  Point { x: 100, y: 220 },
  Floor { left: 380, right: width, y: 2360 },
  [
    mistake(:roast, 600, 260),
    mistake(:sundae, 350, 0),
    mistake(:toast, 85, 480),
    mistake(:soup, 130, 900),
    mistake(:cake, 660, 1220),
    mistake(:souffle, 85, 1660),
    mistake(:sauce, 505, 1780),
  ],
  [
    block(:counter, 0, 250, 0, 220),
    block(:laundry, 250, 450, 130, 190),
    block(:brick, 450, 800, 0, 260),
    block(:glass, 450, 466, 260, 560),
    shelf(0, 180, 480),
    block(:laundry, 170, 220, 480, 660),
    block(:brick, 0, 220, 660, 690),
    shelf(0, 320, 900),
    block(:brick, 280, 800, 1180, 1220),
    block(:brick, 385, 415, 1460, 1900),
    shelf(0, 180, 1660),
    block(:brick, 0, 415, 1900, 1940),
    shelf(650, 800, 1500),
    shelf(415, 630, 1780),
  ],
)

pub const wall_thickness = 40
const dining_room_height = 340

// Puts the outer walls and the dining room's floor around a kitchen's own blocks.
fn tower(
  start: Point,
  dining_room: Floor,
  mistakes: List<Mistake>,
  blocks: List<Block>,
) -> Kitchen {
  height = dining_room.y + dining_room_height
  shell: List<Block> = [
    block(:brick, -wall_thickness, width + wall_thickness, -wall_thickness, 0),
    block(:brick, -wall_thickness, width + wall_thickness, height, height + wall_thickness),
    block(:brick, -wall_thickness, 0, 0, height),
    block(:brick, width, width + wall_thickness, 0, height),
    block(:brick, dining_room.left, dining_room.right, dining_room.y - 30, dining_room.y),
  ]
  Kitchen { height, blocks: blocks + shell, mistakes, start, dining_room }
}

fn block(material: Material, left: Int, right: Int, bottom: Int, top: Int) -> Block {
  Block { material, rect: Rect { left, right, bottom, top } }
}

fn shelf(left: Int, right: Int, top: Int) -> Block { block(:counter, left, right, top - 22, top) }

fn mistake(dish: Dish, x: Int, y: Int) -> Mistake { Mistake { dish, place: Point { x, y } } }
