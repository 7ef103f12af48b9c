// The city and the kitchen's back wall. None of this can be touched, and none of it blocks his
// view.
import ./geometry { Point }
import ./kitchen { Kitchen, width }
import ./levels { Level, wall_thickness }

// The city is far away, so it sinks more slowly than the tower does as the camera climbs.
pub view City(camera_y: F64) {
  <g transform="translate(0 {(-0.8 * camera_y).to_fixed(1)})">
    <Stars/>
    <circle fill="#fff3c4" cx="-190" cy="-330" r="46"/>
    <circle fill="#fff3c4" cx="-190" cy="-330" r="70" opacity="0.08"/>
  </g>
  <g transform="translate(0 {(-0.35 * max(0.0, camera_y - 330.0)).to_fixed(1)})"><Rooftops/></g>
  <rect fill="#221a30" x="-6000" width="12000" height="3000"/>
  <rect fill="#40344f" x="-6000" width="12000" height="14"/>
}

view Stars() {
  for i in 0..130 {
    <circle
      fill="#fff"
      opacity="0.6"
      cx={i * 719 % 3700 - 1450}
      cy={300 - i * i * 263 % 1709}
      r={2 + i % 2}
    />
  }
}

view Rooftops() {
  <pattern id="lit-windows" width="102" height="138" patternUnits="userSpaceOnUse">
    <rect fill="#2a2247" width="102" height="138"/>
    <path
      fill="#3a2f5c"
      d="M 44 12 h 14 v 22 h -14 z M 10 58 h 14 v 22 h -14 z M 78 58 h 14 v 22 h -14 z M 78 104 h 14 v 22 h -14 z"
    />
    <path fill="#e9b35a" opacity="0.75" d="M 10 12 h 14 v 22 h -14 z M 44 104 h 14 v 22 h -14 z"/>
  </pattern>
  <path
    fill="#1d1838"
    transform="translate(990 0)"
    d="M -110 0 q 80 -220 104 -620 l 6 -70 l 6 70 q 24 400 104 620 z M -62 -210 h 124 v 16 h -124 z M -34 -400 h 68 v 14 h -68 z"
  />
  for i in -26..36 {
    height = 150 + (i + 26) * 67 % 140
    <g transform="translate({i * 170} {-height})">
      <rect fill="url(#lit-windows)" width="170" height={height + 1200}/>
      <path fill="#211b3b" d="M -4 1 l 22 -44 h 14 v -22 h 16 v 22 h 104 l 22 44 z"/>
    </g>
  }
}

pub view BackWall(level: Level) {
  live height = level.kitchen().height

  <g class="wall {level.name}">
    <pattern id="tiles" width="80" height="80" patternUnits="userSpaceOnUse">
      <rect class="tile" width="80" height="80"/>
      <path fill="#fff" opacity="0.07" d="M 0 0 h 40 v 80 h 40 v -40 h -80 z"/>
      <path
        stroke="#fff"
        opacity="0.22"
        stroke-width="2"
        d="M 0 1 h 80 M 0 41 h 80 M 1 0 v 80 M 41 0 v 80"
      />
    </pattern>
    <rect fill="url(#tiles)" y={-@height} width={width} height={@height}/>
    for i, spot in bare_spots(level.kitchen()) key i {
      <g class="faint" transform="translate({spot.x} {-spot.y})">
        match i % 3 {
          0 => <Pans/>
          1 => <Porthole/>
          else => <Jars/>
        }
      </g>
    }
  </g>
  <g transform="translate(0 {-@height - wall_thickness})"><Roof name={level.title}/></g>
}

// Places to hang a decoration, well apart from each other and from everything that matters.
fn bare_spots(layout: Kitchen) -> List<Point> {
  var spots = List<Point>()
  for y in 240..layout.dining_room.y - 100 by 40 {
    for x in [150, 650, 400] {
      is_bare = layout.blocks.all(it => {
        rect = it.rect
        x < rect.left - 115 or x > rect.right + 115 or y < rect.bottom - 75 or y > rect.top + 190
      })

      is_apart = spots.all(it => (it.x - x).abs() + (it.y - y).abs() > 440)
      if is_bare and is_apart { spots.push(Point { x, y }) }
    }
  }

  spots
}

view Porthole() {
  <circle class="trim" r="58"/>
  <circle class="pane" r="48"/>
  <path class="rail" d="M -50 0 h 100 M 0 -50 v 100"/>
}

view Pans() {
  <path class="rail" d="M -100 0 h 200 M -70 0 v 40 M -14 0 v 34 M 32 0 v 62 M 72 0 v 36"/>
  <circle class="trim" cx="-70" cy="66" r="29"/>
  <circle class="trim" cx="-14" cy="52" r="20"/>
  <path class="trim" d="M 19 60 h 26 a 13 13 0 0 1 -26 0 z M 61 34 h 22 l 3 34 h -28 z"/>
}

view Jars() {
  for i in 0..4 {
    height = 34 + i * 19 % 30
    <rect class="trim" x={i * 48 - 90} y={60 - height} width="36" height={height} rx="8"/>
    <rect class="pane" x={i * 48 - 84} y="38" width="24" height="12" rx="2"/>
    <path class="rail" d="M {i * 48 - 85} {55 - height} h 26"/>
  }
}

view Roof(name: Str) {
  <g class="inked">
    <path fill="#a8503c" d="M 690 -80 v -100 h 54 v 100 z M 682 -180 v -16 h 70 v 16 z"/>
    <path fill="#4d5878" d="M -60 0 l 70 -120 h {width - 20} l 70 120 z"/>
    <rect fill="#33202a" stroke="#ffc94d" x="170" y="-94" width="460" height="68" rx="12"/>
  </g>
  <text class="sign" x={width / 2} y="-46">{name}</text>
}
