// The plan as it's drawn on the tower, and the small map that's shown in flight.
import ./beam
import ./game
import ./geometry { Point }
import ./kitchen { Mistake }
import ./plan
import ./planner_state
import ./sight { Gaze }
import ./walkthrough

// Sight is the same in both directions, so an upright chef can see a dish from wherever the dish
// could see him, looking left or right.
pub view RefuelingSpots() {
  for mistake in walkthrough.ruined {
    eye = mistake.center()
    if planner_state.spotlight is some(dish) and dish != mistake.dish { continue }
    <g class="refueling" data-dish={mistake.dish.name} transform="translate({eye.x} {-eye.y})">
      for x in [-1, 1] {
        gaze = Gaze { eye, direction: Point { x, y: 0 } }
        <polygon points={beam.svg_points(beam.outline(gaze, game.layout.blocks))}/>
      }
    </g>
  }
}

// Each mark lies under the range of his middle. Some are too short to see without the arrow.
pub view RefuelingMarks(scale: F64) {
  <g style.--scale="{scale}">
    for i, stretch in walkthrough.stretches key i {
      path = "M {stretch.left} {-stretch.y} H {stretch.right}"
      middle = (stretch.left + stretch.right) / 2
      <g class="stretch">
        <path class="edge" d={path}/>
        <path
          class="arrow"
          transform="translate({middle} {-stretch.y}) scale({scale})"
          d="M 0 -4 l -8 -13 h 16 z"
        />
        <path d={path}/>
      </g>
    }
  </g>
}

// The whole line is dotted, and the leg that's shown is drawn over it.
pub view PlanLine(scale: F64) {
  <g class.has-leg={walkthrough.leg is not none} style.--scale="{scale}">
    for i, line in walkthrough.lines key i {
      <polyline class="plan-line" points={svg_points(line)}/>
    }
    if walkthrough.leg_line is some(line) {
      <polyline class="leg-edge" points={svg_points(line)}/>
      <polyline class="leg-line" points={svg_points(line)}/>
    }
  </g>
}

fn svg_points(line: [Point]) -> Text { line.map(it => "{it.x},{-it.y}").join(" ") }

pub view Pin(mistake: Mistake, scale: F64, height: F64) {
  <g
    class="pin {mistake.dish.severity.name}"
    class.done={not walkthrough.ruined.has(mistake)}
    data-dish={mistake.dish.name}
    transform="translate({mistake.place.x} {-F64(mistake.place.y) - height}) scale({scale})"
  >
    <circle class="inked" r="15"/>
    <text y="6.5">{plan.label(planner_state.order, mistake, walkthrough.ruined)}</text>
  </g>
}

pub view Minimap() {
  live height = game.layout.height
  live room = game.layout.dining_room

  <svg
    class="minimap"
    viewBox="-20 {-@height - 20} {kitchen.width + 40} {@height + 40}"
    role="img"
    aria-label="Map of the kitchen"
  >
    <rect fill="#fff7e6" y={-@height} width={kitchen.width} height={@height}/>
    <rect
      fill="#eaa9a0"
      x={@room.left}
      y={-@height}
      width={@room.right - @room.left}
      height={@height - @room.y}
    />
    for i, block in game.layout.blocks key i {
      <rect
        class={block.material.name}
        x={block.rect.left}
        y={-block.rect.top}
        width={block.rect.width()}
        height={block.rect.height()}
      />
    }
    for mistake in planner_state.order { <Pin mistake={mistake} scale={3.6} height={58.0}/> }
    <circle class="you" cx={game.gaze.eye.x} cy={-game.gaze.eye.y} r="32"/>
  </svg>
}
