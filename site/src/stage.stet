// The picture of the kitchen, from back to front.
import ./blocks { BlockPatterns, BlockPicture }
import ./camera { Camera }
import ./chef { Chef }
import ./dining_room { Carpet, DiningRoom }
import ./frames { seconds_between }
import ./game
import ./glare { Beam, Glare }
import ./map { Pin, PlanLine, RefuelingMarks, RefuelingSpots }
import ./planner_state
import ./scenery { BackWall, City }
import ./station { Station }
import ./walkthrough

var camera = Camera.showing_all_of(game.layout)

task move_camera {
  var last_frame = await Window.next_frame()
  loop {
    now = await Window.next_frame()
    @camera = @camera.eased_toward(camera_target(), seconds_between(last_frame, now))
    last_frame = now
  }
}

fn camera_target() -> Camera {
  match game.screen {
    :title | :planning => Camera.showing_all_of(game.layout)
    :flying | :watching => Camera.following(game.shift.body, game.layout)
  }
}

pub view Stage() {
  <div class="stage">
    <svg viewBox={@camera.view_box()} role="img" aria-label={game.level.title}>
      <defs><BlockPatterns/></defs>
      <City camera_y={@camera.y}/>
      <BackWall level={game.level}/>
      <DiningRoom layout={game.layout} mood={dining_room.mood_for(game.shift.stance)}/>
      if game.screen == :planning {
        <RefuelingSpots/>
      } else if game.shift.is_running() {
        <Beam gaze={game.gaze} blocks={game.layout.blocks} is_angry={not game.in_sight.is_empty()}/>
      }
      <Puffs/>
      for i, block in game.layout.blocks key i { <BlockPicture block={block}/> }
      <Carpet layout={game.layout}/>
      for mistake in game.layout.mistakes {
        <Station mistake={mistake} is_ruined={walkthrough.ruined.has(mistake)}/>
      }
      if game.screen == :planning {
        scale = @camera.label_scale()
        <PlanLine scale={scale}/>
        <RefuelingMarks scale={scale}/>
        for mistake in planner_state.order {
          <Pin mistake={mistake} scale={scale} height={75.0 + 15.0 * scale}/>
        }
      } else if game.shift.is_running() {
        for mistake in game.in_sight { <Glare gaze={game.gaze} mistake={mistake}/> }
      }
      <Chef
        body={game.shift.body}
        stance={game.shift.stance}
        pressure={game.shift.pressure}
        jets={game.jets}
      />
    </svg>
  </div>
}

view Puffs() {
  <g class="puffs" fill="#fff">
    for puff in game.steam.puffs {
      <circle
        cx={puff.x.round()}
        cy={-puff.y.round()}
        r={puff.radius().round_to(1)}
        fill-opacity={puff.opacity().round_to(2)}
      />
    }
  </g>
}
