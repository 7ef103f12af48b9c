// The picture of the kitchen, from back to front.
import ./blocks { BlockPatterns, BlockPicture }
import ./chef { Chef }
import ./dining_room { Carpet, DiningRoom }
import ./game
import ./glare { Beam, Glare }
import ./map { Pin, PlanLine, RefuelingSpots }
import ./scenery { BackWall, City }
import ./station { Station }

pub view Stage() {
  <div class="stage">
    <svg viewBox={game.camera.view_box()} role="img" aria-label={game.level.title}>
      <defs><BlockPatterns/></defs>
      <City camera_y={game.camera.y}/>
      <BackWall level={game.level}/>
      <DiningRoom layout={game.layout} mood={dining_room.mood_for(game.shift.stance)}/>
      if game.screen == :planning {
        <RefuelingSpots/>
      } else if game.shift.is_running() {
        <Beam gaze={game.gaze} blocks={game.layout.blocks} is_angry={not game.in_sight.is_empty()}/>
      }
      <Puffs/>
      for i, block in game.layout.blocks key i { <BlockPicture block={block}/> }
      <Carpet layout={game.layout}/>
      for mistake in game.layout.mistakes {
        <Station mistake={mistake} is_ruined={game.unfixed.has(mistake)}/>
      }
      if game.screen == :planning {
        scale = game.camera.label_scale()
        <PlanLine scale={scale}/>
        for mistake in game.plan {
          <Pin mistake={mistake} scale={scale} height={75.0 + 15.0 * scale}/>
        }
      } else if game.shift.is_running() {
        for mistake in game.in_sight { <Glare gaze={game.gaze} mistake={mistake}/> }
      }
      <Chef
        body={game.shift.body}
        stance={game.shift.stance}
        pressure={game.shift.pressure}
        jets={game.jets}
      />
    </svg>
  </div>
}

view Puffs() {
  <g class="puffs" fill="#fff">
    for puff in game.steam.puffs {
      <circle
        cx={puff.x.round()}
        cy={-puff.y.round()}
        r={puff.radius().round_to(1)}
        fill-opacity={puff.opacity().round_to(2)}
      />
    }
  </g>
}
