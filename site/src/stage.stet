// The picture of the kitchen, from back to front.
import ./blocks { BlockPatterns, BlockPicture }
import ./chef { Chef }
import ./game
import ./kitchen
import ./station { Station }

pub view Stage() {
  <div class="stage">
    <svg viewBox={game.camera.view_box()} role="img" aria-label={game.level.title}>
      <defs><BlockPatterns/></defs>
      <rect
        y={-game.layout.height}
        width={kitchen.width}
        height={game.layout.height}
        fill="#f6e7c8"
      />
      for i, block in game.layout.blocks key i { <BlockPicture block={block}/> }
      for mistake in game.layout.mistakes {
        <Station mistake={mistake} is_ruined={game.unfixed.has(mistake)}/>
      }
      <Chef
        body={game.shift.body}
        stance={game.shift.stance}
        pressure={game.shift.pressure}
        jets={game.shift.jets}
      />
    </svg>
  </div>
}
