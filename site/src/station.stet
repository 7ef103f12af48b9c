// A dish in its place in the kitchen, with the mat that the chef has to land on.
import ./dishes { DishPicture }
import ./kitchen { Mistake }

pub view Station(mistake: Mistake, is_ruined: Bool) {
  live mat = mistake.mat()

  <g class="station" class.ruined={is_ruined} data-dish={mistake.dish.name}>
    <rect
      class="mat-bed inked"
      x={@mat.left}
      y={-@mat.y - 2}
      width={@mat.right - @mat.left}
      height="11"
      rx="3"
    />
    if is_ruined {
      <path class="mat" d="M {@mat.left + 4} {-F64(@mat.y) + 3.5} H {@mat.right - 4}"/>
    }
    <g transform="translate({mistake.place.x} {-mistake.place.y - 1})">
      if not is_ruined { <Sparkles/> }
      <g class="dish" key={is_ruined}><DishPicture dish={mistake.dish} is_ruined={is_ruined}/></g>
    </g>
  </g>
}

view Sparkles() {
  <circle class="burst" cy="-30" r="120"/>
  for i, (x, y) in [(-46, -44), (42, -62), (52, -24)] key i {
    <g transform="translate({x} {y})">
      <path
        class="sparkle"
        style.animation-delay="{-i * 450}ms"
        d="M 0 -9 q 1 8 9 9 q -8 1 -9 9 q -1 -8 -9 -9 q 8 -1 9 -9 z"
      />
    </g>
  }
}
