// The first screen, which explains the game and lists the kitchens.
import ./chef { Head }
import ./clock
import ./controls { Side }
import ./game
import ./levels { Level }
import ./saved_records

pub view Title() {
  <section class="title-card paper">
    <header>
      <Portrait/>
      <h1><small>"The Chef"</small>" Boils Over"</h1>
    </header>
    <p>
      "He flies on the steam from his ears, and only the sight of a ruined dish makes more. Land beside each one to save it, and reach the dining room calm. "
      <strong>"Every dish you fix is one less place to refuel."</strong>
    </p>
    <ul class="keys">
      <li><span><kbd>"←"</kbd></span>{one_ear(:left)}</li>
      <li><span><kbd>"←"</kbd><kbd>"→"</kbd></span>"Both ears lift him"</li>
      <li><span><kbd>"→"</kbd></span>{one_ear(:right)}</li>
    </ul>
    <div class="row">
      <button class="primary" autofocus on.click={game.open(saved_records.current.next_to_play())}>
        "Play"
      </button>
    </div>
    <ol class="kitchens" aria-label="Kitchens">
      for level in Level.all { <li><KitchenButton level={level}/></li> }
    </ol>
  </section>
}

// This is the same chef who is flying behind the card, seen up close.
view Portrait() {
  <svg class="inked" viewBox="-50 -62 100 104" aria-hidden="true">
    <Head pressure={game.shift.pressure} facing={:right} jets={game.jets}/>
  </svg>
}

fn one_ear(key: Side) -> Str {
  if controls.other_if_swapped(key) == :left {
    "Left ear tips him right"
  } else {
    "Right ear tips him left"
  }
}

view KitchenButton(level: Level) {
  live best = saved_records.current.best(level)
  live stars = @best.map(it => it.stars(level)) else 0

  <button class="plain" on.click={game.open(level)}>
    <b>{level.title}</b>
    <span class="detail">
      if @best is some(best) {
        {clock.show_ticks(best.ticks)}
      } else {
        {level.kitchen().mistakes.size.with_noun("dish", "dishes")}
      }
    </span>
    <span class="stars" role="img" aria-label="{@stars} of 3 stars">
      "{"★".repeat(@stars)}{"☆".repeat(3 - @stars)}"
    </span>
  </button>
}
