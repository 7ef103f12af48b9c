// The card that appears when a flight is over, or can't go on.
import ./boiler
import ./clock
import ./game
import ./restart { StartOver }

pub view Outcome() {
  match game.shift.stance {
    _ if game.screen == :watching => if not game.shift.is_running() { <YourTurn/> }
    :crashed(:too_fast) => <Setback title="Flat as a crêpe">
      "He came down too fast. Open both ears just before he lands."
    </Setback>
    :crashed(:too_tilted) => <Setback title="Upside-down cake">
      "He has to land on his feet. With both ears shut, his hat pulls him upright."
    </Setback>
    :boiled_over => <Setback title="The chef boils over!" is_upstairs>
      "He met the guests at {boiler.psi(game.shift.pressure)} psi, and calm is {boiler.psi(boiler.calm)} or less. Let off more steam first."
    </Setback>
    :served => <Success/>
    :standing if game.is_stranded => <Setback title="Out of steam" is_stranded>
      "There's nothing in sight to be angry about. If going back doesn't help, try the dishes in another order."
    </Setback>
    else => {}
  }
}

view Setback(title: Str, children: view(), is_upstairs: Bool = false, is_stranded: Bool = false) {
  live can_go_further_back = game.shift.last_repair != game.shift.last_landing
  live has_repaired = game.unfixed.size < game.layout.mistakes.size

  <section class="outcome paper" class.low={is_upstairs} role="alert">
    <h2>{title}</h2>
    <p>children()</p>
    <div class="row">
      <button
        class.primary={not is_stranded}
        autofocus={not is_stranded}
        on.click={game.retry_landing()}
      >
        "Retry last landing"
      </button>
      if @has_repaired and @can_go_further_back {
        <button on.click={game.return_to_repair()}>"Back to last repair"</button>
      }
      <StartOver/>
    </div>
  </section>
}

view Success() {
  live par = clock.show_seconds(game.level.par_seconds)
  live retries = game.shift.retries

  <section class="outcome paper low" role="alert">
    <h2>"Dinner is served!"</h2>
    if game.is_assisted {
      <p>"You took over from the autopilot. Fly it from the start to earn stars."</p>
    } else {
      <ul class="awards">
        <Award is_won>"Calm, with every dish saved"</Award>
        <Award is_won={game.result.is_within_par(game.level)}>
          "{clock.show_ticks(game.shift.ticks)}, against a par of {@par}"
        </Award>
        <Award is_won={@retries == 0}>
          if @retries == 0 { "No retries" } else { {@retries.with_noun("retry", "retries")} }
        </Award>
      </ul>
    }
    <div class="row">
      if game.level.next() is some(next) {
        <button class="primary" autofocus on.click={game.open(next)}>"Next kitchen"</button>
      } else {
        <button class="primary" autofocus on.click={game.show_title()}>"Hang up the hat"</button>
      }
      <button on.click={game.start_over()}>"Fly it again"</button>
    </div>
  </section>
}

view Award(is_won: Bool, children: view()) {
  <li class.won={is_won}>
    <span class="star" role="img" aria-label={if is_won { "Star won" } else { "Star missed" }}>
      if is_won { "★" } else { "☆" }
    </span>
    children()
  </li>
}

view YourTurn() {
  <section class="outcome paper low" role="alert">
    <h2>"That's one way to do it"</h2>
    <div class="row">
      <button class="primary" autofocus on.click={game.stop_watching()}>"My turn"</button>
    </div>
  </section>
}
