// The card that appears when a flight is over, or can't go on.
import ./boiler
import ./clock
import ./game

pub view Outcome() {
  match game.shift.stance {
    :crashed(:too_fast) => <Setback title="Flat as a crêpe">
      "He came down too fast. Open both ears just before he lands."
    </Setback>
    :crashed(:too_tilted) => <Setback title="Upside-down cake">
      "He has to land on his feet. With both ears shut, his hat pulls him upright."
    </Setback>
    :boiled_over => <Setback title="The chef boils over!" is_upstairs>
      "He met the guests at {boiler.psi(game.shift.pressure)} psi, and calm is {boiler.psi(boiler.calm)} or less. Let off more steam first."
    </Setback>
    :served => <Success/>
    :standing if game.is_stranded => <Setback title="Out of steam" is_stranded>
      "There's nothing in sight to be angry about. If going back doesn't help, try the dishes in another order."
    </Setback>
    else => {}
  }
}

view Setback(title: Str, children: view(), is_upstairs: Bool = false, is_stranded: Bool = false) {
  live can_go_further_back = game.shift.last_repair != game.shift.last_landing
  live has_repaired = game.unfixed.size < game.layout.mistakes.size

  <section class="outcome paper" class.low={is_upstairs} role="alert">
    <h2>{title}</h2>
    <p>children()</p>
    <div class="row">
      <button
        class.primary={not is_stranded}
        autofocus={not is_stranded}
        on.click={game.retry_landing()}
      >
        "Retry last landing"
      </button>
      if @has_repaired and @can_go_further_back {
        <button on.click={game.return_to_repair()}>"Back to last repair"</button>
      }
      <button on.click={game.start_over()}>"Start over"</button>
    </div>
  </section>
}

view Success() {
  <section class="outcome paper low" role="alert">
    <h2>"Dinner is served!"</h2>
    <p>"Every dish was saved in {clock.show_ticks(game.shift.ticks)}."</p>
    <div class="row"><button on.click={game.start_over()}>"Fly it again"</button></div>
  </section>
}
