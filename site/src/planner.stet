// The panel for choosing an order, before a flight or during a pause. The order is only a note to
// the player, and the dishes may be saved in any other.
import extra/sortable { Sortable }
import ./clock
import ./dishes { DishPicture }
import ./game
import ./kitchen { Dish, Mistake }
import ./plan
import ./planner_state
import ./restart { LeaveKitchen, StartOver }
import ./saved_settings
import ./stepper { Stepper }
import ./tester { Tester }
import ./walkthrough

pub view Planner() {
  live has_legs = not walkthrough.legs.is_empty()

  <section class="planner paper" class.has-legs={@has_legs} aria-label="Plan">
    <hgroup>
      <p>"Kitchen {Int(game.level) + 1} · par {clock.show_seconds(game.level.par_seconds)}"</p>
      <h2>{game.level.title}</h2>
    </hgroup>
    <p>{game.level.advice}</p>
    if @has_legs { <Stepper/> }
    <div class="tickets">
      <Sortable
        items={planner_state.order}
        id={mistake => mistake.dish}
        name={mistake => mistake.dish.ruined_name}
        label="Order of repairs"
        on.move={planner_state.move_ticket(game.level, value)}
        on.focusin={planner_state.spotlight_on(focused_dish())}
        on.focusout={planner_state.spotlight_on(none)}
      >
        view row(mistake) { <Ticket mistake={mistake}/> }
      </Sortable>
      <small>
        "Drag the tickets to plan an order. The light shows where each mistake can be seen from, until it's fixed."
      </small>
    </div>
    <div class="row">
      <button class="primary" autofocus on.click={game.fly()}>
        if game.has_begun { "Resume" } else { "Take off" }
      </button>
      if game.has_begun {
        <StartOver/>
      } else {
        <button on.click={game.watch()}>"Show me"</button>
      }
      <LeaveKitchen/>
    </div>
    if @has_legs { <Tester has_begun={game.has_begun}/> }
    <Settings/>
  </section>
}

// The dish whose ticket the keyboard is on. The focus goes to a handle that Sortable draws beside
// the ticket, so the ticket can't hear of it.
fn focused_dish() -> Dish? {
  (name, _) = try Window.find(".tickets li:has(:focus-visible) .ticket", "data-dish").first()
  Dish.from_name(name)
}

view Ticket(mistake: Mistake) {
  live dish = mistake.dish
  live is_ruined = game.unfixed.has(mistake)

  <div
    class="ticket"
    data-dish={@dish.name}
    on.pointerenter={planner_state.spotlight_on(@dish)}
    on.pointerleave={planner_state.spotlight_on(none)}
  >
    <b class="order {@dish.severity.name}" class.done={not @is_ruined}>
      {plan.label(planner_state.order, mistake, game.unfixed)}
    </b>
    <svg viewBox="-56 -84 116 88" aria-hidden="true">
      <DishPicture dish={@dish} is_ruined={@is_ruined}/>
    </svg>
    <span class="name">
      if @is_ruined { {@dish.ruined_name} } else { {@dish.saved_name} }
    </span>
    <span class="rate">
      if @is_ruined { "+{@dish.severity.anger} psi/s" } else { "Saved" }
    </span>
  </div>
}

view Settings() {
  <div class="settings row">
    <label>
      <input
        type="checkbox"
        role="switch"
        checked={saved_settings.current.has_sound}
        on.change={saved_settings.set_sound(checked)}
      />
      "Sound"
    </label>
    <label>
      <input
        type="checkbox"
        role="switch"
        checked={saved_settings.current.swaps_ears}
        on.change={saved_settings.set_swapped(checked)}
      />
      "Left key flies left"
    </label>
  </div>
}
