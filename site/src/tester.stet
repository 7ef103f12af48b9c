// The button that has the autopilot try the plan, and what came of that.
import ./game
import ./planner_state
import ./walkthrough

pub view Tester(has_begun: Bool) {
  live pilot = if has_begun {
    "Starting from where Retry would put him, the autopilot"
  } else {
    "The autopilot"
  }

  <div class="tester" id="tester">
    <div class="row">
      <button on.click={test_plan()}>"Test my plan"</button>
      if not has_begun and planner_state.verdict is some(:served(route)) {
        <button on.click={game.watch(route: route)}>"Watch my plan"</button>
      }
    </div>
    <p class="verdict" class.passed={planner_state.verdict is some(:served(_))} role="status">
      match planner_state.verdict {
        none => {}
        some(:served(_)) => "{@pilot} served dinner."
        some(:gave_up(legs_flown)) => {
          leg = walkthrough.legs[legs_flown]
          place = leg.place_in(planner_state.order)
          "{@pilot} gave up in leg {place}, to {leg.destination()}. You may fly it better."
        }
      }
    </p>
  </div>
}

fn test_plan() {
  planner_state.test_plan(game.level, game.shift)

  // On a small screen, the verdict may come out below the edge of the panel.
  Window.scroll_into_view("tester")
}
