// The name of the leg that's shown, and the buttons that step through the plan.
import icons { Icon }
import ./planner_state
import ./walkthrough

pub view Stepper() {
  live is_whole = walkthrough.leg is none

  <div class="stepper row" role="group" aria-label="Legs">
    <p role="status">
      <b class="leg-name">
        if walkthrough.leg is some(leg) {
          {leg.name(planner_state.order)}
        } else {
          "The whole plan: {walkthrough.legs.size.with_noun("leg", "legs")}"
        }
      </b>
      <small class="leg-note">
        if walkthrough.stretches.is_empty() {
          "There's nowhere to refuel."
        } else if @is_whole {
          "At first, refuel on the blue marks."
        } else {
          "Refuel on the blue marks."
        }
      </small>
    </p>
    // A button that was really disabled would drop the keyboard's focus at either end.
    <button aria-label="Previous leg" aria-disabled={@is_whole} on.click={step_back()}>
      <Icon name={icons.chevron_left}/>
    </button>
    <button
      aria-label="Next leg"
      aria-disabled={walkthrough.is_at_last_leg}
      on.click={step_forward()}
    >
      <Icon name={icons.chevron_right}/>
    </button>
    <button class="whole" aria-disabled={@is_whole} on.click={planner_state.show_leg(none)}>
      "Whole plan"
    </button>
  </div>
}

fn step_forward() {
  if walkthrough.is_at_last_leg { return }
  planner_state.show_leg(planner_state.leg_index.map(it => it + 1) else 0)
}

// The whole plan comes before its first leg.
fn step_back() {
  index = planner_state.leg_index else return
  planner_state.show_leg(if index > 0 { index - 1 } else { none })
}
