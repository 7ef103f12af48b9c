// The name of the leg that's shown, and the buttons that step through the plan.
import icons { Icon }
import ./game
import ./walkthrough

pub view Stepper() {
  live is_whole = walkthrough.leg is none

  <div class="stepper row" role="group" aria-label="Legs">
    <p role="status">
      <b class="leg-name">
        if walkthrough.leg is some(leg) {
          {leg.name(game.plan)}
        } else {
          "The whole plan: {walkthrough.legs.size.with_noun("leg", "legs")}"
        }
      </b>
      <small class="leg-note">
        if walkthrough.stretches.is_empty() {
          "There's nowhere to refuel."
        } else if @is_whole {
          "At first, refuel on the blue marks."
        } else {
          "Refuel on the blue marks."
        }
      </small>
    </p>
    // A button that was really disabled would drop the keyboard's focus at either end.
    <button aria-label="Previous leg" aria-disabled={@is_whole} on.click={walkthrough.step_back()}>
      <Icon name={icons.chevron_left}/>
    </button>
    <button
      aria-label="Next leg"
      aria-disabled={walkthrough.is_at_last_leg}
      on.click={walkthrough.step_forward()}
    >
      <Icon name={icons.chevron_right}/>
    </button>
    <button class="whole" aria-disabled={@is_whole} on.click={walkthrough.show_whole_plan()}>
      "Whole plan"
    </button>
  </div>
}
