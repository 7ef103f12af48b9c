// The leg of the plan that the player is looking at, and the verdict of its test.
import ./game
import ./plan { Leg }
import ./refueling
import ./trial { Verdict }

// A place in `legs`, or none for the whole plan. Moving a ticket never changes how many there are.
var position: Int? = none

pub var verdict: Verdict? = none

pub live legs = plan.legs(game.plan, game.shift)
pub live leg: Leg? = @position.map(it => @legs[it])
pub live is_at_last_leg = @position == @legs.size - 1

// The dishes that look ruined in the tower.
pub live ruined = @leg?.ruined else game.unfixed
pub live stretches = refueling.stretches(@ruined, game.layout.blocks)

pub live lines = plan.lines(@legs, game.shift)
pub live leg_line = @position.map(it => @lines[it])

pub fn show_whole_plan() { @position = none }

pub fn step_forward() {
  if not @is_at_last_leg { @position = @position.map(it => it + 1) else 0 }
}

// The whole plan comes before its first leg.
pub fn step_back() {
  @position = if @position is some(index) and index > 0 { index - 1 } else { none }
}

pub fn test_plan() {
  @verdict = trial.try_plan(game.level, game.plan, game.shift)
  if @verdict is some(:gave_up(legs_flown)) { @position = legs_flown }
}

pub fn forget_verdict() { @verdict = none }
