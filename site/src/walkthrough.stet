// The plan as the page shows it, which is worked out from planner_state.stet and the flight.
import ./game
import ./plan { Leg }
import ./planner_state
import ./refueling

pub live legs = plan.legs(planner_state.order, game.shift)
pub live leg: Leg? = planner_state.leg_index.map(it => @legs[it])
pub live is_at_last_leg = planner_state.leg_index == @legs.size - 1

// The dishes that look ruined in the tower.
pub live ruined = @leg?.ruined else game.unfixed
pub live stretches = refueling.stretches(@ruined, game.layout.blocks)

pub live lines = plan.lines(@legs, game.shift)
pub live leg_line = planner_state.leg_index.map(it => @lines[it])
