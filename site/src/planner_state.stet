// Everything that the player has chosen in the planner. It can't reach the flight: game.stet says
// when that changes, and walkthrough.stet puts the two together for the views.
//
//   When                                              order      verdict   leg and spotlight
//   a kitchen is opened                               recalled   goes      go
//   the flight goes on, starts over or is taken over  stays      goes      go
//   a demonstration begins                            stays      stays     go
//   a ticket is moved                                 changes    goes      stay
import extra/sortable
import ./kitchen { Dish, Mistake }
import ./levels { Level }
import ./saved_plans
import ./shift { Shift }
import ./trial { Verdict }

// The open kitchen's tickets. There are none until one has been opened.
pub var order: List<Mistake> = []

// What came of testing this order, from where the flight now stands.
pub var verdict: Verdict? = none

// Which of the legs that are left is shown, or none for the whole plan. Moving a ticket never
// changes how many there are.
pub var leg_index: Int? = none

// The dish whose ticket is under the pointer, or has the keyboard's focus.
pub var spotlight: Dish? = none

pub fn reset_for_kitchen(level: Level) {
  @order = saved_plans.recall(level)
  reset_for_flight()
}

pub fn reset_for_flight() {
  @verdict = none
  reset_for_demonstration()
}

// The verdict stays, so that a plan can be watched again.
pub fn reset_for_demonstration() {
  @leg_index = none
  @spotlight = none
}

pub fn move_ticket(level: Level, move: sortable.Move<Dish>) {
  move.apply(edit @order, mistake => mistake.dish)
  saved_plans.keep(level, @order)
  @verdict = none
}

pub fn test_plan(level: Level, shift: Shift) {
  @verdict = trial.try_plan(level, @order, shift)
  if @verdict is some(:gave_up(legs_flown)) { @leg_index = legs_flown }
}

pub fn show_leg(index: Int?) { @leg_index = index }
pub fn spotlight_on(dish: Dish?) { @spotlight = dish }
