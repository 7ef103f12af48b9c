// The line of advice that's shown while he flies.
import ./boiler
import ./flight
import ./shift { Shift }

pub fn advice(shift: Shift) -> Text {
  if not shift.is_running() or shift.is_stranded() { return "" }
  if shift.stance == :flying and shift.pressure == 0 { return "Out of steam!" }
  if shift.unfixed.is_empty() { return advice_for_arrival(shift) }
  if shift.stance == :flying {
    return "Both ears lift him, and one ear tips him. Land gently on a striped mat."
  }

  advice_on_the_ground(shift)
}

fn advice_for_arrival(shift: Shift) -> Text {
  goal = "Now land in the dining room at {boiler.psi(boiler.calm)} psi or less."
  can_vent = shift.stance == :standing and shift.pressure > boiler.calm
  if can_vent { "{goal} One ear lets off steam, but keep some for the trip." } else { goal }
}

fn advice_on_the_ground(shift: Shift) -> Text {
  if flight.stands_on(shift.kitchen.dining_room, shift.body.feet()) {
    return "The guests are still waiting for {shift.unfixed.size.with_noun("dish", "dishes")}."
  }

  if shift.pressure == boiler.full { return "Full boiler! Hold both ears open to lift off." }
  if shift.in_sight().max_by(it => it.dish.severity.rank) is some(worst) {
    return "{worst.dish.ruined_name}! Let him glare, and the pressure builds."
  }

  if shift.could_refuel() {
    return "There's a mistake behind him. Tap an ear to turn him round."
  }

  "There's nothing to glare at from here, so make the steam last."
}
