// The test of a plan. scout.stet only proposes a route, and the verdict comes from flying that in
// one go, on a copy of the player's shift.
import ./boiler { Ears }
import ./kitchen { Mistake }
import ./levels { Level }
import ./pilot { Pilot, Step }
import ./scout
import ./shift { Event, Shift }

pub type Verdict = served(route: List<Step>) | gave_up(legs_flown: Int)

fn ticked(take shift: Shift, ears: Ears) -> (Shift, Event) {
  event = shift.tick(ears)
  (shift, event)
}

// What would come of a player's holding these ears, one for each tick.
spec fn played(start: Shift, presses: [Ears]) -> (Shift, [Mistake]) {
  ears = presses.last() else return (start, [])
  (before, saved) = played(start, presses[..presses.size - 1])
  (shift, event) = ticked(before, ears)
  (shift, if event is :repaired(mistake) { saved + [mistake] } else { saved })
}

// Some way of pressing the two keys saves the dishes in just this order, and serves dinner.
spec fn can_be_won(start: Shift, order: [Mistake]) -> Bool {
  any presses: List<Ears> {
    (end, saved) = played(start, presses)
    end.stance == :served and saved == order
  }
}

fn retried(take shift: Shift) -> Shift {
  shift.retry_landing()
  shift
}

// Tries the dishes that are left, from where Retry would put him. Before take-off, that's the
// start.
pub fn try_plan(level: Level, plan: [Mistake], shift: Shift) -> Verdict {
  claim if result is :served(_) {
    can_be_won(retried(shift), plan.filter(it => shift.unfixed.has(it)))
  }

  start = retried(shift)
  order = plan.filter(it => shift.unfixed.has(it))
  judge(start, order, scout.find_route(level, start, order))
}

fn judge(start: Shift, order: [Mistake], route: List<Step>) -> Verdict {
  claim if result is :served(flown) { flown == route and can_be_won(start, order) }

  var shift = copy start, pilot = Pilot(route), saved = List<Mistake>()

  // Only the proof reads these.
  var presses = List<Ears>()
  while shift.is_running() {
    invariant identical(shift, played(start, presses).0) and saved == played(start, presses).1

    ears = pilot.choose_ears(shift)
    if pilot.is_finished() { break }
    presses.push(ears)
    (next, event) = ticked(shift, ears)
    shift = next
    if event is :repaired(mistake) { saved.push(mistake) }
  }

  if shift.stance == :served and saved == order { :served(route) } else { :gave_up(saved.size) }
}
