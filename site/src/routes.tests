import ./pilot { Pilot }
import ./shift { Shift }

fn fly(level: Level, steps: List<Step>, ticks_between_choices: Int = 6) -> Shift {
  var shift = Shift(level.kitchen())
  var pilot = Pilot(steps, ticks_between_choices: ticks_between_choices)
  while shift.is_running() and not shift.is_stranded() and shift.ticks < 200 * 120 {
    _ = shift.tick(pilot.choose_ears(shift))
  }

  shift
}

test "every kitchen can be won within par on two keys, with quick reactions or slow ones" {
  level = Level.all[each(0..5)]
  shift = fly(level, route(level), ticks_between_choices: each(4, 6, 9))
  expect shift.stance == :served
  expect shift.ticks <= level.par_seconds * 120
}

test "in the brasserie, fixing the soup first leaves too little steam for the climb" {
  shift = fly(:brasserie, [
    :glare(:right), :land(330, 0),
    :pass(400, 220), :pass(690, 250), :land(715, 0),
    :pass(700, 270), :pass(400, 300), :pass(400, 500), :pass(420, 880), :land(140, 780),
  ])
  expect shift.unfixed.map(it => it.dish) == [:sauce, :cake] and shift.pressure == 0
}

test "in the pâtisserie, fixing dishes on the way down leaves no way back up" {
  shift = fly(
    :patisserie,
    patisserie[..10].list() + [
      :pass(500, 1320), :land(470, 960),
      :pass(705, 1070), :pass(705, 820), :land(700, 480),
      :pass(470, 590), :pass(470, 300), :land(480, 0), :glare(:right), :land(690, 0),
      :pass(470, 260), :pass(470, 590), :pass(705, 820), :pass(705, 1070), :pass(540, 1610),
      :land(300, 1500),
    ],
  )
  expect shift.unfixed.is_empty() and shift.pressure == 0 and shift.stance != :served
}
