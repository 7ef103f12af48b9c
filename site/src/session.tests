fn Session.run(edit self, ticks: Int) {
  for _ in 0..ticks { _ = @tick(Ears {}) }
}

test "the player can't take over a demonstration by pausing or resuming it" {
  var session = Session()
  session.hand_to_pilot(:watching)
  session.run(1200)
  session.pause()
  session.fly()
  expect session.screen == :watching and session.shift.unfixed.size == 1
  session.stop_watching()
  expect session.screen == :planning and session.shift.unfixed.size == 2
}

test "a flight that the player has begun isn't lost to a demonstration" {
  var session = Session()
  session.open(:cellar)
  session.fly()
  session.run(5)
  session.pause()
  session.run(5)
  session.hand_to_pilot(:watching)
  session.stop_watching()
  expect session.screen == :planning and session.level == :cellar and session.shift.ticks == 5
}

fn watching(level: Level) -> Session {
  var session = Session()
  session.open(level)
  session.hand_to_pilot(:watching)
  session
}

type TickOfTheBistro = Int where 0 <= it < 2775

test "whenever he's taken over, he flies on from there by the player's ears alone" (
  moment: TickOfTheBistro,
  presses: List<Ears>,
) {
  var session = watching(:bistro)
  session.run(moment)
  var alone = copy session.shift
  expect session.take_over(:key) and session.screen == :flying and session.is_assisted
  for ears in presses {
    for _ in 0..30 { expect session.tick(ears) == alone.tick(ears) }
  }

  expect session.shift == alone
}

// How long each kitchen's demonstration takes. Any change to how he or the autopilot flies is
// likely to show here.
table demonstration_ticks(level: Level) -> Int {
  :bistro     => 2775
  :brasserie  => 4462
  :patisserie => 7812
  :cellar     => 8615
  :hotel      => 8844
}

test "a demonstration keeps its time whatever is held, and can't be taken over once it has ended" {
  level = Level.all[each(0..5)]
  held = Ears { left: each(false, true), right: each(false, true) }
  var session = watching(level)
  for _ in 0..10_000 { _ = session.tick(held) }
  expect session.shift.stance == :served and session.shift.ticks == demonstration_ticks(level)
  expect not session.take_over(:key) and session.screen == :watching
}
