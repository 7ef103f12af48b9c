fn Session.run(edit self, ticks: Int) {
  for _ in 0..ticks { _ = @tick(Ears {}) }
}

test "the player can't take over a demonstration by pausing or resuming it" {
  var session = Session()
  session.hand_to_pilot(:watching)
  session.run(1200)
  session.pause()
  session.fly()
  expect session.screen == :watching and session.shift.unfixed.size == 1
  session.stop_watching()
  expect session.screen == :planning and session.shift.unfixed.size == 2
}

test "a flight that the player has begun isn't lost to a demonstration" {
  var session = Session()
  session.open(:cellar)
  session.fly()
  session.run(5)
  session.pause()
  session.run(5)
  session.hand_to_pilot(:watching)
  session.stop_watching()
  expect session.screen == :planning and session.level == :cellar and session.shift.ticks == 5
}
