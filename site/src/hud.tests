import test_tabs { css, wait }
import ./helpers {
  Silence, advice_shown, fly, hold, psi_shown, saved_and_time, start_flying, start_planning,
  time_shown, to_the_cake, to_the_sauce,
}
import ./sound { Speaker }

with test_tabs, Speaker = Silence {}

test "the gauge rises at the rate that's written over the cake, and stops at 100" {
  tab = start_flying()
  expect psi_shown(tab) == 0 and tab.texts(css(".temper")) == ["CALM"]
  expect tab.texts(css(".glare")) == ["+18 psi/s"]
  wait(2s)
  expect psi_shown(tab) == 36 and tab.texts(css(".temper")) == ["ANGRY"]
  wait(5s)
  expect psi_shown(tab) == 100
  expect tab.attribute(css(".needle"), "transform") == "rotate(135.0)"
}

test "the glare runs from the cake to his eye, and goes when he turns his back" {
  tab = start_flying()
  ends = ["x1", "y1", "x2", "y2"].map(name => tab.attribute(css(".glare line"), name) else "")
  expect ends == ["550", "-94", "140", "-36"]
  wait(2s)
  hold(tab, ["right"], 50ms)
  wait(3s)
  expect tab.count(css(".glare")) == 0 and psi_shown(tab) == 36
}

test "a dish that's saved gives no more steam" {
  tab = start_flying()
  fly(tab, to_the_cake)
  hold(tab, ["left"], 2s)
  hold(tab, ["right"], 2s)
  after_venting = psi_shown(tab)
  wait(2s)
  expect after_venting < 70 and psi_shown(tab) == after_venting
}

test "the advice follows what he's doing, and the clock and the count keep up" {
  tab = start_flying()
  expect advice_shown(tab) == "Fallen cake! Let him glare, and the pressure builds."
  hold(tab, ["right"], 100ms)
  expect tab.is_visible("There's a mistake behind him. Tap an ear to turn him round.")
  hold(tab, ["left"], 100ms)
  wait(6750ms)
  expect tab.is_visible("Full boiler! Hold both ears open to lift off.")
  expect saved_and_time(tab) == ["0 of 2", "0:07.0"]
}

test "with every dish saved, he's advised to let off steam until he's calm" {
  set_time_limit(120s)
  goal = "Now land in the dining room at 25 psi or less."
  tab = start_flying()
  fly(tab, to_the_sauce)
  expect psi_shown(tab) == 100
  expect advice_shown(tab) == "{goal} One ear lets off steam, but keep some for the trip."
  hold(tab, ["left"], 9500ms)
  expect psi_shown(tab) == 24 and advice_shown(tab) == goal
}

test "the clock and the boiler keep the same time on a slow screen and a fast one" {
  set_time_limit(120s)
  tab = start_planning()
  tab.set_frame_rate(each(10, 30, 60, 144))
  tab.click("Take off")
  wait(4s)
  expect time_shown(tab) == "0:04.0" and psi_shown(tab) == 72
}

test "at five frames a second, the clock and the boiler both run at half speed" {
  tab = start_planning()
  tab.set_frame_rate(5)
  tab.click("Take off")
  wait(4s)
  expect time_shown(tab) == "0:02.0" and psi_shown(tab) == 36
}
