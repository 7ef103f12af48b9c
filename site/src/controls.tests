import test_tabs { BrowserTab, css, wait }
import ./helpers {
  Silence, chef_facing, hold, open_ears, psi_shown, retry_count, start_flying, start_planning,
  time_shown,
}
import ./sound { Speaker }

with test_tabs, Speaker = Silence {}

test "a tap that's over before the next frame still turns him round" {
  tab = start_flying()
  wait(1s)
  if each(true, false) { tab.press("right") } else { tab.click("Right ear") }
  wait(100ms)
  expect chef_facing(tab) == "left"
}

type Control = arrow | letter | pad

fn hold_ear_with(tab: BrowserTab, control: Control, side: Side, time: Duration) {
  match control {
    :arrow => hold(tab, [side.name], time)
    :letter => hold(tab, [if side == :left { "a" } else { "d" }], time)
    :pad => {
      tab.hover(css(".pad.{side.name}"))
      tab.pointer_down()
      wait(time)
      tab.pointer_up()
    }
  }
}

test "every press opens its own ear and then shuts it, however it falls between frames" {
  set_time_limit(120s)
  control = each(Control.arrow, Control.letter, Control.pad)
  tab = start_planning()
  tab.set_frame_rate(each(10, 60, 144))
  tab.click("Take off")

  // These waits drift against the frames, so each press begins at another point between two.
  for length in [0ms, 2ms, 5ms, 12ms, 40ms, 90ms, 120ms] {
    for (side, turns_to) in [(Side.right, "left"), (Side.left, "right")] {
      hold_ear_with(tab, control, side, length)
      wait(213ms)
      expect chef_facing(tab) == turns_to and open_ears(tab) == []
    }
  }
}

test "a tap while he isn't flying isn't kept for later" {
  tab = start_planning()
  tab.press("right")
  tab.click("Take off")
  wait(1s)
  tab.press("p")
  tab.press("right")
  tab.press("p")
  wait(1s)
  expect chef_facing(tab) == "right" and psi_shown(tab) == 36
}

test "a key that's pressed with Alt or Ctrl is left to the browser" {
  tab = start_flying()
  wait(2s)
  for key in ["alt+r", "alt+p", "alt+d", "ctrl+d"] { tab.press(key) }
  wait(1s)
  expect time_shown(tab) == "0:03.0" and chef_facing(tab) == "right" and psi_shown(tab) == 54
  expect retry_count(tab) == 0
}

test "P takes off and resumes, and Esc only pauses" {
  tab = start_planning()
  tab.press("escape")
  expect tab.is_visible("Take off")
  tab.press("p")
  wait(1s)
  for _ in 0..2 {
    tab.press("escape")
    wait(1s)
    expect tab.is_visible("Resume")
  }

  tab.press("p")
  expect time_shown(tab) == "0:01.0"
  wait(1s)
  expect time_shown(tab) == "0:02.0"
}

test "R and P are known on a Russian keyboard" {
  expect name_of_key(KeyEvent { key: "к", code: "KeyR" }) == "r"
  expect name_of_key(KeyEvent { key: "з", code: "KeyP" }) == "p"
}

// What the keys in the places of QWERTY's R and P type, and the letter that's marked on each. Where
// a layout has no Latin letters, its keys have QWERTY's as well.
table Layout | at_r: Str | marked_at_r: Str | at_p: Str | marked_at_p: Str {
  english    | "r"       | "r"              | "p"       | "p"
  caps_lock  | "R"       | "r"              | "P"       | "p"
  dvorak     | "p"       | "p"              | "l"       | "l"
  colemak    | "p"       | "p"              | ";"       | ";"
  turkish_f  | "ı"       | "ı"              | "p"       | "p"
  russian    | "К"       | "r"              | "З"       | "p"
  greek      | "ρ"       | "r"              | "π"       | "p"
  hebrew     | "ר"       | "r"              | "פ"       | "p"
  arabic     | "ق"       | "r"              | "ح"       | "p"
  thai       | "พ"       | "r"              | "ย"       | "p"
  hindi      | "ी"       | "r"              | "ज"       | "p"
}

test "on any layout, a key is known by the Latin letter that's marked on it" (layout: Layout) {
  expect name_of_key(KeyEvent { key: layout.at_r, code: "KeyR" }) == layout.marked_at_r
  expect name_of_key(KeyEvent { key: layout.at_p, code: "KeyP" }) == layout.marked_at_p
}

expect name_of_key(KeyEvent { key: "Escape", code: "CapsLock" }) == "escape"
