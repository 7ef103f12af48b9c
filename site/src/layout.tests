// What covers what, on screens of every shape.
import test_tabs { BrowserTab, css, wait }
import ./helpers { Silence, hold }
import ./sound { Speaker }

with test_tabs, Speaker = Silence {}

// Frames are slow in Chromium, so this asks for few of them.
fn start_at(width: Int, height: Int) -> BrowserTab {
  tab = test_tabs.open_blank_tab()
  tab.add_touch_screen()
  tab.set_reduced_motion(true)
  tab.resize(width, height)
  tab.visit("/")
  tab.set_frame_rate(10)
  tab.click("Play")
  tab.click("Take off")
  wait(2s)
  tab
}

fn crash(tab: BrowserTab) {
  hold(tab, ["left", "right"], 1500ms)
  wait(3s)
  expect tab.is_visible("Flat as a crêpe")
}

test "on a phone that's held sideways, Start over doesn't appear under the player's thumb" {
  set_time_limit(120s)
  tab = start_at(568, 270)
  crash(tab)
  expect not tab.bounding_box("Start over").overlaps(tab.bounding_box("Right ear"))
}

test "on a phone that's held sideways, the clock and the chef can be seen" {
  set_time_limit(120s)
  tab = start_at(568, 270)
  expect not tab.bounding_box(css(".time")).overlaps(tab.bounding_box("Left ear"))
  expect not tab.bounding_box(css(".chef")).overlaps(tab.bounding_box(css(".advice")))
}

test "on a narrow phone, Pause is on the screen" {
  set_time_limit(120s)
  pause = start_at(320, 480).bounding_box("Pause")
  expect pause.x + pause.width <= 320.0
}

// Phones upright and sideways, less the browser's own bars, and then tablets and windows.
const screens: List<(Int, Int)> = [
  (320, 480), (360, 560), (390, 664), (568, 270), (640, 300), (667, 330), (844, 340), (915, 412),
  (768, 954), (800, 500), (800, 700), (1024, 625), (1280, 800),
]

// Names each of these parts that's off the screen, and each pair that overlaps, on every screen.
fn clashes(tab: BrowserTab, parts: [Str]) -> List<Text> {
  var found = List<Text>()
  for (width, height) in screens {
    tab.resize(width, height)
    shown = parts.filter(it => tab.is_visible(css(it)))
    boxes = shown.map(it => tab.bounding_box(css(it)))
    for i, box in boxes {
      fits = 0.0 <= box.x <= F64(width) - box.width and 0.0 <= box.y <= F64(height) - box.height
      if not fits { found.push("{width}×{height}: {shown[i]} is cut off") }
      for j in 0..i {
        if box.overlaps(boxes[j]) { found.push("{width}×{height}: {shown[i]} is on {shown[j]}") }
      }
    }
  }

  found
}

test "on any screen, the chef, the instruments and the controls are whole and apart" {
  set_time_limit(120s)
  tab = start_at(1280, 800)
  parts = [
    ".chef", ".gauge", "dl", "[aria-label=Retry]", "[aria-label=Pause]", ".minimap", ".advice",
    ".pad.left", ".pad.right",
  ]
  expect parts.all(it => tab.is_visible(css(it)))
  expect clashes(tab, parts) == []
}

test "on any screen, the card after a flight is whole, and keeps off the pads" {
  set_time_limit(120s)
  tab = start_at(1280, 800)
  crash(tab)
  parts = [".outcome", ".pad.left", ".pad.right"]
  expect parts.all(it => tab.is_visible(css(it)))
  expect clashes(tab, parts) == []
}
