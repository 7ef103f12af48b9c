// What covers what, on screens of every shape. The rules that are tested are in site/layouts.css.
import test_tabs { BrowserTab, css, open_tab, wait }
import ./helpers {
  Card, Silence, bring_up, card_title, enter, leg_name, open_phone, retry_count, saved_and_time,
  take_off_on_a_phone,
}
import ./levels { Level }
import ./sound { Speaker }

with test_tabs, Speaker = Silence {}

// Phones upright and sideways, less the browser's own bars, then parts of a split screen, and then
// tablets and windows.
const devices: List<(Int, Int)> = [
  (320, 480), (360, 560), (360, 640), (390, 664),
  (568, 270), (640, 300), (667, 330), (844, 340), (915, 412),
  (412, 380), (480, 320), (500, 480),
  (768, 954), (800, 500), (800, 700), (1024, 625), (1280, 800),
]

// Any window that's at least as large as one of these has to be playable.
const smallest: List<(Int, Int)> = [(320, 480), (380, 380), (480, 320), (568, 270)]

// A layout is tightest at those limits, and just past each size at which layouts.css changes it.
const widths_past_a_change: List<Int> = [350, 480, 568, 940]
const heights_past_a_change: List<Int> = [401, 480, 501, 541, 601, 621]

// The least and the most that a small wide window can be, and two in the long gap after that.
const other_widths: List<Int> = [381, 567, 680, 800]

const widths: List<Int> = smallest.map(it => it.0) + widths_past_a_change + other_widths
const heights: List<Int> = smallest.map(it => it.1) + heights_past_a_change

const grid: List<(Int, Int)> = widths
  .flat_map(width => heights.map(height => (width, height)))
  .filter(it => smallest.any(least => it.0 >= least.0 and it.1 >= least.1))

const screens: List<(Int, Int)> = Set.of(devices + grid).keys()

const layouts: Str = embed "../layouts.css"

// The pixels of each query in layouts.css on this feature, such as 567 for "(max-width: 567px)".
fn sizes_asked(feature: Str) -> List<Int> {
  layouts.split_text("({feature}: ").list().filter_map(it => it.cut('p').0.to_int())
}

fn sizes_past_a_change(side: Str) -> List<Int> {
  Set.of(sizes_asked("max-{side}").map(it => it + 1) + sizes_asked("min-{side}")).keys().sorted()
}

test "the screens follow the sizes in layouts.css" {
  expect widths_past_a_change == sizes_past_a_change("width")
  expect heights_past_a_change == sizes_past_a_change("height")
}

// Resizes the window to each screen in turn, and gathers what's wrong there.
fn faults_on_any_screen(tab: BrowserTab, faults: fn(Int, Int) -> List<Text>) -> List<Text> {
  var found = List<Text>()
  for (width, height) in screens {
    tab.resize(width, height)
    found += faults(width, height).map(fault => "{width}×{height}: {fault}")
  }

  found
}

fn fault_if(is_wrong: Bool, fault: Str) -> List<Text> {
  if is_wrong { ["{fault}"] } else { [] }
}

// Names each of these parts that's off the screen, and each pair that overlaps. The test fails if
// one isn't shown.
fn clashes(tab: BrowserTab, width: Int, height: Int, parts: [Str]) -> List<Text> {
  var found = List<Text>()
  boxes = parts.map(it => tab.bounding_box(css(it)))
  for i, box in boxes {
    fits = 0.0 <= box.x <= F64(width) - box.width and 0.0 <= box.y <= F64(height) - box.height
    if not fits { found.push("{parts[i]} is cut off") }
    for j in 0..i {
      if box.overlaps(boxes[j]) { found.push("{parts[i]} is on {parts[j]}") }
    }
  }

  found
}

// Whether none of the part spills out of its holder, or has been scrolled away.
fn is_inside(tab: BrowserTab, part: Str, holder: Str) -> Bool {
  outer = tab.bounding_box(css(holder))
  tab.bounding_boxes(css(part)).all(it => {
    outer.x <= it.x <= outer.x + outer.width - it.width
      and outer.y <= it.y <= outer.y + outer.height - it.height
  })
}

const retry_and_pause: List<Str> = ["[aria-label=Retry]", "[aria-label=Pause]"]
const stop: List<Str> = ["[aria-label=Stop]"]
const pads: List<Str> = [".pad.left", ".pad.right"]

fn faults_of_the_flight(tab: BrowserTab, commands: [Str]) -> List<Text> {
  faults_on_any_screen(tab, (width, height) => {
    var parts: List<Str> = [".chef", ".gauge", "dl", ".advice"] + pads + commands
    if width > height and width >= 568 { parts.push(".minimap") }
    clashes(tab, width, height, parts)
      + fault_if(tab.is_visible(css(".minimap")) != parts.has(".minimap"), "it has a map")
      + fault_if(not is_inside(tab, "dd", "dl"), "a figure is out of its box")
  })
}

// A card that was too tall would scroll, so its buttons have to be inside it.
fn faults_of_the_card(tab: BrowserTab, commands: [Str]) -> List<Text> {
  faults_on_any_screen(tab, (width, height) => {
    is_whole = not tab.overflows_horizontally(css(".outcome"))
      and is_inside(tab, ".outcome button", ".outcome")

    clashes(tab, width, height, [".outcome"] + pads + commands)
      + fault_if(not is_whole, "it has to scroll")
  })
}

test "on any screen, the chef, the instruments and the controls are whole and apart" {
  set_time_limit(120s)
  has_touch_screen = each(true, false)
  tab = if has_touch_screen { open_phone(1280, 800) } else { open_tab("/") }
  tab.set_reduced_motion(true)
  for name in ["Play", "Take off"] { tab.click(name) }

  // By now the camera has closed in on him.
  wait(2s)
  expect faults_of_the_flight(tab, retry_and_pause) == []
}

test "on any screen, the chef is at least 15 pixels tall" {
  set_time_limit(120s)
  tab = take_off_on_a_phone(1280, 800)
  faults = faults_on_any_screen(tab, (_, _) => {
    fault_if(tab.bounding_box(css(".chef")).height < 15.0, "he's too small")
  })

  expect faults == []
}

test "on any screen, the card after a flight is whole, and keeps off the pads, Retry and Pause" {
  set_time_limit(300s)
  tab = open_phone(568, 270)
  bring_up(
    tab,
    each(Card.too_fast, Card.too_tilted, Card.out_of_steam, Card.boiled_over, Card.served),
  )
  expect faults_of_the_card(tab, retry_and_pause) == []

  // So a tap reaches Pause, which stops the clock and costs nothing, and Resume brings the card
  // back.
  for (width, height) in [(320, 480), (568, 270), (667, 330), (800, 500)] {
    tab.resize(width, height)
    wait(1s)
    before = (card_title(tab), saved_and_time(tab))
    tab.tap("Pause")
    wait(1s)
    tab.tap("Resume")
    expect (card_title(tab), saved_and_time(tab)) == before and retry_count(tab) == 0
  }
}

test "on any screen, a demonstration's advice, Stop and last card are whole, and keep off the pads" {
  set_time_limit(120s)
  tab = open_phone(1280, 800)
  if each(false, true) {
    bring_up(tab, :demonstration_over)
    expect tab.is_visible("My turn") and faults_of_the_card(tab, stop) == []
  } else {
    for name in ["Play", "Show me"] { tab.click(name) }
    wait(2s)
    expect faults_of_the_flight(tab, stop) == []
  }
}

// That kitchen's planner on a touch screen, once the camera has drawn back.
fn show_whole_tower(level: Level, width: Int, height: Int) -> BrowserTab {
  tab = open_phone(width, height)
  enter(tab, level)
  wait(2s)
  tab
}

test "on any screen, the whole tower is seen beside the title or the planner, which is whole" {
  set_time_limit(120s)
  (panel, level) =
    each((".title-card", none), (".planner", some(Level.bistro)), (".planner", some(Level.hotel)))
  tab = if level is some(chosen) {
    show_whole_tower(chosen, 1280, 800)
  } else {
    open_phone(1280, 800)
  }

  faults = faults_on_any_screen(tab, (width, height) => {
    tower = ".wall > rect"
    var found = clashes(tab, width, height, [tower, panel])
      + fault_if(tab.bounding_box(css(tower)).height < 80.0, "the tower is too small")
      + fault_if(tab.overflows_horizontally(css(panel)), "the panel is too narrow")
    if level == :bistro {
      found += clashes(tab, width, height, [".stage", panel])
        + fault_if(tab.bounding_box(css(".stage .wall")).width < 60.0, "the tower is too thin")
    }

    found
  })

  expect faults == []
}

test "on any screen, the leg's name and buttons are whole, and keep off the tower" {
  set_time_limit(120s)
  tab = show_whole_tower(:hotel, 1280, 800)
  tab.click("Test my plan")
  parts = [
    ".stage",
    ".leg-name",
    ".leg-note",
    "[aria-label='Previous leg']",
    "[aria-label='Next leg']",
    ".whole",
  ]
  expect faults_on_any_screen(tab, (width, height) => clashes(tab, width, height, parts)) == []
}

test "on a phone, a finger steps through the hotel's eight legs, and nothing has to scroll" {
  set_time_limit(120s)
  (width, height) = each((390, 664), (320, 480), (568, 270))
  tab = show_whole_tower(:hotel, width, height)
  button = tab.bounding_box("Next leg")
  for leg in 1..=8 {
    expect is_inside(tab, ".stepper", ".planner")
    tab.tap("Next leg")
    expect leg_name(tab).starts_with("Leg {leg} of 8")
    expect tab.count(css(".station.ruined")) == 8 - leg and tab.bounding_box("Next leg") == button
  }

  // The leg's name stays in sight while the panel scrolls to the test and the tickets.
  tab.tap("Test my plan")
  wait(1s)
  expect is_inside(tab, ".stepper", ".planner") and is_inside(tab, ".verdict", ".planner")
  expect not tab.bounding_box(css(".stepper")).overlaps(tab.bounding_box(css(".verdict")))
  tab.tap("Move Burning sauce")
  tab.tap("Move Sunken soufflé")
  expect leg_name(tab) == "Leg 7 of 8: to the sunken soufflé"
  expect is_inside(tab, ".stepper", ".planner")
}
