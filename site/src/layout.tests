// What covers what, on screens of every shape.
import test_tabs { BrowserTab, css, wait }
import ./helpers {
  Card, Silence, bring_up, card_title, enter, leg_name, open_phone, retry_count, saved_and_time,
  saved_shown, take_off_on_a_phone,
}
import ./levels { Level }
import ./sound { Speaker }

with test_tabs, Speaker = Silence {}

test "on a phone that's held sideways, Start over doesn't appear under the player's thumb" {
  set_time_limit(120s)
  tab = open_phone(568, 270)
  bring_up(tab, :too_fast)
  expect not tab.bounding_box("Start over").overlaps(tab.bounding_box("Right ear"))
}

test "on a phone that's held sideways, the clock and the chef can be seen" {
  set_time_limit(120s)
  tab = take_off_on_a_phone(568, 270)
  expect not tab.bounding_box(css(".time")).overlaps(tab.bounding_box("Left ear"))
  expect not tab.bounding_box(css(".chef")).overlaps(tab.bounding_box(css(".advice")))
}

fn expect_pause_to_work_beside_the_card(tab: BrowserTab) {
  expect not tab.bounding_box("Pause").overlaps(tab.bounding_box(css(".outcome")))
  before = (card_title(tab), saved_and_time(tab))
  tab.tap("Pause")
  wait(1s)
  tab.tap("Resume")
  expect (card_title(tab), saved_and_time(tab)) == before
  expect retry_count(tab) == 0
}

test "on a phone that's held sideways, Pause stops the clock when he's out of steam" {
  set_time_limit(120s)
  tab = open_phone(667, 330)
  bring_up(tab, :out_of_steam)
  expect_pause_to_work_beside_the_card(tab)
  expect saved_shown(tab) == "1 of 2"
}

test "Pause works after a crash, and Resume brings the card back" {
  set_time_limit(120s)
  (width, height) = each((320, 480), (568, 270), (800, 500))
  tab = open_phone(width, height)
  bring_up(tab, :too_fast)
  expect_pause_to_work_beside_the_card(tab)
}

test "on a narrow phone, Pause is on the screen" {
  set_time_limit(120s)
  pause = take_off_on_a_phone(320, 480).bounding_box("Pause")
  expect pause.x + pause.width <= 320.0
}

// Phones upright and sideways, less the browser's own bars, and then tablets and windows.
const devices: List<(Int, Int)> = [
  (320, 480), (360, 560), (390, 664), (568, 270), (640, 300), (667, 330), (844, 340), (915, 412),
  (768, 954), (800, 500), (800, 700), (1024, 625), (1280, 800),
]

// Any window that's at least as large as one of these has to be playable.
const smallest: List<(Int, Int)> = [(320, 480), (380, 380), (480, 320), (568, 270)]

// A layout is tightest at those limits, and just past each size at which the styles change.
const widths: List<Int> = [320, 350, 380, 381, 480, 567, 568, 680, 800, 940]
const heights: List<Int> = [270, 320, 380, 401, 480, 541, 621]

const screens: List<(Int, Int)> = devices
  + widths
    .flat_map(width => heights.map(height => (width, height)))
    .filter(it => smallest.any(least => it.0 >= least.0 and it.1 >= least.1))

// Names each of these parts that's off the screen, and each pair that overlaps.
fn clashes_at(tab: BrowserTab, width: Int, height: Int, parts: [Str]) -> List<Text> {
  var found = List<Text>()
  shown = parts.filter(it => tab.is_visible(css(it)))
  boxes = shown.map(it => tab.bounding_box(css(it)))
  for i, box in boxes {
    fits = 0.0 <= box.x <= F64(width) - box.width and 0.0 <= box.y <= F64(height) - box.height
    if not fits { found.push("{width}×{height}: {shown[i]} is cut off") }
    for j in 0..i {
      if box.overlaps(boxes[j]) { found.push("{width}×{height}: {shown[i]} is on {shown[j]}") }
    }
  }

  found
}

fn on_every_screen(tab: BrowserTab, faults: fn(Int, Int) -> List<Text>) -> List<Text> {
  var found = List<Text>()
  for (width, height) in screens {
    tab.resize(width, height)
    found += faults(width, height)
  }

  found
}

fn clashes(tab: BrowserTab, parts: [Str]) -> List<Text> {
  on_every_screen(tab, (width, height) => clashes_at(tab, width, height, parts))
}

fn fault_if(is_wrong: Bool, width: Int, height: Int, fault: Str) -> List<Text> {
  if is_wrong { ["{width}×{height}: {fault}"] } else { [] }
}

const flight_parts: List<Str> = [
  ".chef", ".gauge", "dl", "[aria-label=Retry]", "[aria-label=Pause]", ".minimap", ".advice",
  ".pad.left", ".pad.right",
]

test "in a small window that's wider than it's tall, the tower and then the chef can be seen" {
  set_time_limit(120s)
  (width, height) = each((412, 380), (480, 320), (500, 480))
  tab = show_whole_tower(:bistro, width, height)
  expect clashes_at(tab, width, height, [".stage", ".planner"]) == []
  expect tab.bounding_box(css(".stage .wall")).width >= 60.0
  tab.click("Take off")
  wait(2s)
  expect tab.bounding_box(css(".chef")).height >= 15.0
  expect clashes_at(tab, width, height, flight_parts) == []
}

test "on any screen, the chef, the instruments and the controls are whole and apart" {
  set_time_limit(120s)
  tab = take_off_on_a_phone(1280, 800)
  expect flight_parts.all(it => tab.is_visible(css(it)))
  expect clashes(tab, flight_parts) == []
}

test "on any screen, the chef is at least 15 pixels tall" {
  set_time_limit(120s)
  tab = take_off_on_a_phone(1280, 800)
  faults = on_every_screen(tab, (width, height) => {
    fault_if(tab.bounding_box(css(".chef")).height < 15.0, width, height, "he's too small")
  })

  expect faults == []
}

test "on any screen, the whole tower is seen beside the title or the planner, which is whole" {
  set_time_limit(120s)
  (panel, level) =
    each((".title-card", none), (".planner", some(Level.bistro)), (".planner", some(Level.hotel)))
  tab = if level is some(chosen) {
    show_whole_tower(chosen, 1280, 800)
  } else {
    open_phone(1280, 800)
  }

  tower = ".wall > rect"
  expect tab.is_visible(css(tower)) and tab.is_visible(css(panel))
  faults = on_every_screen(tab, (width, height) => {
    clashes_at(tab, width, height, [tower, panel])
      + fault_if(
        tab.bounding_box(css(tower)).height < 80.0,
        width,
        height,
        "the tower is too small",
      )
      + fault_if(tab.overflows_horizontally(css(panel)), width, height, "the panel is too narrow")
  })

  expect faults == []
}

// A card that was too tall would scroll, so its buttons have to be inside it.
fn faults_of_the_card(tab: BrowserTab, commands: [Str]) -> List<Text> {
  parts = [".outcome", ".pad.left", ".pad.right"] + commands
  expect parts.all(it => tab.is_visible(css(it)))
  on_every_screen(tab, (width, height) => {
    card = tab.bounding_box(css(".outcome"))
    is_whole = not tab.overflows_horizontally(css(".outcome"))
      and tab.bounding_boxes(css(".outcome button"))
        .all(it => it.y + it.height <= card.y + card.height)

    clashes_at(tab, width, height, parts)
      + fault_if(not is_whole, width, height, "it has to scroll")
  })
}

test "on any screen, the card after a flight is whole, and keeps off the pads, Retry and Pause" {
  set_time_limit(300s)
  tab = open_phone(568, 270)
  bring_up(
    tab,
    each(Card.too_fast, Card.too_tilted, Card.out_of_steam, Card.boiled_over, Card.served),
  )
  expect faults_of_the_card(tab, ["[aria-label=Retry]", "[aria-label=Pause]"]) == []
}

test "on any screen, a demonstration's advice, Stop and last card are whole, and keep off the pads" {
  set_time_limit(120s)
  tab = open_phone(1280, 800)
  tab.click("Play")
  tab.click("Show me")
  wait(2s)
  parts = [
    ".chef", ".gauge", "dl", "[aria-label=Stop]", ".minimap", ".advice", ".pad.left", ".pad.right",
  ]
  expect parts.all(it => tab.is_visible(css(it)))
  expect clashes(tab, parts) == []
  wait(22s)
  expect tab.is_visible("My turn") and faults_of_the_card(tab, ["[aria-label=Stop]"]) == []
}

// That kitchen's planner on a touch screen, once the camera has drawn back.
fn show_whole_tower(level: Level, width: Int, height: Int) -> BrowserTab {
  tab = open_phone(width, height)
  enter(tab, level)
  wait(2s)
  tab
}

test "on a phone, a finger steps through the hotel's eight legs, and nothing has to scroll" {
  set_time_limit(120s)
  (width, height) = each((390, 664), (320, 480), (568, 270))
  tab = show_whole_tower(:hotel, width, height)
  button = tab.bounding_box("Next leg")
  for leg in 1..=8 {
    expect is_in_the_panel(tab, ".stepper")
    tab.tap("Next leg")
    expect leg_name(tab).starts_with("Leg {leg} of 8")
    expect tab.count(css(".station.ruined")) == 8 - leg and tab.bounding_box("Next leg") == button
  }

  // The leg's name stays in sight while the panel scrolls to the test and the tickets.
  tab.tap("Test my plan")
  wait(1s)
  expect is_in_the_panel(tab, ".stepper") and is_in_the_panel(tab, ".verdict")
  expect not tab.bounding_box(css(".stepper")).overlaps(tab.bounding_box(css(".verdict")))
  tab.tap("Move Burning sauce")
  tab.tap("Move Sunken soufflé")
  expect leg_name(tab) == "Leg 7 of 8: to the sunken soufflé"
  expect is_in_the_panel(tab, ".stepper")
}

// Whether none of it has been scrolled away.
fn is_in_the_panel(tab: BrowserTab, part: Str) -> Bool {
  (panel, box) = (tab.bounding_box(css(".planner")), tab.bounding_box(css(part)))
  panel.y <= box.y and box.y + box.height <= panel.y + panel.height
}

test "on any screen, the leg's name and buttons are whole, and keep off the tower" {
  set_time_limit(120s)
  tab = show_whole_tower(:hotel, 1280, 800)
  tab.click("Test my plan")
  parts = [
    ".stage",
    ".leg-name",
    ".leg-note",
    "[aria-label='Previous leg']",
    "[aria-label='Next leg']",
    ".whole",
  ]
  expect parts.all(it => tab.is_visible(css(it)))
  expect clashes(tab, parts) == []
}
