// What the page tests share: the steps that a player takes, and then questions about the page.
import test_tabs { BrowserTab, css, open_tab, wait }
import ./boiler { Ears }
import ./controls { Side }
import ./kitchen { Dish }
import ./levels { Level }
import ./pilot { Pilot, Step }
import ./shift { Event, Shift }
import ./sound { Speaker }

pub data Silence {}

pub Silence is Speaker {
  fn wake(self) {}
  fn set_steam(self, _open_ears: Int, _is_whistling: Bool) {}
  fn play(self, _event: Event) {}
}

// A touch screen, on the title. Drawing is slow in Chromium, so unless `is_animated` it has ten
// frames a second and reduced motion, which also lets a resized window settle at once.
pub fn open_phone(width: Int, height: Int, is_animated: Bool = false) -> BrowserTab {
  tab = test_tabs.open_blank_tab()
  tab.add_touch_screen()
  tab.set_reduced_motion(not is_animated)
  tab.resize(width, height)
  tab.visit("/")
  if not is_animated { tab.set_frame_rate(10) }
  tab
}

// The Bistro's planner, on a touch screen.
pub fn plan_on_a_phone(width: Int, height: Int, is_animated: Bool = false) -> BrowserTab {
  tab = open_phone(width, height, is_animated: is_animated)
  tab.tap("Play")

  // Another button may come up where Play was, and a tap at once would count as a double press.
  wait(1s)
  tab
}

// The Bistro on a touch screen, at 0:02 and 36 psi.
pub fn take_off_on_a_phone(width: Int, height: Int, is_animated: Bool = false) -> BrowserTab {
  tab = plan_on_a_phone(width, height, is_animated: is_animated)
  tab.tap("Take off")
  wait(2s)
  tab
}

// The Bistro's planner, in a window with a mouse.
pub fn start_planning() -> BrowserTab {
  tab = open_tab("/")
  tab.click("Play")
  tab
}

// The Bistro at 0:00, in a window with a mouse.
pub fn start_flying() -> BrowserTab {
  tab = start_planning()
  tab.click("Take off")
  tab
}

// Goes to a kitchen's planner, from the title or from another planner.
pub fn enter(tab: BrowserTab, level: Level) {
  if tab.count(css(".planner")) == 1 { tab.click("Kitchens") }
  tab.click(css(".kitchens li:nth-child({Int(level) + 1}) button"))
}

// Moves a ticket by the keyboard.
pub fn move_to_top(tab: BrowserTab, dish: Dish) {
  place = ticket_dishes(tab).find(dish) else panic("there's no such ticket")
  tab.focus("Move {dish.ruined_name}")
  tab.press("space")
  for _ in 0..place { tab.press("up") }
  tab.press("space")
}

pub fn hold(tab: BrowserTab, keys: [Str], time: Duration) {
  for key in keys { tab.key_down(key) }
  wait(time)
  for key in keys { tab.key_up(key) }
}

// Plays these steps from the start of a kitchen, on the page's own keys. The autopilot watches a
// copy of the shift, so the page has to keep in step with the rules for the flight to work.
pub fn fly(tab: BrowserTab, steps: List<Step>, level: Level = :bistro) {
  fly_and_look(tab, steps, level, _ => {})
}

// `look` is shown the autopilot's copy each time that the page has caught up with it.
pub fn fly_and_look(tab: BrowserTab, steps: List<Step>, level: Level, look: fn(Shift)) {
  var shift = Shift(level.kitchen()), pilot = Pilot(steps), held = Ears {}
  while shift.is_running() and not pilot.is_finished() {
    ears = pilot.choose_ears(shift)
    set_key(tab, "left", held.left, ears.left)
    set_key(tab, "right", held.right, ears.right)
    held = ears

    // The keys are held for 50 ms at a time, which is six ticks.
    _ = shift.tick(ears)
    for _ in 1..6 {
      _ = pilot.choose_ears(shift)
      _ = shift.tick(ears)
    }

    wait(50ms)
    look(shift)
  }

  set_key(tab, "left", held.left, false)
  set_key(tab, "right", held.right, false)
}

fn set_key(tab: BrowserTab, key: Str, was_down: Bool, is_down: Bool) {
  if is_down and not was_down { tab.key_down(key) }
  if was_down and not is_down { tab.key_up(key) }
}

pub const to_the_cake: List<Step> = [:glare(:right), :pass(330, 190), :land(540, 70)]

pub const to_the_sauce: List<Step> = to_the_cake + [:pass(450, 470), :land(150, 360)]
pub const to_the_guests_angry: List<Step> = to_the_sauce + [:pass(270, 790), :land(500, 680)]

// From the title, this plays the Bistro until that card is shown.
pub fn bring_up(tab: BrowserTab, card: Card) {
  tab.click("Play")
  tab.click(if card is :too_fast | :too_tilted | :boiled_over { "Take off" } else { "Show me" })
  match card {
    :too_fast => {
      wait(2s)
      hold(tab, ["left", "right"], 1500ms)
      wait(3s)
    }
    :too_tilted => {
      wait(3s)
      tab.key_down("left")
      hold(tab, ["right"], 300ms)
      wait(2s)
      tab.key_up("left")
    }
    :out_of_steam => strand_after_the_cake(tab)
    :boiled_over => {
      // The keys change every 50 ms, and each change needs a frame of its own.
      tab.set_frame_rate(20)
      fly(tab, to_the_guests_angry)
    }
    :served => {
      take_over_at_the_last_moment(tab)
      wait(1s)
    }
    :demonstration_over => wait(bistro_demonstration + 1s)
  }

  expect card_title(tab) == card.title
}

pub table Card       | title: Str {
  too_fast           | "Flat as a crêpe"
  too_tilted         | "Upside-down cake"
  out_of_steam       | "Out of steam"
  boiled_over        | "The chef boils over!"
  served             | "Dinner is served!"
  demonstration_over | "That's one way to do it"
}

// How long Show me takes to serve dinner. session.tests holds it to this, in ticks.
pub const bistro_demonstration = 23125ms

// From the start of the Bistro's demonstration, this takes over when he's too close to the dining
// room's floor to miss it.
pub fn take_over_at_the_last_moment(tab: BrowserTab) {
  wait(bistro_demonstration - 25ms)
  tab.press("left")
}

// From the start of the Bistro's demonstration, this takes over as the cake is saved, hops, and
// lets off all his steam. The card that comes of that has the most words and buttons of any.
fn strand_after_the_cake(tab: BrowserTab) {
  expect test_tabs.becomes_true(10s, () => saved_shown(tab) == "1 of 2")
  hold(tab, ["left", "right"], 200ms)
  wait(1s)
  hold(tab, ["left"], 13s)
  expect saved_shown(tab) == "1 of 2" and tab.is_visible("Back to last repair")
}

// Empty if there's no such element.
fn text_of(tab: BrowserTab, selector: Str) -> Text { tab.texts(css(selector)).join("") }

// Where the chef's middle is drawn, and his lean in degrees.
pub data Pose { x: F64, y: F64, lean: F64 }

pub const starting_pose = Pose { x: 140.0, y: 36.0, lean: 0.0 }  // In the Bistro.

pub fn chef_pose(tab: BrowserTab) -> Pose {
  transform = tab.attribute(css(".chef"), "transform") else panic("the chef has no transform")
  words = transform.replace("translate(", "").replace("rotate(", "").replace(")", "")
  [x, y, lean] = words.split(' ').list().filter_map(it => it.to_float()) else panic("{transform}")
  Pose { x, y: -y, lean }
}

pub fn chef_facing(tab: BrowserTab) -> Text? { tab.attribute(css(".chef"), "data-facing") }

// The ears that a jet of steam is drawn from.
pub fn open_ears(tab: BrowserTab) -> List<Side> {
  jets = [(Side.left, "-1"), (Side.right, "1")].flat_map(((ear, side)) => {
    List.filled(tab.count(css(".chef .jet[data-side='{side}']")), ear)
  })

  expect jets.size == tab.count(css(".chef .jet"))
  jets
}

// A press or a release only shows once a frame has passed, which in these tests can take 100 ms.
pub fn open_ears_after_a_frame(tab: BrowserTab) -> List<Side> {
  wait(100ms)
  open_ears(tab)
}

pub fn psi_shown(tab: BrowserTab) -> Int {
  tab.texts(css(".reading")).join("").to_int() else panic("the gauge has no number")
}

pub fn time_shown(tab: BrowserTab) -> Text { text_of(tab, ".time") }
pub fn saved_shown(tab: BrowserTab) -> Text { text_of(tab, ".saved") }
pub fn saved_and_time(tab: BrowserTab) -> List<Text> { tab.texts(css("dd")) }

// What the page shows of a flight.
pub fn flight_readings(tab: BrowserTab) -> (Pose, Int, List<Text>) {
  (chef_pose(tab), psi_shown(tab), saved_and_time(tab))
}

pub fn retry_count(tab: BrowserTab) -> Int? {
  tab.attribute(css(".commands"), "data-retries")?.to_int()
}

pub fn advice_shown(tab: BrowserTab) -> Text { text_of(tab, ".advice") }
pub fn card_title(tab: BrowserTab) -> Text { text_of(tab, ".outcome h2") }
pub fn leg_name(tab: BrowserTab) -> Text { text_of(tab, ".leg-name") }
pub fn verdict_shown(tab: BrowserTab) -> Text { text_of(tab, ".verdict") }

// The stars beside each kitchen on the title.
pub fn kitchen_stars(tab: BrowserTab) -> List<Text> { tab.texts(css(".kitchens .stars")) }

pub fn ticket_names(tab: BrowserTab) -> List<Text> { tab.texts(css(".ticket .name")) }

pub fn ticket_dishes(tab: BrowserTab) -> List<Dish> {
  ticket_names(tab).map(name => {
    Dish.all.first_where(it => name == it.ruined_name or name == it.saved_name) else panic("{name}")
  })
}

// The dishes that have such a thing drawn for them, such as ".refueling" for a dish's light.
pub fn dishes_with(tab: BrowserTab, selector: Str) -> List<Dish> {
  Dish.all.filter(it => tab.count(css("{selector}[data-dish={it.name}]")) == 1)
}
