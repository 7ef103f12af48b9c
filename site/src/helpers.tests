// Steps and questions that the page tests share.
import test_tabs { BrowserTab, css, open_tab, wait }

// Opens the first kitchen, with the clock running.
pub fn start_flying() -> BrowserTab { open_tab("/") }

pub fn hold(tab: BrowserTab, keys: [Str], time: Duration) {
  for key in keys { tab.key_down(key) }
  wait(time)
  for key in keys { tab.key_up(key) }
}

// Where the chef's middle is drawn, and his lean in degrees.
pub data Pose { x: F64, y: F64, lean: F64 }

pub fn chef_pose(tab: BrowserTab) -> Pose {
  transform = tab.attribute(css(".chef"), "transform") else panic("the chef has no transform")
  words = transform.replace("translate(", "").replace("rotate(", "").replace(")", "")
  [x, y, lean] = words.split(' ').list().filter_map(it => it.to_float()) else panic("{transform}")
  Pose { x, y: -y, lean }
}
