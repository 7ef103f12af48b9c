import test_tabs { css }
import ./helpers { Silence, take_off_on_a_phone }
import ./sound { Speaker }

with test_tabs, Speaker = Silence {}

test "the small map is left out of a window that's upright, or under 568 wide" {
  set_time_limit(120s)
  (width, height, is_shown) =
    each((568, 320, true), (954, 768, true), (567, 320, false), (768, 954, false))
  expect take_off_on_a_phone(width, height).is_visible(css(".minimap")) == is_shown
}
