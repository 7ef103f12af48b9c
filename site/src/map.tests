import test_tabs { css }
import ./helpers { Silence, start_flying, take_off_on_a_phone }
import ./sound { Speaker }

with test_tabs, Speaker = Silence {}

test "the small map shows where he is, and where each dish is" {
  tab = start_flying()
  expect ["cx", "cy"].map(name => tab.attribute(css(".you"), name) else "") == ["140", "-36"]
  expect tab.attribute(css(".pin[data-dish=sauce]"), "transform")
    == "translate(130 -418) scale(3.6)"
}

test "the small map is left out of a window that's upright, or under 568 wide" {
  set_time_limit(120s)
  (width, height, is_shown) =
    each((568, 320, true), (954, 768, true), (567, 320, false), (768, 954, false))
  expect take_off_on_a_phone(width, height).is_visible(css(".minimap")) == is_shown
}
