// Times, as the page writes them.
import ./flight { ticks_per_second }

// This rounds up, so a time that's over par never reads as par.
pub fn show_ticks(ticks: Int) -> Text {
  tenths = (ticks * 10).ceil_div(ticks_per_second)
  "{tenths / 600}:{(tenths / 10 % 60).zero_pad(2)}.{tenths % 10}"
}

pub fn show_seconds(seconds: Int) -> Text { "{seconds / 60}:{(seconds % 60).zero_pad(2)}" }

expect show_ticks(0) == "0:00.0"
expect show_ticks(3600) == "0:30.0"
expect show_ticks(3601) == "0:30.1"
expect show_ticks(7199) == "1:00.0"
expect show_seconds(75) == "1:15"
