// How the page writes times and money.
import ./rules/clock { Tick }

pub fn time_of_day(now: Tick) -> Text {
  minutes = now % clock.ticks_per_day / clock.ticks_per_minute
  hour = minutes / 60
  "{(hour + 11) % 12 + 1}:{(minutes % 60).zero_pad(2)} {if hour < 12 { "am" } else { "pm" }}"
}

expect time_of_day(0) == "12:00 am"
expect time_of_day(12 * 1200 + 5 * 20) == "12:05 pm"
expect time_of_day(47 * 1200 + 1199) == "11:59 pm"
