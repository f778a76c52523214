// How the page writes times, money and distances.
import ./rules/clock { Tick }

pub fn time_of_day(now: Tick) -> Text {
  minutes = now % clock.ticks_per_day / clock.ticks_per_minute
  hour = minutes / 60
  "{(hour + 11) % 12 + 1}:{(minutes % 60).zero_pad(2)} {half_of_day(hour)}"
}

pub fn hour_of_day(hour: Int) -> Text { "{(hour + 11) % 12 + 1} {half_of_day(hour)}" }

fn half_of_day(hour: Int) -> Str {
  if hour % 24 < 12 { "am" } else { "pm" }
}

expect [12, 24, 38].map(hour_of_day) == ["12 pm", "12 am", "2 pm"]
expect time_of_day(0) == "12:00 am"
expect time_of_day(12 * 1200 + 5 * 20) == "12:05 pm"
expect time_of_day(47 * 1200 + 1199) == "11:59 pm"

pub fn dollars(cents: Int) -> Text {
  whole = "${(cents / 100).with_commas()}"
  if cents % 100 == 0 { whole } else { "{whole}.{(cents % 100).zero_pad(2)}" }
}

pub fn price(cents: Int) -> Text {
  if cents == 0 { "Free" } else if cents < 100 { "{cents}¢" } else { dollars(cents) }
}

expect [0, 75, 100, 205, 123_400].map(price) == ["Free", "75¢", "$1", "$2.05", "$1,234"]

pub fn distance(decimeters: Int) -> Text { "{(decimeters + 5) / 10} m" }

expect distance(725) == "73 m"

pub fn duration(minutes: Int) -> Text {
  if minutes < 60 { return "{minutes} min" }
  if minutes % 60 == 0 { "{minutes / 60} h" } else { "{minutes / 60} h {minutes % 60} min" }
}

expect [55, 120, 125].map(duration) == ["55 min", "2 h", "2 h 5 min"]
