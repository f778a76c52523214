import test_tabs { css }
import ./tab { open_town }

with test_tabs

test "F speeds the town up or slows it down, and P pauses or plays it, whatever its speed" {
  set_time_limit(5m)
  page = open_town()
  for (name, speed) in [
    ("f", "Fast"),
    ("f", "Play"),
    ("p", "Pause"),
    ("p", "Play"),
    ("f", "Fast"),
    ("p", "Pause"),
  ] {
    page.press(name)
    expect page.name_of(css(".timekeeper [aria-pressed=true]")) == speed
  }
}
