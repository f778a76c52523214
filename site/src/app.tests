import test_tabs { open_tab, wait }
import ./tab { brightness, color_of, look, open_town }

with test_tabs

test "the streets are dark, the sidewalks are lighter, and the outskirts fade away" {
  page = open_town()
  look(page)
  expect 30 < brightness(color_of(page, 36.0, -4.0)) < 60
  expect 100 < brightness(color_of(page, 35.0, 8.2)) < 150
  expect brightness(color_of(page, -22.0, -22.0)) < 90
}

test "the park has a pond in its grass, and the theater has a red marquee" {
  page = open_town()
  look(page)
  pond = color_of(page, 252.0, 108.0)
  grass = color_of(page, 262.0, 116.5)
  marquee = color_of(page, 396.0, 129.0)
  expect pond.b > pond.g > pond.r
  expect grass.g > grass.r + 20 and grass.g > grass.b + 20
  expect marquee.r > marquee.g + 60
}

test "a browser with no GPU is told what the page needs" {
  page = open_tab("/")
  wait(1s)
  expect page.is_visible("This page needs WebGPU.")
}
