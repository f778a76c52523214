import test_tabs { css, wait }
import ./tab { open_town }
import ./world { World }

with test_tabs

test "the panel counts each kind of car" {
  set_time_limit(3m)
  page = open_town()
  cars = World(1).study.yours.town.cars
  circling = cars.count(car => car.stage == :driving(:circling))
  through = cars.count(car => car.stage == :driving(:through))
  driving = cars.count(car => car.is_driving())
  expect page.texts(css(".key b")) == [
    "{circling}",
    "{driving - circling - through}",
    "{through}",
    "{cars.count(car => car.is_parked())}",
  ]
  expect page.texts(css(".headline strong"))
    == ["{(100.0 * F64(circling) / F64(driving)).to_fixed(0)}%"]
}

test "the clock stands still, runs and hurries, and outlasts a lost GPU" {
  set_time_limit(3m)
  page = open_town()
  wait(2s)
  expect page.texts(css(".timekeeper strong")) == ["11:30 am"]
  page.click("Play")
  wait(4300ms)
  page.click("Fast")
  expect page.texts(css(".timekeeper strong")) == ["11:36 am"]
  wait(4s)
  page.click("Pause")
  expect page.texts(css(".timekeeper strong")) == ["12:06 pm"]

  page.lose_gpu(missing_for: 1s)
  wait(3s)
  page.click("Play")
  wait(2s)
  page.click("Pause")
  expect page.texts(css(".timekeeper strong")) == ["12:09 pm"]
}
