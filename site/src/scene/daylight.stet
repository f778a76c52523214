// How the light changes through the day.
import math { pi }
import shading { Rgb, Vec2, rgb, smoothstep, vec2 }

const sunrise: F32 = 6.5
const sunset: F32 = 19

const noon_light = rgb(1, 1, 1)
const low_light = rgb(1.05, 0.8, 0.68)
const moonlight = rgb(0.15, 0.19, 0.36)

// `night` runs from 0.0 to 1.0 as the lamps come on. `shadow` is where the top of something one
// meter tall casts its shadow.
pub data Daylight { color: Rgb, night: F32, shadow: Vec2 }

pub fn Daylight.at(hour: F32) -> Daylight {
  hours_of_sun = min(hour - sunrise, sunset - hour)
  night = smoothstep(0.7, -0.8, hours_of_sun)
  color = low_light.mix(noon_light, smoothstep(0.3, 3, hours_of_sun)).mix(moonlight, night)

  // The sun crosses the southern sky, so shadows swing from the west, through north, to the east.
  angle = shading.saturate((hour - sunrise) / (sunset - sunrise)) * F32(pi)
  Daylight { color, night, shadow: vec2(-angle.cos() * 0.6, -0.12 - angle.sin() * 0.2) }
}

test "noon is bright, midnight is dark, and shadows point away from the sun" {
  expect Daylight.at(12.5).night == 0 and Daylight.at(12.5).color.b > 0.99
  expect Daylight.at(0).night == 1 and Daylight.at(23.99).night == 1
  expect Daylight.at(8).shadow.x < 0 and Daylight.at(17).shadow.x > 0
}
