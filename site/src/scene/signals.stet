// The traffic lights, as a bar across each lane. From afar they'd only flicker, so they fade in as
// the map is zoomed.
import shading { smoothstep, srgb }
import ../rules/road
import ../rules/streets { Heading, Junction }
import ./layout { forward }
import ./marks { Mark }
import ./view { View }

const go = srgb(0x4fe08a)
const stop = srgb(0xff4545)

pub fn all_signals(now: Int, view: View) -> List<Mark> {
  strength = smoothstep(0.24, 0.18, view.pixel)
  var all = List<Mark>()
  if strength == 0 { return all }
  for column in 0..=streets.columns {
    for row in 0..=streets.rows {
      for heading in Heading.all {
        all.push(signal(Junction { column, row }, heading, now, strength))
      }
    }
  }

  all
}

fn signal(junction: Junction, heading: Heading, now: Int, strength: F32) -> Mark {
  middle = layout.meters(junction.point())
    - forward(heading) * 5.4
    + forward(heading.right()) * layout.lane_offset
  half = forward(heading.right()) * 1.2
  color = if road.is_green(junction, heading, now) { go } else { stop }
  marks.line(middle - half, middle + half, 0.5, color.with_alpha(strength * 0.7))
}
