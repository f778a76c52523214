// How the user's downtown is doing, beside its twin, which is left alone.
import ../measures { Measure }
import ../report { Figures }
import ../rules/clock { Tick }
import ../rules/history { hours_kept, readings_per_hour }
import ../rules/tally { Outcomes }
import ../words

// The lines are drawn in a box of this size, and the labels go to its right and below it.
const width = 262.0
const height = 96.0

pub view Chart(yours: Figures, untouched: Figures, now: Tick) {
  top = top_of(yours.circling + untouched.circling)
  line = points(yours.circling, top)

  <section aria-label="Circling over the last six hours">
    <h2>
      "Share circling"
      <span class="yours">"Yours"</span> <span class="untouched">"Left alone"</span>
    </h2>
    <svg viewBox="0 -6 294 120" role="img" aria-label="A chart of the share of cars circling">
      for percent in [0, top / 2, top] {
        y = y_of(F64(percent), top)
        <line x1="0" x2={width} y1={y} y2={y}/>
        <text class="percent" x="294" y={y + 3.5}>"{percent}%"</text>
      }
      for hour in labeled_hours(now) {
        <text class="hour" x={x_of_tick(hour * clock.ticks_per_hour, now)} y="112">
          {words.hour_of_day(hour)}
        </text>
      }
      <polygon points="{x_of(0, yours.circling.size)},{height} {line} {width},{height}"/>
      <polyline class="untouched" points={points(untouched.circling, top)}/>
      <polyline class="yours" points={line}/>
    </svg>
  </section>
}

// The scale is 40%, or as many more twenties as it takes.
fn top_of(shares: [F64]) -> Int {
  max(((shares.max() else 0.0) / 20.0).ceil().to_int_clamped(0, 5), 2) * 20
}

fn y_of(percent: F64, top: Int) -> F64 { height * (1.0 - percent / F64(top)) }

// The latest reading is at the right edge.
fn x_of(index: Int, count: Int) -> F64 {
  width * (1.0 - F64(count - 1 - index) / F64(hours_kept * readings_per_hour))
}

fn x_of_tick(tick: Int, now: Tick) -> F64 {
  width * (1.0 - F64(now - tick) / F64(hours_kept * clock.ticks_per_hour))
}

// Every second hour has a label, unless that would hang off the left edge.
fn labeled_hours(now: Tick) -> List<Int> {
  latest = now / clock.ticks_per_hour / 2 * 2
  [latest - 4, latest - 2, latest].filter(
    hour => x_of_tick(hour * clock.ticks_per_hour, now) > 14.0
  )
}

fn points(shares: [F64], top: Int) -> Text {
  List
    .filled_by(
      shares.size,
      k => "{x_of(k, shares.size).to_fixed(1)},{y_of(shares[k], top).to_fixed(1)}",
    )
    .join(" ")
}

pub view PastHour(yours: Outcomes, untouched: Outcomes) {
  <section aria-label="The past hour">
    <h2>"The past hour"</h2>
    <dl>
      for measure in Measure.all {
        <div>
          <dt>{measure.label}</dt>
          <dd class="figure">{measure.figure(yours)}</dd>
          <dd class="otherwise">"left alone, {measure.figure(untouched)}"</dd>
        </div>
      }
    </dl>
  </section>
}
