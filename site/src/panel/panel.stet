// The column beside the map, which says what the traffic is doing.
import icons { Icon }
import ../commands
import ../rules/clock
import ../rules/tally { Census }
import ../session { Pace }
import ../words
import ./twin { Chart, PastHour }
import ./driver_card { DriverCard }
import ./plan_list { PlanList }

pub view Panel() {
  <aside class="panel">
    <header>
      <h1>"Once More Around the Block"</h1>
      <p class="muted">
        "Paint parking prices onto the map, and see how much of the traffic was only looking for a space. "
        <button class="link" on.click={commands.show_help(true)}>"How it works"</button>
      </p>
    </header>
    <Timekeeper/>
    if session.report.story is some(story) { <DriverCard story={story}/> }
    <Traffic census={session.report.census}/>
    <Chart
      yours={session.report.yours}
      untouched={session.report.untouched}
      now={session.report.now}
    />
    <PastHour
      yours={session.report.yours.past_hour}
      untouched={session.report.untouched.past_hour}
    />
    <PlanList/>
  </aside>
}

view Timekeeper() {
  <div class="timekeeper">
    <p role="timer">
      <strong>{words.time_of_day(session.report.now)}</strong>
      <small class="muted">
        if session.is_skipping_night {
          "On to dawn…"
        } else {
          "Day {session.report.now / clock.ticks_per_day + 1}"
        }
      </small>
    </p>
    <div class="segmented" role="group" aria-label="Speed">
      <PaceButton pace={:paused} label="Pause"><Icon name={icons.pause}/></PaceButton>
      <PaceButton pace={:normal} label="Play"><Icon name={icons.play}/></PaceButton>
      <PaceButton pace={:fast} label="Fast"><Icon name={icons.fast_forward}/></PaceButton>
      <button aria-label="Skip an hour" data-tip="Skip an hour" on.click={session.skip_an_hour()}>
        <Icon name={icons.skip_forward}/>
      </button>
    </div>
  </div>
}

view PaceButton(pace: Pace, label: Str, children: view()) {
  <button
    aria-label={label}
    data-tip={label}
    aria-pressed={session.pace == pace}
    on.click={session.set_pace(pace)}
  >
    children()
  </button>
}

view Traffic(census: Census) {
  <section class="traffic" aria-label="Traffic now">
    <p class="headline">
      <strong>"{census.circling_percent()}%"</strong>
      <span>"of the moving cars are only circling"</span>
    </p>
    <div class="mix">
      <i class="circling" style.flex-grow={census.circling}></i>
      <i class="visiting" style.flex-grow={census.visiting}></i>
      <i class="through" style.flex-grow={census.through}></i>
    </div>
    <ul class="key">
      <li><i class="circling"></i>"Circling for a space"<b>"{census.circling}"</b></li>
      <li><i class="visiting"></i>"Coming or going"<b>"{census.visiting}"</b></li>
      <li><i class="through"></i>"Passing through"<b>"{census.through}"</b></li>
      <li><i class="parked"></i>"Parked"<b>"{census.parked}"</b></li>
    </ul>
  </section>
}
