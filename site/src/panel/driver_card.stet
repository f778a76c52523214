// Tells the story of the driver who's being followed.
import icons { Icon }
import ../session
import ../story { Story }

pub view DriverCard(story: Story) {
  <section class="driver" aria-label="The driver you're following">
    <header>
      <h2>{story.name}</h2>
      <button
        class="ghost icon small"
        aria-label="Stop following"
        on.click={session.stop_following()}
      >
        <Icon name={icons.x}/>
      </button>
    </header>
    <p class="muted">{story.errand}</p>
    <p class="status-line">{story.status}</p>
    if story.thought is some(thought) { <p class="thought">"“{thought}”"</p> }
    <ul aria-label="What the driver has seen">
      <li class="door">"Door"</li>
      <li class="reach">"Within their walk"</li>
      <li class="taken">"Taken"</li>
      <li class="usable">"Would do"</li>
      <li class="far">"Too far"</li>
      <li class="dear">"Too pricey"</li>
    </ul>
  </section>
}
