// The bar under the map, which has the tools and their settings.
import icons { Icon }
import ../rules/meters { Price }
import ../session
import ../tools { Tool }
import ../words
import ./tags

const prices: List<Price> = [0, 50, 100, 200, 300, 500, 800]

pub view Toolbar() {
  <section class="toolbar" aria-label="Tools">
    <div class="segmented" role="group" aria-label="Tool">
      for tool in Tool.all {
        <button aria-pressed={tools.tool == tool} on.click={tools.choose(tool)}>
          <ToolIcon tool={tool}/>
          {tool.label}
        </button>
      }
    </div>
    <div class="settings">
      match tools.tool {
        :price => <Swatches/>
        :automatic => {
          <Target/>
          <Lowest/>
        }
        :garden => <Planting/>
        :follow => <FindButton/>
      }
      if tools.tool is not :follow {
        <button on.click={tools.paint_everywhere()}>"Paint all"</button>
      }
    </div>
    <p class="muted">{tools.tool.hint}</p>
  </section>
}

view ToolIcon(tool: Tool) {
  match tool {
    :price => <Icon name={icons.paintbrush}/>
    :automatic => <Icon name={icons.gauge}/>
    :garden => <Icon name={icons.sprout}/>
    :follow => <Icon name={icons.eye}/>
  }
}

view Swatches() {
  <div class="swatches" role="group" aria-label="Hourly price">
    for price in prices {
      paint = tags.css_color(price)
      <button
        class="plain"
        style.background-color="{paint}"
        aria-pressed={tools.price == price}
        on.click={tools.choose_price(price)}
      >
        {words.price(price)}
      </button>
    }
  </div>
}

view Target() {
  <label class="slider">
    <span>"Target " <b>"{session.report.plan.target}% full"</b></span>
    <input
      type="range"
      aria-label="Target"
      min="50"
      max="95"
      step="5"
      value={session.report.plan.target}
      on.input={session.set_target(value)}
    />
  </label>
}

view Lowest() {
  shown = words.price(session.report.plan.lowest_price)

  <label class="slider">
    <span>"Lowest price " <b>{shown}</b></span>
    <input
      type="range"
      aria-label="Lowest price"
      aria-valuetext={shown}
      min="0"
      max="200"
      step="25"
      value={session.report.plan.lowest_price}
      on.input={session.set_lowest_price(value)}
    />
  </label>
}

view Planting() {
  <div class="segmented" role="group" aria-label="Gardening">
    <button aria-pressed={tools.is_planting} on.click={tools.choose_planting(true)}>"Plant"</button>
    <button aria-pressed={not tools.is_planting} on.click={tools.choose_planting(false)}>
      "Pave over"
    </button>
  </div>
}

view FindButton() {
  <button
    disabled={session.report.census.circling == 0}
    on.click={session.follow_someone_circling()}
  >
    "Find someone circling"
  </button>
}
