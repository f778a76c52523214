// A small map of a plan's prices and gardens. It's measured in meters, as the large one is.
import ../rules/plan { Plan }
import ../rules/streets
import ../scene/layout
import ../words
import ./tags

// The blocks are drawn small and the gardens thick, so that a single curb still shows.
const block_radius = 21.0
const garden_offset: F32 = 9

pub view PlanPicture(plan: Plan, ...svg) {
  size = layout.downtown_size

  <svg viewBox="0 0 {F64(size.x)} {F64(size.y)}" role="img" aria-label={summary(plan)} ...>
    for block, charge in plan.charges key block {
      center = layout.block_center(block)
      paint = tags.css_color(if charge is :painted(price) { price } else { 0 })
      <rect
        class.free={charge == :painted(0)}
        class.automatic={charge is :automatic}
        x={F64(center.x) - block_radius}
        y={F64(center.y) - block_radius}
        width={2.0 * block_radius}
        height={2.0 * block_radius}
        rx="6"
        fill="{paint}"
      />
    }
    <path d={garden_lines(plan)}/>
  </svg>
}

fn garden_lines(plan: Plan) -> Text {
  var lines = ""
  for space, is_garden in plan.gardens {
    if not is_garden { continue }
    along = layout.forward(streets.lane_of(space).heading) * layout.space_length
    from = layout.beside(space, garden_offset) - along / 2
    lines.add("M{F64(from.x).to_fixed(0)} {F64(from.y).to_fixed(0)}")
    lines.add("l{F64(along.x).to_fixed(0)} {F64(along.y).to_fixed(0)}")
  }

  lines
}

fn summary(plan: Plan) -> Text {
  priced = plan.charges.count(charge => charge is :painted(price) and price > 0)
  automatic = plan.charges.count(charge => charge is :automatic)
  gardens = plan.garden_count().with_noun("garden", "gardens")
  lowest = if plan.lowest_price > 0 {
    ", lowest price {words.price(plan.lowest_price)}"
  } else {
    ""
  }

  "{priced.with_noun("priced block", "priced blocks")}, {automatic} automatic, {gardens}, target {plan.target}%{lowest}"
}
