// Makes up the buildings and trees on each block, to suit what the block is used for.
import random { Rng }
import shading { Rgb, Vec2, srgb, vec2 }
import ../rules/districts { Use }
import ../rules/streets
import ./layout { lot_radius }
import ./roofs { Prop, Shape }

const house_colors: [u32] = [0x8a6f6a, 0x6c7686, 0x7f7a72, 0x94807a, 0x5f6b72, 0x7b6c78]
const shop_colors: [u32] = [0x8d8880, 0x757f8a, 0x9a9184, 0x7c8580, 0x887a7c]
const office_colors: [u32] = [0x6f8294, 0x8792a0, 0x627080]
const awning_colors: [u32] = [0xb0504e, 0x3f8c80, 0xb5a05a, 0x6c6aa8]
const leaf_colors: [u32] = [0x3f7050, 0x4d7d50, 0x35634e, 0x5d8752]

// A block that's being built on. Its methods take places that are measured from its center.
type Lot { center: Vec2, rng: Rng, props: List<Prop> = [] }

// Returns everything that stands in town and in the ring of homes around it, lowest first.
pub fn all_props() -> List<Prop> {
  var props = List<Prop>()
  for row in -1..=streets.rows {
    for column in -1..=streets.columns {
      var lot = Lot { center: layout.cell_center(column, row), rng: random.new(row * 100 + column) }
      lot.build(streets.block_at(column, row).map(block => districts.use_of(block)) else :homes)
      props.append(lot.props)
    }
  }

  props.sorted_by(prop => prop.height.to_int_clamped(0, 100))
}

fn Lot.build(edit self, use: Use) {
  match use {
    :homes => @build_homes()
    :offices => @build_offices()
    :shops | :diners => @build_storefronts(has_terrace: use is :diners)
    :market => @build_market()
    :hall => @build_civic(srgb(0xb0a898), dome: srgb(0x62a897))
    :library => @build_civic(srgb(0x97786e), dome: srgb(0x9db4c4))
    :theater => @build_theater()
    :park => @build_park()
  }
}

fn Lot.build_homes(edit self) {
  @add(:lawn, Vec2.zero(), vec2(lot_radius, lot_radius), 0, srgb(0x44604a))
  for side in [vec2(0, -1), vec2(0, 1)] {
    for k in 0..4 {
      half = vec2(@between(4.6, 5.8), @between(5.5, 8))
      at = vec2(F32(k) * 12.8 - 19.2, side.y * (lot_radius - 1.2 - half.y))
      @add(:gabled, at, half, @between(5, 8), @pick(house_colors))
    }
  }

  for k in 0..6 {
    @plant(vec2(F32(k) * 8.4 - 21 + @between(-2, 2), @between(-5, 5)))
  }
}

fn Lot.build_offices(edit self) {
  split = @between(-6, 6)
  (west, east) = ((lot_radius + split - 1) / 2, (lot_radius - split - 1) / 2)
  @add(:flat, vec2(west - lot_radius, 0), vec2(west, lot_radius), 11, @pick(office_colors))
  @add(
    :glass,
    vec2(west - lot_radius, @between(-8, 8)),
    vec2(west - 3, 14),
    22,
    @pick(office_colors),
  )
  @add(:glass, vec2(lot_radius - east, -9), vec2(east, lot_radius - 9), 16, @pick(office_colors))
  for k in 0..3 {
    @plant(vec2(lot_radius - east * (0.35 + F32(k) * 0.65), @between(15, 21)))
  }
}

// A row of stores faces north and another south, with an alley or a terrace between them.
fn Lot.build_storefronts(edit self, has_terrace: Bool) {
  for side in [vec2(0, -1), vec2(0, 1)] {
    var left = -lot_radius
    while left < lot_radius - 1 {
      width = if left > 6 { lot_radius - left } else { @between(9, 14) }
      depth: F32 = if has_terrace { @between(14, 17) } else { @between(17, 22.5) }
      front = vec2(left + width / 2, side.y * (lot_radius - 1.2))
      @add(:awning, front, vec2(width / 2 - 1, 1.2), 2, @pick(awning_colors))
      at = front - side * (1.2 + depth / 2)
      @add(:flat, at, vec2(width / 2 - 0.2, depth / 2), @between(5, 11), @pick(shop_colors))
      left += width
    }
  }

  if not has_terrace { return }
  for k in 0..8 {
    at = vec2(F32(k) * 6.2 - 21.7, F32(k % 2) * 5 - 2.5)
    @add(:parasol, at, vec2(2.3, 2.3), 2, @pick(awning_colors))
  }
}

fn Lot.build_market(edit self) {
  @add(:paving, Vec2.zero(), vec2(lot_radius, lot_radius), 0, srgb(0x8c8272))
  @add(:glass, Vec2.zero(), vec2(23, 10), 9, srgb(0x7fa59c))
  for k in 0..24 {
    at = vec2(F32(k % 6) * 8.4 - 21, [-22, -15, 15, 22].map(y => F32(y))[k / 6])
    @add(:awning, at, vec2(3.3, 2.3), 2, @pick(awning_colors))
  }
}

fn Lot.build_civic(edit self, stone: Rgb, dome: Rgb) {
  @add(:lawn, Vec2.zero(), vec2(lot_radius, lot_radius), 0, srgb(0x4a6c4c))
  @add(:paving, Vec2.zero(), vec2(5, lot_radius), 0, srgb(0x8c8678))
  @add(:gabled, vec2(0, -6), vec2(22, 8), 9, stone)
  @add(:gabled, vec2(0, -4), vec2(8.5, 15), 11, stone)
  @add(:dome, vec2(0, -7), vec2(7, 7), 18, dome)
  for x in [-21, -12, 12, 21] { @plant(vec2(F32(x), @between(15, 21))) }
}

fn Lot.build_theater(edit self) {
  @add(:paving, Vec2.zero(), vec2(lot_radius, lot_radius), 0, srgb(0x6f6670))
  @add(:marquee, vec2(0, 19), vec2(14, 5), 4, srgb(0xa03a48))
  @add(:dome, vec2(0, -1), vec2(19, 19), 12, srgb(0x8a5f70))
  @add(:flat, vec2(0, -17.5), vec2(21, 8), 17, srgb(0x75606e))
  for x in [-21.5, 21.5] { @plant(vec2(F32(x), 20)) }
}

fn Lot.build_park(edit self) {
  @add(:park, Vec2.zero(), vec2(lot_radius, lot_radius), 0, srgb(0x4f7a4e))
  for k in 0..22 {
    around = shading.direction(F32(k) * 0.2856 + @between(-0.1, 0.1))
    @plant(around * (@between(19, 23) / around.max_abs_component()))
  }
}

fn Lot.plant(edit self, at: Vec2) {
  radius = @between(2.8, 4.4)
  @add(:tree, at, vec2(radius, radius), radius * 1.6, @pick(leaf_colors))
}

fn Lot.add(edit self, shape: Shape, at: Vec2, half_size: Vec2, height: F32, color: Rgb) {
  @props.push(Prop {
    shape,
    center: @center + at,
    half_size,
    height,
    color,
    seed: @between(0, 100),
  })
}

fn Lot.between(edit self, low: F32, high: F32) -> F32 { shading.mix(low, high, F32(@rng.float())) }

fn Lot.pick(edit self, colors: [u32]) -> Rgb { srgb(colors[@rng.below(colors.size)]) }
