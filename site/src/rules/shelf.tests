import ./helpers { everywhere }

fn names(shelf: Shelf) -> List<Text> { shelf.listed().map(named => named.name) }

fn shelf_of(typed: [Str]) -> Shelf {
  var shelf = Shelf()
  for name in typed { shelf.keep(name, everywhere(:automatic), false) }
  shelf
}

test "six are kept, oldest first, and a name that's in use replaces its plan where it stands" {
  var shelf = shelf_of([" Shops first 123 ", "F", "E", "D", "C", "B"])
  expect names(shelf) == ["Left alone", "Shops first 123", "F", "E", "D", "C", "B"]

  flat = everywhere(:painted(200))
  expect shelf.keep("A", flat, each(false, true)) fails Refusal.full
  expect shelf.keep("SHOPS FIRST 123", flat, false) fails Refusal.in_use("Shops first 123")
  expect not shelf.lists(flat)

  shelf.keep("SHOPS FIRST 123", flat, true)
  shelf.delete("F")
  shelf.delete("Left alone")
  expect names(shelf) == ["Left alone", "SHOPS FIRST 123", "E", "D", "C", "B"]
  expect shelf.kept[0].plan == flat and shelf.lists(flat) and shelf.lists(left_alone)
}

test "a name is refused if it's blank, too long or one of the page's own" {
  expect shelf_of([each("", "   ", "\u{a0}\t", "\u{200b} \u{200b}")]) fails Refusal.blank
  expect shelf_of(["x".repeat(25)]) fails Refusal.too_long
  expect shelf_of(["left alone"]) fails Refusal.reserved
  expect shelf_of([" ON THE MAP "]) fails Refusal.reserved
}

test "a name's length is in characters, without its outer spaces" {
  character = each("x", "é", "e\u{301}", "🌳", "👩‍👩‍👧")
  expect shelf_of([character]).kept[0].name == character
  expect shelf_of(["\u{3000} {character.repeat(24)} "]).kept[0].name == character.repeat(24)
  expect shelf_of([character.repeat(25)]) fails Refusal.too_long
}

test "capitals don't tell two names apart in any alphabet, but accents do" {
  expect shelf_of(["café", each("CAFÉ", "cafe\u{301}")]) fails Refusal.in_use("café")
  expect shelf_of(["café", "cafe"]).kept.size == 2
}

test "the map's plan is compared last, and only if it isn't listed" {
  shelf = shelf_of(["Auto"])
  expect shelf.compared(each(left_alone, everywhere(:automatic))) == shelf.listed()
  expect shelf.compared(everywhere(:painted(200)))
    == shelf.listed() + [Named { name: "On the map", plan: everywhere(:painted(200)) }]
}
