import ./helpers { everywhere }

fn names(shelf: Shelf) -> List<Text> { shelf.listed().map(named => named.name) }

fn shelf_of(typed: [Str]) -> Shelf {
  var shelf = Shelf()
  for name in typed { shelf.keep(name, everywhere(:automatic), false) }
  shelf
}

test "six are kept, oldest first, and a name that's in use replaces its plan where it stands" {
  var shelf = shelf_of([" Shops first 123 ", "F", "E", "D", "C", "B"])
  expect names(shelf) == ["Left alone", "Shops first 123", "F", "E", "D", "C", "B"]

  flat = everywhere(:painted(200))
  expect shelf.keep("A", flat, each(false, true)) fails Refusal.full
  expect shelf.keep("SHOPS FIRST 123", flat, false) fails Refusal.in_use("Shops first 123")
  expect not shelf.lists(flat)

  shelf.keep("SHOPS FIRST 123", flat, true)
  shelf.delete("F")
  shelf.delete("Left alone")
  expect names(shelf) == ["Left alone", "SHOPS FIRST 123", "E", "D", "C", "B"]
  expect shelf.kept[0].plan == flat and shelf.lists(flat) and shelf.lists(left_alone)
}

test "a name is refused if it's blank, too long or one of the page's own" {
  expect shelf_of([each("", "   ", "\u{a0}\t", "\u{200b} \u{200b}")]) fails Refusal.blank
  expect shelf_of(["x".repeat(25)]) fails Refusal.too_long
  expect shelf_of(["left alone"]) fails Refusal.reserved
  expect shelf_of([" ON THE MAP "]) fails Refusal.reserved
}

test "a name's length is in characters, without its outer spaces" {
  character = each("x", "é", "e\u{301}", "🌳", "👩‍👩‍👧")
  expect shelf_of([character]).kept[0].name == character
  expect shelf_of(["\u{3000} {character.repeat(24)} "]).kept[0].name == character.repeat(24)
  expect shelf_of([character.repeat(25)]) fails Refusal.too_long
}

test "capitals don't tell two names apart in any alphabet, but accents do" {
  expect shelf_of(["café", each("CAFÉ", "cafe\u{301}")]) fails Refusal.in_use("café")
  expect shelf_of(["café", "cafe"]).kept.size == 2
}

test "the map's plan is compared last, and only if it isn't listed" {
  shelf = shelf_of(["Auto"])
  expect shelf.compared(each(left_alone, everywhere(:automatic))) == shelf.listed()
  expect shelf.compared(everywhere(:painted(200)))
    == shelf.listed() + [Named { name: "On the map", plan: everywhere(:painted(200)) }]
}

// ## Spaces inside a name

table Phrase | text: Str {
  capital    | "A b"
  small      | "a b"
  numbered   | "A b (2)"
  left       | "Left alone"
  on_the_map | "On the map"
  long       | "Shops_come_first_12 3é"
}

table Gap  | text: Str {
  plain    | " "
  double   | "  "
  triple   | "   "
  no_break | "\u{a0}"
  narrow   | "\u{202f}"
  tab      | "\t"
  mixed    | "\u{3000} \u{2007}"
}

// A reader sees the phrase, whichever gap it's typed with.
fn spell(phrase: Phrase, gap: Gap) -> Text { phrase.text.replace(" ", gap.text) }

test "a name is kept or refused just as it would be with single plain spaces" (
  typed: List<(Phrase, Gap, Bool)>,
) {
  var spaced = Shelf(), plain = Shelf()
  for (phrase, gap, may_replace) in typed {
    expect refusal(edit spaced, spell(phrase, gap), may_replace)
      == refusal(edit plain, phrase.text, may_replace)
    expect names(spaced) == names(plain)
  }
}

fn refusal(edit shelf: Shelf, name: Str, may_replace: Bool) -> Refusal? {
  shelf.keep(name, left_alone, may_replace) catch refused { return refused }
  none
}

test "a name's length is counted once its inner spaces are single" {
  expect shelf_of(["{"x".repeat(22)}  \u{a0}y"]).kept[0].name == "{"x".repeat(22)} y"
}
