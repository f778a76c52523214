import ./helpers { everywhere }

// Returns what the page saved for these names while it left their inner spaces as they were typed.
// Each plan has a price of its own.
fn saved_as_typed(typed: [Text]) -> List<Named> {
  var saved = List<Named>()
  for name in typed {
    taken = [Text("Left alone"), "On the map"] + saved.map(named => named.name)
    is_free = not taken.any(other => other.lower_ascii() == name.lower_ascii())
    if is_free and name.char_count() <= 24 and saved.size < 6 {
      saved.push(Named { name, plan: everywhere(:painted(100 * saved.size)) })
    }
  }

  saved
}

test "plans that were saved with any spaces in their names all open, and can be told apart" (
  typed: List<(Phrase, Gap)>,
) {
  saved = saved_as_typed(typed.map(((phrase, gap)) => spell(phrase, gap)))
  shelf = json.decode<Shelf>(json.encode(saved))
  expect shelf.kept.map(named => named.plan) == saved.map(named => named.plan)
  expect Set.of(names(shelf).map(name => name.lower_ascii())).size == saved.size + 1
  for at, named in shelf.kept {
    expect not named.name.contains("  ") and named.name.chars.all(c => c == ' ' or not c.is_space())
    if Phrase.all.any(phrase => phrase.text == saved[at].name) { expect named == saved[at] }
  }

  expect json.decode<Shelf>(json.encode(shelf)) == shelf
}

test "six saved names that are all one long name are numbered, and still fit" {
  gaps = ["  ", "\u{a0}", "\t", " \t", "\t ", " "]
  saved = saved_as_typed(gaps.map(gap => Phrase.long.text.replace(" ", gap)))
  expect names(json.decode<Shelf>(json.encode(saved)))[1..]
    == [2, 3, 4, 5, 6].map(number => "Shops_come_first_12 ({number})") + ["Shops_come_first_12 3é"]
}
