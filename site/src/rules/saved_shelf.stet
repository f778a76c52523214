// How the kept plans are saved and read back, even if an older page saved them.
part of shelf

pub Shelf is Json

// Saved plans are read by keeping each again, so they meet the same rules as those that are typed.
pub Shelf is StandIn {
  fn stand_in(self) -> List<Named> { copy @kept }

  fn from_stand_in(take saved: List<Named>) -> Shelf? { Shelf.of(saved) }
}

fn Shelf.of(saved: [Named]) -> Shelf? {
  // A list that opens has all its plans, in their order.
  claim if result is some(opened) {
    opened.kept.size == saved.size
      and every at, named in saved { opened.kept[at].plan == named.plan }
  }

  var shelf = Shelf()
  for named in saved {
    name = if has_plain_gaps(named.name) {
      named.name
    } else {
      try unused_name(
        named.name,
        saved.filter(other => has_plain_gaps(other.name)) + shelf.kept[..],
      )
    }

    shelf.keep(name, named.plan, false) catch _ { return none }
  }

  shelf
}

// ## Old names
//
// The page used to save a name's inner spaces as they were typed, so two saved names may become one
// when they're tidied. The one that had plain gaps keeps it.

// Each gap between the name's words is one plain space. It may still have outer spaces.
fn has_plain_gaps(name: Str) -> Bool { tidied(name) == unicode.trim(name) }

// Returns the tidied name, with a number if that's taken, as in "Left alone (2)". There are enough
// numbers, since no numbered name is reserved, and a list that can open has fewer than `most_kept`
// other plans to use them up.
fn unused_name(saved: Str, others: [Named]) -> Text? {
  name = tidied(saved)
  stem = unicode.first_graphemes(name, longest_name - " (2)".size)
  choices = [name] + List.filled_by(most_kept, k => tidied("{stem} ({k + 2})"))
  choices.first_where(
    choice => not is_reserved(choice) and not others.any(other => is_same_name(other.name, choice))
  )
}
