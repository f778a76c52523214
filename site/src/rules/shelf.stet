// The plans that the user has kept, and the rules for their names.
import json { Json }
import unicode
import ./plan { Plan, left_alone }

part saved_shelf

pub const most_kept = 6
pub const longest_name = 24

// The page gives these names to two plans of its own.
pub const left_alone_name = "Left alone"
pub const on_the_map_name = "On the map"

pub data Named { name: Text, plan: Plan }
pub Named is Json

// `in_use` has the name as it's listed.
pub type Refusal = blank | too_long | reserved | full | in_use(Text)

fn is_same_name(one: Str, other: Str) -> Bool { unicode.name_key(one) == unicode.name_key(other) }

fn is_reserved(name: Str) -> Bool {
  is_same_name(name, left_alone_name) or is_same_name(name, on_the_map_name)
}

// This drops the outer spaces, and makes each inner run of them, of whatever kind, one plain space.
fn tidied(typed: Str) -> Text { unicode.words(typed).join(" ") }

// Characters are counted as a reader would, so an accented letter or an emoji is one.
fn fault_in(name: Str) -> Refusal? {
  if name.chars.all(c => c.is_space() or unicode.is_default_ignorable(c)) { return :blank }
  if unicode.grapheme_count(name) > longest_name { return :too_long }
  if is_reserved(name) { return :reserved }
  none
}

// The oldest is first.
pub type Shelf { pub readonly kept: List<Named> = [] }
  claim @kept.size <= 6
  claim every named in @kept { fault_in(named.name) is none }
  claim every later in 0..@kept.size {
    every earlier in 0..later { not is_same_name(@kept[earlier].name, @kept[later].name) }
  }

pub fn Shelf.new() -> Shelf { Shelf {} }

pub fn Shelf.keep(edit self, typed: Str, plan: Plan, may_replace: Bool) {
  spec wanted = tidied(typed)
  spec before = old @kept
  spec is_new = not before.any(named => is_same_name(named.name, wanted))

  claim succeeds
    == (fault_in(wanted) is none and if is_new { before.size < 6 } else { may_replace })
  claim if fails { identical(self, old self) }

  // A new name goes last, and one that's in use takes that plan's place.
  claim if succeeds {
    @kept.size == before.size + Int(is_new) and every at, named in @kept {
      if at == before.size or is_same_name(before[at].name, wanted) {
        named.name == wanted and named.plan == plan
      } else {
        named == before[at]
      }
    }
  }

  // Nobody loses a plan that they didn't agree to replace.
  claim may_replace or every at, named in before { @kept[at] == named }

  name = tidied(typed)
  if fault_in(name) is some(fault) { fail fault }
  if @kept.find_where(named => is_same_name(named.name, name)) is some(at) {
    if not may_replace { fail Refusal.in_use(@kept[at].name) }
    @kept[at] = Named { name, plan }
  } else {
    if @kept.size == most_kept { fail Refusal.full }
    @kept.push(Named { name, plan })
  }
}

pub fn Shelf.delete(edit self, name: Str) {
  claim @kept == (old @kept).filter(named => named.name != name)

  @kept.retain(named => named.name != name)
}

pub fn Shelf.listed(self) -> List<Named> {
  claim result.size == @kept.size + 1 and result[1..] == @kept
  claim result[0].name == "Left alone" and result[0].plan == left_alone

  [Named { name: left_alone_name, plan: left_alone }] + @kept
}

pub fn Shelf.lists(self, plan: Plan) -> Bool {
  claim result == (plan == left_alone or any named in @kept { named.plan == plan })

  @listed().any(named => named.plan == plan)
}

// Returns the plans to compare, which are the listed ones and then the map's, if it isn't listed.
pub fn Shelf.compared(self, on_the_map: Plan) -> List<Named> {
  spec count = @kept.size + 1

  claim result.size == count + Int(not @lists(on_the_map)) and result[..count] == @listed()
  claim if result.size > count {
    result[count].name == "On the map" and result[count].plan == on_the_map
  }

  var all = @listed()
  if not @lists(on_the_map) { all.push(Named { name: on_the_map_name, plan: on_the_map }) }
  all
}
