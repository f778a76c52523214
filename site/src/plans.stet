// The plans that this browser keeps, and each thing that the user can do with them.
import browser
import storage
import widgets/dialog
import ./rules/plan { Plan }
import ./rules/shelf { Shelf }
import ./session

live saved = storage.slot("plans", Shelf(), shows_notice: false)

// To a slot, a browser that forbids storage looks just like one with nothing saved.
var is_forbidden = not may_read_storage()

fn may_read_storage() -> Bool {
  _ = window.local_storage.get_item("plans") catch _ { return false }
  true
}

pub live listed = @saved.value.listed()
pub live compared = @saved.value.compared(session.report.plan)
pub live is_unreadable = @is_forbidden or @saved.is_unreadable
pub live is_unsaved = @saved.has_failed

// Keeps the map's plan, or fails with a Refusal. Returns false if the user would rather not replace
// the plan that has this name.
pub fn keep(name: Str) -> Bool {
  on_the_map = session.report.plan
  @saved.change(it => it.keep(name, on_the_map, false)) catch :in_use(taken) {
    is_sure = await dialog.confirm(
      "Replace “{taken}”?",
      detail: "The map's plan will take its place.",
      accept: "Replace",
      is_destructive: true,
    )

    if not is_sure { return false }
    @saved.change(it => it.keep(name, on_the_map, true))
  }

  true
}

pub action delete(name: Text) {
  skip if running

  if await dialog.confirm("Delete “{name}”?", accept: "Delete", is_destructive: true) {
    @saved.change(it => it.delete(name))
  }
}

pub action put_on_the_map(name: Text, chosen: Plan) {
  skip if running

  if not @saved.value.lists(session.report.plan) {
    is_sure = await dialog.confirm(
      "Put “{name}” on the map?",
      detail: "The plan that's there now hasn't been kept, and will be lost.",
      accept: "Put it there",
      is_destructive: true,
    )

    if not is_sure { return }
  }

  session.put_on_the_map(chosen)
}
