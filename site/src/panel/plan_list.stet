// The list of plans, and the form that adds to it.
import icons { Icon }
import ../comparing
import ../plans
import ../rules/shelf { Named, Refusal }
import ../session
import ./plan_picture { PlanPicture }

pub view PlanList() {
  <section class="plans" aria-label="Plans">
    <header>
      <h2>"Plans"</h2>
      <button class="primary small" on.click={comparing.show(true)}>"Compare plans"</button>
    </header>
    <KeepForm/>
    if plans.is_unsaved {
      <p class="alert warning" role="alert">
        "This browser couldn't save your plans. You can still use them, but a reload will undo your latest changes."
      </p>
    } else if plans.is_unreadable {
      <p class="alert warning" role="alert">
        "This browser's saved plans couldn't be read. Keeping one starts a new list."
      </p>
    }
    <ul tabindex="-1">
      for named in plans.listed key named.name { <Entry named={named}/> }
    </ul>
  </section>
}

view KeepForm() {
  var name = ""
  var refusal: Refusal? = none

  fn keep() {
    @refusal = none
    is_kept = await plans.keep(@name) catch refused {
      @refusal = refused
      return
    }

    if is_kept { @name = "" }
  }

  <form on.submit={await keep()}>
    <input
      aria-label="Plan's name"
      placeholder="Name this plan"
      autocomplete="off"
      aria-invalid={@refusal is not none}
      value={edit @name}
      on.input={@refusal = none}
    />
    <button>"Keep this plan"</button>
    if @refusal is some(refused) { <p class="danger" role="alert">{reason(refused)}</p> }
  </form>
}

fn reason(refusal: Refusal) -> Text {
  match refusal {
    :blank => "Give the plan a name."
    :too_long => "A name can have at most {shelf.longest_name} characters."
    :reserved => "The page uses “{shelf.left_alone_name}” and “{shelf.on_the_map_name}” itself. Choose another name."
    :full => "You can keep {shelf.most_kept} plans. Delete one, or use its name to replace it."
    :in_use(name) => "There's already a plan called “{name}”."
  }
}

view Entry(named: Named) {
  <li aria-current={named.plan == session.report.plan}>
    <PlanPicture class="picture" plan={named.plan}/>
    <b class="name">{named.name}</b>
    <button
      class="small put"
      aria-label="Put on the map: {named.name}"
      on.click={plans.put_on_the_map(named.name, named.plan)}
    >
      "Put on the map"
    </button>
    if named.name != shelf.left_alone_name {
      <button
        class="ghost icon small delete"
        aria-label="Delete {named.name}"
        on.click={plans.delete(named.name)}
      >
        <Icon name={icons.trash_2}/>
      </button>
    }
  </li>
}
