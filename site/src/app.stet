// The page: a map of downtown, with tools under it and a panel of figures beside it.
import widgets/dialog
import widgets/tooltips
import ./commands
import ./comparing
import ./dialogs
import ./map { TownMap }
import ./panel/help { Help }
import ./panel/panel { Panel }
import ./panel/plan_table { PlanTable }
import ./panel/toolbar { Toolbar }
import ./panel/under_lowest { UnderLowest }
import ./pointing

view Page() {
  <main
    class="dark"
    on.keydown={commands.press(event)}
    on.pointerdown={
      pointing.land_finger(event)
      dialogs.press(event)
    }
    on.pointerup={
      pointing.lift_finger(event)
      dialogs.lift(event)
    }
  >
    <Panel/>
    <TownMap/>
    <Toolbar/>
    <UnderLowest/>
    if commands.shows_help { <Help/> }
    if comparing.is_open { <PlanTable/> }
    <dialog.ConfirmDialog/>
    <tooltips.Tooltips/>
  </main>
}
