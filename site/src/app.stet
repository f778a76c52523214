// The page: a map of downtown, with tools under it and a panel of figures beside it.
import widgets/dialog
import widgets/tooltips
import ./commands
import ./comparing
import ./double_clicks
import ./fingers
import ./map { TownMap }
import ./panel/help { Help }
import ./panel/panel { Panel }
import ./panel/plan_table { PlanTable }
import ./panel/toolbar { Toolbar }
import ./panel/under_lowest { UnderLowest }
import ./pointing

view Page() {
  <main
    class="dark"
    on.keydown={commands.press(event)}
    on.pointerdown={if not map.hears(event) { pointing.press(event, :elsewhere) }}
    on.pointerup={
      fingers.lift(event)
      double_clicks.lift(event)
    }
  >
    <Panel/>
    <TownMap/>
    <Toolbar/>
    <UnderLowest/>
    if commands.shows_help { <Help/> }
    if comparing.is_open { <PlanTable/> }
    <dialog.ConfirmDialog/>
    <tooltips.Tooltips/>
  </main>
}
