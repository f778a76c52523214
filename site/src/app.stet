// The page: a map of downtown, with tools under it and a panel of figures beside it.
import widgets/tooltips
import ./map { TownMap }
import ./panel/panel { Panel }
import ./panel/toolbar { Toolbar }

view Page() {
  <main class="dark">
    <Panel/>
    <TownMap/>
    <Toolbar/>
    <tooltips.Tooltips/>
  </main>
}
