// The page: a map of downtown, and a panel of figures beside it.
import widgets/tooltips
import ./map { TownMap }
import ./panel/panel { Panel }

view Page() {
  <main class="dark">
    <Panel/>
    <TownMap/>
    <tooltips.Tooltips/>
  </main>
}
