// Explains the town, and suggests some things to try.
import widgets/dialog
import widgets/shortcuts
import ../commands

pub view Help() {
  <dialog.Dialog class="help" aria-label="How it works" on.close={commands.show_help(false)}>
    <header>
      <h2>"How it works"</h2>
      <button class="small" on.click={commands.show_help(false)}>"Back to the town"</button>
    </header>
    <p>
      "Each driver has an errand, a budget and a limit to how far they'll walk. They know only the spaces that they've passed, and weigh each empty one against the chance of a closer one. Once they've gone by their door without parking, they're circling, and turn orange."
    </p>
    <p>
      "The same drivers also visit a second downtown, which is left alone with all of its parking free. The panel compares yours with that one. It's all made up, so it shows an idea and predicts nothing."
    </p>
    <h3>"Things to try"</h3>
    <ul>
      <li>"Paint $3 on the Market alone, and see where its knot goes."</li>
      <li>
        "Make every block automatic, and skip ahead. Who is better off, and who is priced out?"
      </li>
      <li>"Plant a street from end to end. Can prices make up for the lost spaces?"</li>
      <li>"Get ready for the Theater's crowd, which comes at about seven."</li>
    </ul>
    <h3>"The lowest price"</h3>
    <p>
      "A quiet automatic block goes down 25¢ every ten minutes, and rests at the town's lowest price. Set that beside the target, from Free to $2. It has no effect on other blocks, or on the downtown that's left alone."
    </p>
    <p>
      "The Automatic tool starts a block at its painted price or the lowest price, whichever is more. When a plan makes a block automatic, on the map or in the table, it starts at that plan's lowest price. But a block that's already automatic is never lifted: if it's cheaper, it stays so until it's fuller than the target. To start it afresh, paint it Free and make it automatic again."
    </p>
    <h3>"Keeping and comparing plans"</h3>
    <p>
      "A plan is your painted prices, your automatic blocks, your gardens, the target and the lowest price, but not what an automatic price has reached. Under Plans, at the foot of the panel, name the map's plan and press “Keep this plan”. This browser keeps up to six. In their pictures, prices have the map's colors, automatic blocks are dashed and gardens are green. “Put on the map” brings one back, while the clock and the cars go on."
    </p>
    <p>
      "“Compare plans” tries each one on the same drivers, from empty streets at 7 am to midnight, and leaves your town as it is. Circling is the share of all the time spent driving. The last eight rows show who found a space, out of all who set out, even those who never got into town. It's one made-up day, so a point either way may be luck. “Download” saves the table for a spreadsheet."
    </p>
    <h3>"Getting around"</h3>
    <p>"Scroll or pinch to zoom. Drag with two fingers or the right button to move the map."</p>
    <p>
      "With a keyboard, Tab to the map. The arrows point, in small steps with Shift. Enter uses the tool, and + and − zoom."
    </p>
    <div class="keys"><shortcuts.Sheet commands={commands.all}/></div>
  </dialog.Dialog>
}
