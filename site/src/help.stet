// The dialog that explains the game.
import widgets/dialog { Dialog }
import widgets/shortcuts
import ./commands { Command, shortcut_for }

pub view Help(on.close) {
  <Dialog aria-label="How to play" on.close={on.close()}>
    <div class="stack">
      <h2 tabindex="-1" autofocus>"How to play"</h2>
      <p>
        "The gardener has borrowed a goat. Get as much of the lawn mown as you can, without losing "
        "a single tulip."
      </p>
      <ul>
        <li><b>"Set her stake. "</b> "Click the grass, or drag the stake."</li>
        <li><b>"Choose her rope. "</b> "The shading shows all that she can reach."</li>
        <li>
          <b>"Draw fences. "</b> "Drag across the grass. The rope has to bend round them, so each "
          "corner leaves her a smaller arc. To close a gap, end a fence on a post or the hedge."
        </li>
        <li>
          <b>"Mind the gap. "</b> "A pink diamond marks a narrow gap, where a post or a wall's end "
          "stops just short of a fence or a wall. The rope can slip through, so drag that end across."
        </li>
      </ul>
      <p>
        <b>"Challenge a friend. "</b> "In My Garden, press Lay out to add beds, walls and a shed. "
        "Then find a plan that spares the tulips, and copy a link. To answer a friend's "
        "challenge with a new one, press Copy to My Garden there."
      </p>
      <p>
        "With a keyboard, tab to the garden and point with the arrow keys. Enter picks something up "
        "or starts a fence, and Enter again puts it down."
      </p>
      <shortcuts.Sheet commands={Command.all.map(shortcut_for)}/>
      <button class="primary" on.click={on.close()}>"Back to the garden"</button>
    </div>
  </Dialog>
}
