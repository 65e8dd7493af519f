// A field guide to what's on the screen.
import widgets/dialog { Dialog }
import widgets/shortcuts
import ./commands
import ./session

action ask_to_start_again() {
  skip if running

  is_agreed = await dialog.confirm(
    "Start a new forest?",
    detail: "This forest will be lost, and can’t be got back.",
    accept: "Start again",
    decline: "Keep this forest",
    is_destructive: true,
  )
  if is_agreed {
    session.start_new_forest()
    commands.show_guide(false)
  }
}

pub view Guide() {
  <Dialog class="guide" aria-label="Field guide" on.close={commands.show_guide(false)}>
    // A dialog scrolls to whatever gets the focus, so that has to be at its top.
    <h2 tabindex="-1" autofocus on.keydown.enter.prevent={commands.show_guide(false)}>
      "Field guide"
    </h2>
    <p>
      "This is one colony in many mounds. Each worker belongs to just one of them, and fetches food "
      "from a tree, or from a neighbor that has more for each resident than her own. Nobody is in "
      "charge."
    </p>
    <ul>
      <li><b>"Amber ants"</b>" are carrying honeydew home."</li>
      <li>
        <b>"Pale green needles"</b>" mark settlers, who are leaving a crowded or an idle mound."
      </li>
      <li>
        <b>"Glittering trees"</b>" have thriving aphids. Yellow ones are drained, and must rest."
      </li>
      <li>
        <b>"The bar under a name"</b>" is that mound’s food for each resident. Tap it for more."
      </li>
      <li><b>"Mossy humps and faint roads"</b>" show where the colony used to live."</li>
      <li>
        <b>"“Supplies”, or the S key,"</b>" maps the drops brought home in the last minute. A gold "
        "arrow shows which way more went between two mounds, and by how many. A blue-green line "
        "joins a tree to a mound that it fed. Each takes at least 5 drops. Open a card to see just "
        "that mound’s, or aim Aphids or Fell at a tree to see who depends on it."
      </li>
      <li>
        <b>"“Send for food”,"</b>
        " on a mound’s card, sends its next 20 workers for a drop each from "
        "the neighbor that holds the most. Settlers go first. A worker comes home empty if it’s all "
        "gone, or if that neighbor has no more for each resident than her own mound."
      </li>
    </ul>
    <p>
      "Drag or use the arrow keys to look around, and scroll or pinch to get close to the ants."
    </p>
    <shortcuts.Sheet class="wide-only" commands={commands.commands}/>
    <footer class="row">
      <button on.click={ask_to_start_again()}>"Start a new forest"</button>
      <button class="primary end" on.click={commands.show_guide(false)}>"Back to the ants"</button>
    </footer>
  </Dialog>
}
