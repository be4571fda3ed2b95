// How to play, and where poi come from.
import icons { Icon }
import widgets/dialog
import widgets/shortcuts
import ../keys
import ../rules/score { percent_for_star }

pub view HelpButton() {
  var is_open = false

  <button on.click={@is_open = true}><Icon name={icons.book_open}/>"How to play"</button>
  if @is_open { <Help on.close={@is_open = false}/> }
}

view Help(on.close) {
  <dialog.Dialog aria-label="How to play" on.close={on.close()}>
    <div class="stack">
      <h2 tabindex="-1" autofocus>"How to play"</h2>
      <p>
        "The arms circle steadily, and you steer the outer light. Spinning with its arm, it draws "
        <b class="loops">"inward loops"</b> ". Press, and it spins the other way, into "
        <b class="petals">"outward petals"</b> "."
      </p>
      <p>
        "Press just as it reaches each white ring. If you're a little early or late, the "
        "performer's wrist eases it back onto the beat. If its cord meets its "
        <b class="partner">"partner's"</b> ", they tangle, and the dance is over."
      </p>
      <p>
        "A figure is closed when the arm and the poi both end where they began. Close it with no "
        "ring missed, and you get a star for tracing {percent_for_star[0]}% of it, two for "
        "{percent_for_star[1]}% and three for {percent_for_star[2]}%, at any tempo."
      </p>
      <p>
        "In a " <b>"duet"</b> " you reverse the partner too, and its rings are diamonds. Press "
        <kbd>"F"</kbd> " or tap the stage's left half for the partner, and " <kbd>"Space"</kbd>
        " or the right half for the outer poi. If both have a ring on one beat, press both at once. "
        "Both have to follow their figures and come home, with no ring missed."
      </p>
      <p>
        "A " <b>"short"</b> " or " <b>"long"</b> " cord makes the outer flower smaller or bigger, "
        "with its rings at the same times and the same stars to earn. A figure that could tangle "
        "on a long cord keeps its usual one."
      </p>
      <shortcuts.Sheet commands={keys.commands}/>
      <p class="muted">
        "Poi are weights swung on cords, an art that comes from the Māori of New Zealand. These "
        "flowers belong to the modern light shows that grew from it."
      </p>
      <button on.click={on.close()}>"Close"</button>
    </div>
  </dialog.Dialog>
}
