// The page's name, and the buttons beside it.
import icons { Icon }
import widgets/tooltips
import ../game

pub view Masthead() {
  live sound_label = if game.is_muted { "Turn the sound on" } else { "Turn the sound off" }

  <header>
    <h1>"Petals " <i>"of"</i> " Light"</h1>
    <button
      class="ghost icon"
      aria-label={@sound_label}
      data-tip={@sound_label}
      on.click={game.toggle_sound()}
    >
      <Icon name={if game.is_muted { icons.volume_x } else { icons.volume_2 }}/>
    </button>
    <tooltips.Tooltips/>
  </header>
}
