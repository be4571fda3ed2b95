// The figure's name, and the buttons for performing it.
import icons { Icon }
import ../game
import ../rules/show { Tempo }

pub view Controls() {
  <section class="controls">
    <hgroup>
      <h2>{game.piece.title}</h2>
      <p>
        "{game.plan.cues().size.with_noun("reversal", "reversals")} in {game.plan.form.beats()} beats"
      </p>
    </hgroup>
    match game.phase {
      :counting | :playing | :paused => <Dancing/>
      else => <Invitation/>
    }
  </section>
  <div class="tempo">
    <span id="tempo">"Tempo"</span>
    <div class="segmented" role="group" aria-labelledby="tempo">
      for choice in Tempo.all {
        <button aria-pressed={game.tempo == choice} on.click={game.set_tempo(choice)}>
          {choice.label}
        </button>
      }
    </div>
  </div>
}

view Invitation() {
  <p class="advice">
    "Each press reverses the bright poi, turning "
    <b class="loops">"loops"</b>
    " into "
    <b class="petals">"petals"</b>
    " and back. Press on the figure's corners, and keep clear of its "
    <b class="partner">"partner"</b> "."
  </p>
  <button id="begin" class="primary grand" autofocus on.click={game.begin()}>
    <Icon name={icons.play}/>"Begin"
  </button>
}

view Dancing() {
  <p class="advice">
    "Tap the stage or press " <kbd>"Space"</kbd> " just as a ring closes on the light."
  </p>
  if game.phase == :paused {
    <button class="primary grand" autofocus on.click={game.resume()}>"Resume"</button>
  } else {
    // A click comes too late for a pointer, but it's all that Enter or a screen reader sends.
    <button
      class="primary grand"
      autofocus
      on.pointerdown={if event.button == 0 { game.reverse(event.time_stamp) }}
      on.click={if event.click_count == 0 { game.reverse(event.time_stamp) }}
    >
      "Reverse"
    </button>
  }
  <div class="pair">
    <button disabled={game.phase == :paused} on.click={game.pause()}>
      <Icon name={icons.pause}/>"Pause"
    </button>
    <button on.click={game.begin()}><Icon name={icons.rotate_ccw}/>"Start over"</button>
  </div>
}
