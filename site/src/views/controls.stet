// The figure's name, and the buttons for performing it.
import icons { Icon }
import ../game
import ../rules/cords { CordChoice }
import ../rules/pose { Hand }
import ../rules/show { Tempo }
import ./composer { ComposeButton }
import ./help { HelpButton }
import ./saving { SaveButton }
import ./sharing { ShareButton }
import ./verdict { Verdict }

pub view Controls() {
  live reversals =
    Hand.all.sum(hand => game.plan.rings(hand).size).with_noun("reversal", "reversals")

  <section class="controls">
    <hgroup>
      <h2>{game.title}</h2>
      <p>"{@reversals} in {game.plan.form.beats()} beats"</p>
    </hgroup>
    <div role="status">
      if game.is_cord_refused {
        <p class="refusal warning">
          "This figure could tangle on a {game.cord_choice.name} cord, so it keeps its usual one."
        </p>
      }
      <div class="prompt"><Prompt/></div>
    </div>
    match game.phase {
      :watching => <OpeningButtons/>
      :counting | :playing | :paused => <DancingButtons/>
      :developing => <button class="grand" disabled>"Developing…"</button>
      :shown => <PictureButtons/>
    }
  </section>
  <div class="options">
    <div class="pair"><TempoButtons/><CordButtons/></div>
    <ComposeButton/>
  </div>
}

// What to do next, or how the dance went.
view Prompt() {
  if game.earned is some(earned) {
    <Verdict earned={earned}/>
  } else if game.plan.is_duet() {
    <kbd>"F"</kbd> " or the stage's left half reverses the " <b class="partner">"partner"</b>
    ", at each diamond. " <kbd>"Space"</kbd> " or the right half reverses the "
    <b class="petals">"outer poi"</b> ", at each circle."
  } else if game.phase == :watching {
    "Each press reverses the outer light, turning "
    <b class="loops">"loops"</b> " into " <b class="petals">"petals"</b>
    " and back. Follow the faint figure, and don't tangle with its "
    <b class="partner">"partner"</b> "."
  } else {
    "Tap the stage or press "
    <kbd>"Space"</kbd>
    " at the moment that the light reaches the white ring."
  }
}

view OpeningButtons() {
  <button id="begin" class="primary grand" autofocus on.click={game.begin()}>
    <Icon name={icons.play}/>"Begin"
  </button>
  <div class="pair"><HelpButton/><ShareButton/></div>
}

view DancingButtons() {
  if game.phase == :paused {
    <button class="primary grand" autofocus on.click={game.resume()}>"Resume"</button>
  } else if game.plan.is_duet() {
    <div class="pair hands">
      <ReverseButton hand={Hand.partner} label="Reverse partner"/>
      <ReverseButton hand={Hand.outer} label="Reverse outer"/>
    </div>
  } else {
    <ReverseButton hand={Hand.outer} label="Reverse"/>
  }
  <div class="pair">
    <button disabled={game.phase == :paused} on.click={game.pause_at(event.time_stamp)}>
      <Icon name={icons.pause}/>"Pause"
    </button>
    <button on.click={game.begin()}><Icon name={icons.rotate_ccw}/>"Start over"</button>
  </div>
}

// A click comes too late for a pointer, but it's all that Enter or a screen reader sends.
view ReverseButton(hand: Hand, label: Str) {
  <button
    class="primary grand hand-{hand.name}"
    autofocus={hand == :outer}
    on.pointerdown={if event.button == 0 { game.reverse(hand, event.time_stamp) }}
    on.click={if event.click_count == 0 { game.reverse(hand, event.time_stamp) }}
  >
    if game.plan.is_duet() { <span class="emblem"></span> }
    {label}
  </button>
}

view PictureButtons() {
  live has_star = (game.earned?.stars() else 0) > 0
  live upcoming = if @has_star { game.piece?.next() } else { none }

  if @upcoming is some(next) {
    <button class="primary grand" autofocus on.click={game.choose(next)}>
      "Next: {next.title}"
    </button>
  } else {
    <button class="primary grand" autofocus on.click={game.begin()}>"Try again"</button>
  }
  <div class="pair">
    if @upcoming is not none {
      <button on.click={game.begin()}><Icon name={icons.rotate_ccw}/>"Try again"</button>
    }
    <SaveButton/>
  </div>
  <div class="pair"><HelpButton/><ShareButton/></div>
}

view TempoButtons() {
  <Choice name="Tempo">
    for choice in Tempo.all {
      <button aria-pressed={game.tempo == choice} on.click={game.set_tempo(choice)}>
        {choice.label}
      </button>
    }
  </Choice>
}

view CordButtons() {
  <Choice name="Cord">
    for choice in CordChoice.all {
      <button aria-pressed={game.cord_choice == choice} on.click={game.choose_cord(choice)}>
        {choice.label}
      </button>
    }
  </Choice>
}

view Choice(name: Str, children: view()) {
  <div class="choice">
    <span class="muted" aria-hidden="true">{name}</span>
    <div class="segmented" role="group" aria-label={name}>children()</div>
  </div>
}
