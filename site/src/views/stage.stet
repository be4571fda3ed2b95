// The canvas that the show is drawn on, which is also the biggest button.
import browser
import ../game
import ../paint/scene { Scene }
import ../rules/pose { Hand }
import ../rules/show { Phase }
import ./canvases

// Any sharper than this would cost frames on a large, dense screen.
const most_pixels = 1400

fn sharp_pixels() -> Int {
  (width, height) = Window.size()
  (F64(min(width, height)) * window.device_pixel_ratio).to_int_clamped(300, most_pixels)
}

// A new scene is made whenever the window changes its size.
fn animate(canvas: HTMLCanvasElement) {
  loop {
    pixels = sharp_pixels()
    var drawing = Scene(canvas, pixels, game.current.dance.target.value)
    var drawn: (Phase, Int)? = none
    while pixels == sharp_pixels() {
      is_still = game.phase is :paused | :shown
      moment = (game.phase, game.current.dance.tick())
      if not (is_still and drawn == moment) { drawing.draw(game.current) }
      drawn = moment
      _ = await Window.next_frame()
    }
  }
}

// This waits for a whole click, so that a finger that's scrolling the page starts nothing.
fn start() {
  match game.phase {
    :watching => game.begin()
    :paused => game.resume()
    else => return
  }
}

fn hand_under(event: PointerEvent) -> Hand {
  if game.plan.is_duet() and event.x < event.width / 2.0 { :partner } else { :outer }
}

pub view Stage() {
  <div
    id="stage"
    class="stage"
    role="presentation"
    class.is-duet={game.plan.is_duet()}
    class.is-live={game.current.is_under_way()}
    on.click={start()}
    on.pointerdown={if event.button == 0 { game.reverse(hand_under(event), event.time_stamp) }}
  >
    <canvas
      role="img"
      aria-label="The stage"
      key={canvases.losses}
      on.mount={await animate(element)}
    ></canvas>
    if game.plan.is_duet() and game.earned is none {
      <p class="half hand-partner"><span class="emblem"></span>"Partner" <kbd>"F"</kbd></p>
      <p class="half hand-outer"><span class="emblem"></span>"Outer" <kbd>"Space"</kbd></p>
    }
    if game.phase == :counting {
      <p class="call count">"{game.current.beats_to_go.ceil().to_fixed(0)}"</p>
    } else if game.phase == :paused {
      <p class="call">"Paused"</p>
    }
    for hand in Hand.all { <Remark hand={hand}/> }
  </div>
}

// The word for a hand's latest press.
view Remark(hand: Hand) {
  live presses = game.presses(hand)

  if @presses.last() is some(latest) {
    <p class="remark hand-{hand.name} timing-{latest.timing.name}" key={@presses.size}>
      {latest.timing.name}
    </p>
  }
}
