// The page's state, and the clock that moves it.
import router
import storage
import ./rules/album { Album }
import ./rules/cords { CordChoice }
import ./rules/figure { Figure }
import ./rules/notation
import ./rules/pose { Hand }
import ./rules/repertoire { Piece }
import ./rules/score
import ./rules/show { Show, Tempo }
import ./rules/stopwatch { Stopwatch }
import ./sound/music { Note }
import ./sound/speaker { Speaker }

// This is none for a figure that someone has composed.
pub var piece: Piece? = Piece.lotus

// The figure on its own cord, which is the one that a link gives.
var usual = Piece.lotus.figure()
pub var current = Show(@usual)
pub var tempo = Tempo.steady
pub var cord_choice = CordChoice.usual
var watch = Stopwatch()

// Counts the shows that have been put on, so that each gets a clean stage.
pub var show_number = 0

live saved = storage.slot("album", Album {})
pub live best_takes = @saved.value

live muting = storage.slot("muted", false)
pub live is_muted = @muting.value

pub live title = @piece?.title else "Wildflower"
pub live link_name = @piece.map(chosen => Text(chosen.name)) else notation.write(@usual.plan)
pub live phase = @current.phase
pub live plan = @current.plan()
pub live is_cord_refused = @plan.cord != @cord_choice.length_for(@usual.plan)
pub live earned = score.of(@current.dance)

task keep_time {
  loop {
    now_ms = await Window.next_frame()

    // Someone who has asked for less motion gets none until they begin.
    is_held = @phase == :watching and Window.matches_media("(prefers-reduced-motion: reduce)")
    if not is_held { catch_up(now_ms) }
    @watch.mark_frame(now_ms)
  }
}

task pause_when_away {
  loop {
    await Window.wait_for(["blur", "visibilitychange"])
    pause()
  }
}

// Each phase gives a button the focus, and on a small screen the browser scrolls down to it.
task keep_stage_in_view {
  restart on @phase

  Window.scroll_into_view("stage")
}

fn catch_up(now_ms: F64) {
  beat_before = @current.beat()
  @current.catch_up(edit @watch, now_ms, @tempo)
  if @current.beat() == beat_before { return }
  if @earned is some(earned) { finish(earned) } else { play(music.for_beat(@current)) }
}

fn finish(result: score.Score) {
  play(music.for_ending(result))
  danced = @piece else return
  dance = @current.dance
  @saved.change(it => it.offer(danced, dance))
}

pub fn choose(chosen: Piece) { put_on(chosen, chosen.figure()) }
pub fn choose_own(target: Figure) { put_on(none, Frozen.of(target)) }

pub fn perform(composed: Figure) {
  @cord_choice = :usual
  choose_own(composed)
}

pub fn choose_cord(chosen: CordChoice) {
  if chosen == @cord_choice { return }
  @cord_choice = chosen
  set_stage()
}

fn put_on(chosen: Piece?, target: Frozen<Figure>) {
  was_composed = @piece is none
  @piece = chosen
  @usual = target

  // A composed figure lives only in its address, so that stays in the history.
  if was_composed and router.query("figure") != @link_name {
    router.push("?figure={@link_name}")
  } else {
    router.replace("?figure={@link_name}")
  }

  set_stage()
}

fn set_stage() {
  @current = Show(@cord_choice.fitted_to(@usual))
  @show_number += 1
  Window.focus("begin")

  // On a small screen, the gallery is far below the stage and its buttons.
  Window.scroll("html", 0, 0)
  Window.scroll("wings", 0, 0)
}

// A press counts from when it was made, which is usually between two frames.
pub fn reverse(hand: Hand, pressed_ms: F64) {
  catch_up(pressed_ms)
  if not @current.reverse(hand) { return }
  if presses(hand).last() is some(press) { play(music.for_press(hand, press.timing)) }
}

pub fn presses(hand: Hand) -> List<score.Press> { score.judge(@current.dance, hand).presses }

pub fn begin() {
  @current.begin()
  Window.scroll_into_view("stage")
  play(music.for_beat(@current))
}

pub fn resume() {
  @current.resume()
  play(music.for_beat(@current))
}

// A press in the count-in is judged at the moment of the pause, so that's timed as a press is.
pub fn pause_at(paused_ms: F64) {
  catch_up(paused_ms)
  pause()
}

pub fn pause() { @current.pause() }
pub fn set_tempo(chosen: Tempo) { @tempo = chosen }
pub fn toggle_sound() { @muting.set(not @is_muted) }

fn play(notes: [Note]) {
  if @is_muted { return }
  for note in notes { Speaker.play(note) }
}
