// Steps and questions that the page's tests share.
import test_tabs { BrowserTab, TestColor, becomes_true, css, open_blank_tab, wait }

// Links to three figures, on which each poi has its rings in turn, both have them together, and the
// partner is the faster. The last is a solo until it's given an eighth part.
pub const in_turn = "/?figure=single.LLLPPPPPPLLL.4.190.inward.5.7.PPLLLLLLPPPP"
pub const together = "/?figure=threefold.LLLLLPPP.4.190.outward.3.8.PPPPPLLL"
pub const faster_partner = "/?figure=single.LLLPPPPPPLLL.4.190.inward.7.5"

// A phone's screen and a low frame rate keep the tests quick.
pub fn open_game(address: Str = "/") -> BrowserTab {
  tab = open_blank_tab()
  tab.resize(390, 800)
  tab.visit(address)
  tab.set_frame_rate(10)
  tab
}

// Begins a dance, and presses each key at its time from then.
pub fn dance_keys(tab: BrowserTab, keys: [(Duration, Str)]) {
  tab.press("r")
  press_keys(tab, keys)
}

// Presses each key at its time from now.
pub fn press_keys(tab: BrowserTab, keys: [(Duration, Str)]) {
  var now = 0s
  for (time, key) in keys {
    wait(time - now)
    now = time
    tab.press(key)
  }
}

// The Lotus has twelve beats of 750 ms after a count-in of three, and its one ring is on the fifth.
// This waits until its picture has come up.
pub fn dance_lotus(tab: BrowserTab, late: Duration = 0s) {
  dance_keys(tab, [(6s + late, "space")])
  wait(7s)
}

// The color at a place on the stage, in any canvas that draws the whole of it.
pub fn color_in(tab: BrowserTab, canvas: Str, x: F64, y: F64) -> TestColor {
  box = tab.bounding_box(canvas)
  tab.color_at(canvas, box.width * (0.5 + x / 1040.0), box.height * (0.5 + y / 1040.0))
}

pub fn stage_color(tab: BrowserTab, x: F64, y: F64) -> TestColor {
  color_in(tab, css(".stage canvas"), x, y)
}

pub fn is_lit(tab: BrowserTab, x: F64, y: F64) -> Bool { stage_color(tab, x, y).a > 240 }

// A light's white core is wider than any trail.
pub fn has_light_at(tab: BrowserTab, x: F64, y: F64) -> Bool {
  [(-7.0, 0.0), (7.0, 0.0), (0.0, -7.0), (0.0, 7.0)].all(
    ((across, down)) => stage_color(tab, x + across, y + down)
      == TestColor { r: 255, g: 255, b: 255, a: 255 }
  )
}

pub fn verdict(tab: BrowserTab) -> List<Text> { tab.texts(css(".verdict strong, .reason")) }

// Waits for the dance to end.
pub fn final_verdict(tab: BrowserTab) -> List<Text> {
  expect becomes_true(10s, () => not verdict(tab).is_empty())
  verdict(tab)
}

pub fn stars_earned(tab: BrowserTab) -> Int { tab.count(css(".verdict .is-won")) }

pub fn chosen_cord(tab: BrowserTab) -> List<Text> {
  tab.texts(css(`[aria-label="Cord"] [aria-pressed="true"]`))
}

// Reads the timeline's playhead, for a figure of one lap.
pub fn tick_shown(tab: BrowserTab) -> Int {
  style = tab.attribute(css(".playhead"), "style") else panic("there's no playhead")
  percent =
    style.trim_chars(ascii_set("left: %;")).to_float() else panic("the playhead has no place")
  (percent * 36.0).round().to_int_clamped()
}

// Chromium packs a picture in real time, while the page's clock races ahead. So this wait can only
// be bounded by the test's time limit, and not by that clock.
pub fn save(tab: BrowserTab) {
  before = tab.downloads().size
  tab.click("Save picture")
  while tab.downloads().size == before { wait(100ms) }
  expect tab.downloads().size == before + 1
}

// The rest are for the composer, which opens with this on a first visit.
pub const first_draft = "threefold.LLLLLLPP.5.190.outward.3.5"

pub fn open_composer() -> BrowserTab {
  tab = open_game()
  tab.click("Compose")
  tab
}

// Opens the composer on a draft that was saved on an earlier visit.
pub fn open_draft(written: Str) -> BrowserTab {
  tab = open_game()
  tab.store(:local, "draft", "\"{written}\"")
  tab.reload()
  tab.click("Compose")
  tab
}

pub fn advice_in(tab: BrowserTab) -> Text { tab.texts(css(".proof p")).join("") }

pub fn phrase_in(tab: BrowserTab, hand: Str) -> Text {
  beats = ".phrase.hand-{hand} button"
  List
    .filled_by(tab.count(css(beats)), beat => {
      if tab.name_of(css("{beats}:nth-of-type({beat + 1})")).ends_with("loops") { "L" } else { "P" }
    })
    .join("")
}

pub fn draft_in(tab: BrowserTab) -> List<Text> {
  fields = ["Form", "Facing", "Turns a lap", "Cord length", "Partner's petals", "Arms apart"]
  fields.map(field => tab.value(field)) + [phrase_in(tab, "outer"), phrase_in(tab, "partner")]
}

// Reads the fields back as notation.
pub fn written_in(tab: BrowserTab) -> Text {
  [form, facing, turns, cord, petals, ahead, phrase, partner] =
    draft_in(tab) else panic("a field is missing")
  solo = [form, phrase, turns, cord, facing, petals, ahead].join(".")
  if partner.has('L') { "{solo}.{partner}" } else { solo }
}
