#!/usr/bin/env python3
"""Reads the screen's own pixels in high contrast, which a page test can't turn on."""
import sys
import unittest

sys.dont_write_bytecode = True
import chromium

HIGH_CONTRAST = ["dark", "light"]

# This runs in the page. A contrast is WCAG's ratio, from 1 to 21.
SIGHT = """
let picture;

async function look(png) {
  const bytes = Uint8Array.from(atob(png), byte => byte.charCodeAt());
  const image = await createImageBitmap(new Blob([bytes]));
  const pen = new OffscreenCanvas(image.width, image.height).getContext("2d");
  pen.drawImage(image, 0, 0);
  picture = pen.getImageData(0, 0, image.width, image.height);
}

const linear = Array.from({ length: 256 }, (_, level) =>
  level <= 10 ? level / 255 / 12.92 : ((level / 255 + 0.055) / 1.055) ** 2.4);

function brightness(x, y) {
  const at = (Math.floor(y) * picture.width + Math.floor(x)) * 4, { data } = picture;
  return 0.05 + 0.2126 * linear[data[at]] + 0.7152 * linear[data[at + 1]]
    + 0.0722 * linear[data[at + 2]];
}

const contrast = levels => Math.max(...levels) / Math.min(...levels);

function pixelsIn({ x, y, width, height }) {
  const places = [];
  for (let down = 0; down < height; down++) {
    for (let across = 0; across < width; across++) places.push([x + across, y + down]);
  }
  return places;
}

const contrastIn = box => contrast(pixelsIn(box).map(([x, y]) => brightness(x, y)));

// This takes in a pixel of what's above and below.
function contrastOf(selector) {
  const { x, y, width, height } = document.querySelector(selector).getBoundingClientRect();
  return contrastIn({ x: x + width / 2 - 2, y: y - 1, width: 4, height: height + 2 });
}

function contrastOnStage(x, y) {
  const box = document.querySelector(".stage canvas").getBoundingClientRect();
  const scale = Math.min(box.width, box.height) / 1040;
  const [left, top] = [box.x + box.width / 2 + x * scale, box.y + box.height / 2 + y * scale];
  return contrastIn({ x: left - 4, y: top - 4, width: 9, height: 9 });
}

// The box round each run of an element's own words.
const wordsIn = element => [...element.childNodes].filter(isWords).map(node => {
  const words = document.createRange();
  words.selectNode(node);
  return words.getBoundingClientRect();
});

const isWords = node => node instanceof Text && node.data.trim();

// A canvas is square, and centered in its box. A tile's is two pixels smaller in high contrast, so
// a patch has to be big enough to hold the same lines.
function patchesOf({ x, y, width, height }) {
  const side = Math.min(width, height), count = Math.round(side / 40), patch = side / count;
  return pixelsIn({ x: 0, y: 0, width: count, height: count }).map(([across, down]) => ({
    x: x + (width - side) / 2 + across * patch + 3,
    y: y + (height - side) / 2 + down * patch + 3,
    width: patch - 6,
    height: patch - 6,
  }));
}

// The contrast of everything that's in view: words, shapes, the edges of buttons, and each patch
// of a canvas. Hollow stars are left to their own tests.
function sights() {
  const found = {}, shown = document.querySelector("dialog") ?? document.querySelector("main");
  for (const [place, element] of shown.querySelectorAll("*").entries()) {
    const box = element.getBoundingClientRect(), { x, y, width, height } = box;
    if (element.closest(":disabled, svg *, .stars > :not(.is-won)")) continue;
    if (!width || y < 0 || box.bottom > innerHeight) continue;
    const name = `${element.localName}.${element.classList[0] ?? ""} ${place}`;
    const note = (part, area) => found[`${name} ${part}`] = contrastIn(area);

    wordsIn(element).forEach((words, run) => note(`words ${run}`, words));
    if (element.matches("button")) {
      note("edge", { x: x + width / 2, y: y - 2, width: 1, height: 5 });
    } else if (element.matches("canvas")) {
      patchesOf(box).forEach((patch, number) => note(`patch ${number}`, patch));
    } else if (element.matches("svg, span:empty")) {
      note("shape", { x, y: y - 1, width, height: height + 2 });
    }
  }
  return found;
}

// A star looks won if it has a solid middle that stands out from what's behind it.
function looksWon(star) {
  const box = star.getBoundingClientRect(), behind = brightness(box.x, box.y + 1);
  const isInk = ([x, y]) => contrast([brightness(x, y), behind]) >= 4.5;
  return pixelsIn(box).some(([x, y]) => pixelsIn({ x, y, width: 3, height: 3 }).every(isInk));
}

const starsSeen = selector => [...document.querySelectorAll(`${selector} .stars`)]
  .map(stars => [...stars.children].map(star => looksWon(star) ? "*" : "-").join(""));
"""

tab = chromium.open_tab()
tab.call("Page.addScriptToEvaluateOnNewDocument", source=SIGHT)


def resize(width, height):
    tab.call("Emulation.setDeviceMetricsOverride",
             width=width, height=height, deviceScaleFactor=1, mobile=False)


# A dance is quicker to draw in a small window, and the large one has room for every tile.
def set_scene(figure, until_ms, presses=()):
    resize(800, 300)
    tab.dance(figure, until_ms, presses)
    resize(1200, 1180)
    tab.frames(until_ms, until_ms)


def hover(selector):
    box = tab.run(f"document.querySelector('{selector}').getBoundingClientRect().toJSON()")
    tab.call("Input.dispatchMouseEvent", type="mouseMoved", x=box["x"] + 20, y=box["y"] + 20)


# With no theme, the page has its own colors.
def look(theme):
    tab.call("Emulation.setEmulatedMedia", features=[
        {"name": "forced-colors", "value": "active" if theme else "none"},
        {"name": "prefers-color-scheme", "value": theme or "dark"},
    ])

    # A word that fades is held at its start, and everything else is let settle.
    tab.run("""for (const motion of document.getAnimations()) {
      if (motion.effect.target.matches(".remark")) { motion.pause(); motion.currentTime = 0 }
      else motion.finish();
    }""")
    tab.run(f"look('{tab.call('Page.captureScreenshot', optimizeForSpeed=True)['data']}')")


class Stars(unittest.TestCase):
    def assert_stars(self, verdict, tiles):
        for theme in [None, *HIGH_CONTRAST]:
            with self.subTest(theme=theme):
                look(theme)
                self.assertEqual(tab.run("starsSeen('.verdict')"), verdict)
                self.assertEqual(tab.run("starsSeen('nav')"), tiles + ["---"] * (18 - len(tiles)))

    def test_a_tangle_on_a_first_visit_shows_no_star_won(self):
        set_scene("dahlia", 6000)
        self.assertEqual(tab.text(".verdict strong"), "Tangled · 5% traced")
        self.assert_stars(verdict=["---"], tiles=[])

    def test_two_stars_show_as_two_on_the_chosen_tile_and_after_next(self):
        set_scene("lotus", 13000, [(6100, " ")])
        self.assertEqual(tab.text(".verdict strong"), "Closed · 97% traced")
        self.assert_stars(verdict=["**-"], tiles=["**-"])
        tab.click(".controls .grand")
        self.assertEqual(tab.text("h2"), "Water Lily")
        self.assert_stars(verdict=[], tiles=["**-"])

    def test_the_stars_seen_are_the_stars_earned_wherever_they_are_shown(self):
        for earned, press_ms in [("---", 5000), ("*--", 6350), ("**-", 6250), ("***", 6000)]:
            with self.subTest(earned=earned):
                set_scene("lotus", 13000, [(press_ms, " ")])
                self.assertEqual(tab.run("document.querySelectorAll('.stars').length"), 1 + 18)
                hover("#piece-lotus")
                self.assert_stars(verdict=[earned], tiles=[earned])
                tab.click("#piece-orchid")
                self.assert_stars(verdict=[], tiles=[earned])


class Sights(unittest.TestCase):
    def assert_contrasts(self, sights):
        for theme in HIGH_CONTRAST:
            look(theme)
            for sight, measure, least in sights:
                with self.subTest(theme=theme, sight=sight):
                    self.assertGreaterEqual(tab.run(measure), least)

    def test_the_water_lily_shows_the_way_to_its_first_ring(self):
        set_scene("lily", 2700)
        name = "wordsIn(document.querySelector('#piece-lily'))[0]"
        self.assert_contrasts([
            ("the white ring", "contrastOnStage(-277, -190)", 7),
            ("a dot that leads to it", "contrastOnStage(-406.5, -51)", 7),
            ("the faint figure", "contrastOnStage(0, -450)", 2),
            ("the chosen tile's name", f"contrastIn({name})", 4.5),
            ("a beat of loops", "contrastOf('.beat.loops')", 3),
            ("a beat of petals", "contrastOf('.beat.petals + .petals')", 3),
            ("the playhead", "contrastOf('.playhead')", 7),
        ])
        tab.press(" ", 2700)
        self.assert_contrasts([("the press's mark", "contrastOf('.press')", 7)])

    # A contrast of 4.5 is enough for reading, and a fifth is allowed for rounding to pixels.
    def assert_nothing_is_lost(self):
        look(None)
        usual = {sight: seen for sight, seen in tab.run("sights()").items() if seen >= 1.5}
        self.assertGreater(len(usual), 10)
        for theme in HIGH_CONTRAST:
            with self.subTest(theme=theme):
                look(theme)
                seen = tab.run("sights()")
                lost = [sight for sight in usual if seen[sight] < min(0.8 * usual[sight], 4.5)]
                self.assertFalse(lost, f"{len(lost)} of {len(usual)} are lost")

    def test_whatever_shows_in_the_pages_own_colors_shows_in_high_contrast(self):
        for screen, figure, until_ms, presses, button in [
            ("a count-in", "lotus", 500, [], None),
            ("a duet", "orchid", 4400, [(3000, " "), (4300, "f"), (4350, "f")], None),
            ("a pause", "lily", 2700, [(2700, "Escape")], None),
            ("a starred picture", "lotus", 13000, [(6100, " ")], None),
            ("a tangle", "dahlia", 6000, [], None),
            ("a refused cord", "iris", 0, [], "[aria-label=Cord] :last-child"),
            ("the help", "dahlia", 6000, [], ".controls .pair:last-child button"),
            ("the composer", "lotus", 0, [], ".options > button"),
        ]:
            with self.subTest(screen=screen):
                set_scene(figure, until_ms, presses)
                if button:
                    tab.click(button)
                    tab.frames(until_ms, until_ms)
                self.assert_nothing_is_lost()

    def test_a_saved_picture_is_the_same_in_any_theme_and_has_the_pages_night_sky(self):
        set_scene("dahlia", 6000)
        tab.run("""const pictures = [];
          let corner;
          HTMLCanvasElement.prototype.toBlob = function (done) {
            pictures.push(this.toDataURL());
            corner = [...this.getContext("2d").getImageData(0, 0, 1, 1).data];
            done(null);
          }""")
        for theme in [None, *HIGH_CONTRAST]:
            look(theme)
            tab.click(".controls .grand + .pair button")
        self.assertEqual(tab.run("[pictures.length, new Set(pictures).size]"), [3, 1])
        look(None)
        sky = tab.run("getComputedStyle(document.body).backgroundColor")
        self.assertEqual(sky, "rgb({}, {}, {})".format(*tab.run("corner")))


unittest.main()
