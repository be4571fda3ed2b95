#!/usr/bin/env python3
"""Tries what a page test can't, since that draws a frame after every step and keeps the focus."""
import random
import sys
import unittest

sys.dont_write_bytecode = True
import chromium

# The Lotus is 3,600 ticks long, and takes 2.5 ms for each after a count-in of 2,250 ms.
# Its partner is moved out of reach here, so that no press can end the dance.
FIGURE = "single.LLLLLPPPPPPP.6.180.inward.5.6"
TICKS = 3600

tab = chromium.open_tab()


def ticks_of(marks):
    places = tab.run(f"[...document.querySelectorAll('{marks}')].map(mark => mark.style.left)")
    return [round(float(place.rstrip("%")) * TICKS / 100) for place in places]


def tick_shown():
    return ticks_of(".playhead")[0]


def paint(canvases):
    return tab.run(f"paint('{canvases}')")


class Dancing(unittest.TestCase):
    # Each test starts at tick 60, with the latest frame at 3,400 ms.
    def setUp(self):
        tab.open_game(FIGURE)
        tab.frames(1000)
        tab.press("r", 1000)
        tab.frames(*range(1120, 3401, 120))
        self.assertEqual(tick_shown(), 60)

    def test_a_press_between_two_frames_counts_from_when_it_was_made(self):
        tab.press(" ", 3425)
        tab.press(" ", 3475)
        tab.frames(3500)
        self.assertEqual((ticks_of(".press"), tick_shown()), ([70, 90], 100))

    def test_a_press_stamped_before_the_latest_frame_counts_from_that_frame(self):
        tab.press(" ", 3350)
        tab.frames(3500)
        self.assertEqual((ticks_of(".press"), tick_shown()), ([60], 100))

    def test_a_pause_between_two_frames_holds_the_dance_where_it_was_then(self):
        tab.press("Escape", 3450)
        tab.frames(3500)
        self.assertEqual(tick_shown(), 80)

    def test_presses_in_a_stall_dont_make_the_light_leap(self):
        for at_ms in [3600, 3800, 4000]:
            tab.press(" ", at_ms)
        tab.frames(4400)

        # The whole stall counts as 120 ms.
        self.assertEqual((ticks_of(".press"), tick_shown()), ([108, 108, 108], 108))

    def test_whatever_the_presses_a_frame_shows_the_tick_that_it_would_without_them(self):
        draw, frame_ms, tick = random.Random(1), 3400, 60
        while tick < TICKS - 48:
            gap_ms = draw.choice([5, 15, 100, 115, 120, 125, 250, 5000])
            stamps = sorted(draw.randint(-20, gap_ms) for _ in range(draw.randint(0, 4)))
            for stamp in stamps:
                tab.press(" ", frame_ms + stamp)
            frame_ms += gap_ms
            tab.frames(frame_ms)
            tick += min(gap_ms, 120) * 2 // 5
            self.assertEqual(tick_shown(), tick, f"presses at {stamps} in a gap of {gap_ms} ms")

    def test_losing_the_focus_pauses_the_dance(self):
        tab.run("dispatchEvent(new Event('blur')); settle()")
        tab.frames(3500)
        self.assertEqual(tab.run("document.querySelector('.stage').innerText"), "Paused")
        self.assertEqual(tick_shown(), 60)

    def test_in_a_solo_f_doesnt_even_move_the_dance_on_to_its_moment(self):
        tab.press("f", 3450)
        self.assertEqual((ticks_of(".press"), tick_shown()), ([], 60))

    def test_starting_over_and_pausing_within_a_frame_shows_the_opening(self):
        tab.press("r", 3400)
        tab.frames(3410, 3420)
        opening = paint(".stage canvas")
        tab.frames(*range(3540, 8000, 120))
        tab.press("Escape", 8000)
        tab.frames(8010, 8020)
        tab.press("r", 8025)
        tab.press("Escape", 8026)
        tab.frames(8030, 8040)
        self.assert_alike(paint(".stage canvas"), opening)

    # A trail that's painted all at once differs a little from one painted frame by frame.
    def assert_alike(self, squares, expected):
        self.assertGreater(max(expected), 20)
        self.assertEqual(len(squares), len(expected))
        self.assertLess(max(abs(a - b) for a, b in zip(squares, expected)), 5)

    def test_a_paused_stage_is_painted_again_after_the_browser_loses_it(self):
        tab.press("Escape", 3400)
        tab.frames(3410, 3420)
        before = paint(".stage canvas")
        tab.run("loseCanvases()")
        tab.frames(3430, 3440)
        self.assert_alike(paint(".stage canvas"), before)

    def test_in_any_phase_every_canvas_shows_what_it_would_if_painted_afresh(self):
        now_ms = 3400

        def start_over_and_pause():
            tab.press("r", now_ms)
            tab.press("Escape", now_ms)

        turns = [
            ("playing", lambda: None, 5),
            ("paused", lambda: tab.press("Escape", now_ms), 2),
            ("paused anew", start_over_and_pause, 2),
            ("counting", lambda: tab.press("r", now_ms), 2),
            ("developing", lambda: None, 95),
            ("shown", lambda: None, 15),
            ("paused from the picture", start_over_and_pause, 2),
            ("watching", lambda: tab.click("#piece-frost"), 2),
            ("composing", lambda: tab.click(".options > button"), 2),
        ]
        for phase, take_turn, frames in turns:
            with self.subTest(phase):
                take_turn()
                tab.frames(*[now_ms := now_ms + 120 for _ in range(frames)], now_ms)
                before = paint("canvas")
                tab.run("loseCanvases()")
                tab.frames(now_ms, now_ms)
                self.assert_alike(paint("canvas"), before)


unittest.main()
