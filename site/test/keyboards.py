#!/usr/bin/env python3
"""Plays on other keyboard layouts, where a key types another letter than its place says."""
import os
import sys
import unittest

sys.dont_write_bytecode = True
import chromium


def setUpModule():
    global tab
    tab = chromium.Chromium(os.environ["SITE"])
    unittest.addModuleCleanup(tab.close)


def sound_button():
    return tab.run("document.querySelector('header button').ariaLabel")


class TheOrchid(unittest.TestCase):
    # Each key is what it types and its place.
    def dance(self, start, partner, shiftKey=False, **held_for_partner):
        tab.open_game("orchid")
        tab.frames(0)
        tab.press(start[0], 0, code=start[1], shiftKey=shiftKey)
        tab.play(0, 3000)
        tab.press(" ", 3000, code="Space", shiftKey=shiftKey)
        for at_ms in [4500, 6000]:
            tab.play(at_ms - 1500, at_ms)
            tab.press(partner[0], at_ms, code=partner[1], shiftKey=shiftKey, **held_for_partner)
        tab.play(6000, 7600)
        return tab.run("document.querySelector('.verdict strong')?.innerText")

    def test_on_a_russian_layout(self):
        self.assertEqual(self.dance(("к", "KeyR"), ("а", "KeyF")), "Closed · 100% traced")
        tab.press("ь", 7600, code="KeyM")
        self.assertEqual(sound_button(), "Turn the sound on")

    def test_with_shift_held(self):
        for start, partner in ["RF", "КА"]:
            with self.subTest(partner):
                verdict = self.dance((start, "KeyR"), (partner, "KeyF"), shiftKey=True)
                self.assertEqual(verdict, "Closed · 100% traced")

    def test_on_dvorak_its_the_key_that_types_f(self):
        self.assertEqual(self.dance(("r", "KeyO"), ("f", "KeyY")), "Closed · 100% traced")
        self.assertEqual(self.dance(("r", "KeyO"), ("u", "KeyF")), "Closed · 77% traced")

    def test_ctrl_f_reverses_nothing(self):
        verdict = self.dance(("r", "KeyR"), ("f", "KeyF"), ctrlKey=True)
        self.assertEqual(verdict, "Closed · 77% traced")


chromium.run_tests()
