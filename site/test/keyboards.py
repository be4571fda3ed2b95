#!/usr/bin/env python3
"""Plays on other keyboard layouts, where a key types another letter than its place says."""
import itertools
import json
import sys
import unittest

sys.dont_write_bytecode = True
import chromium

tab = chromium.open_tab()


def sound_button():
    return tab.run("document.querySelector('header button').ariaLabel")


class TheOrchid(unittest.TestCase):
    # Each key is what it types and its place.
    def verdict(self, start, partner, shiftKey=False, **held_for_partner):
        def typed(key, place, **held):
            return key, {"code": place, "shiftKey": shiftKey, **held}

        presses = [(at_ms, *typed(*partner, **held_for_partner)) for at_ms in [4500, 6000]]
        tab.dance("orchid", 7600, [(3000, *typed(" ", "Space")), *presses], start=typed(*start))
        return tab.text(".verdict strong")

    def test_on_a_russian_layout(self):
        self.assertEqual(self.verdict(("к", "KeyR"), ("а", "KeyF")), "Closed · 100% traced")
        tab.press("ь", 7600, code="KeyM")
        self.assertEqual(sound_button(), "Turn the sound on")

    def test_with_shift_held(self):
        for start, partner in ["RF", "КА"]:
            with self.subTest(partner):
                verdict = self.verdict((start, "KeyR"), (partner, "KeyF"), shiftKey=True)
                self.assertEqual(verdict, "Closed · 100% traced")

    def test_on_dvorak_its_the_key_that_types_f(self):
        self.assertEqual(self.verdict(("r", "KeyO"), ("f", "KeyY")), "Closed · 100% traced")
        self.assertEqual(self.verdict(("r", "KeyO"), ("u", "KeyF")), "Closed · 77% traced")

    def test_ctrl_f_reverses_nothing(self):
        verdict = self.verdict(("r", "KeyR"), ("f", "KeyF"), ctrlKey=True)
        self.assertEqual(verdict, "Closed · 77% traced")


# What a key types by itself and with Shift, and what it should do. A dash is nothing.
PLACES = ["KeyF", "KeyR", "KeyM", "KeyY", "KeyO", "Semicolon"]
LAYOUTS = {
    "English":      ("fF rR mM yY oO ;:", "FRM---"),
    "Caps Lock":    ("Ff Rr Mm Yy Oo ;:", "FRM---"),
    "Dvorak":       ("uU pP mM fF rR sS", "--MFR-"),
    "Colemak":      ("tT pP mM jJ yY oO", "--M---"),
    "French":       ("fF rR ,? yY oO mM", "FR---M"),
    "Turkish F":    ("aA ıI sS dD hH yY", "------"),
    "German AltGr": ("đª ¶® µº ←¥ øØ ˝˙", "------"),
    "Russian":      ("аА кК ьЬ нН щЩ жЖ", "FRM---"),
    "Greek":        ("φΦ ρΡ μΜ υΥ οΟ ΄¨", "FRM---"),
    "Hebrew":       ("כF רR צM טY םO ף:", "FRM---"),
    "Korean":       ("ㄹㄹ ㄱㄲ ㅡㅡ ㅛㅛ ㅐㅒ ;:", "FRM---"),
    "Hindi":        ("\u093fइ \u0940ई सश बभ दध चछ", "FRM---"),
    "Arabic":       ("ب[ ق\u064c ة’ غإ خ× ك:", "FRM---"),
    "Thai":         ("ดโ พฑ ท? \u0e31\u0e4d นฯ วซ", "FRM---"),
}

# With Shift, these type a sign in M's place. One key can't be told from French's "?" by itself.
SIGNS_FOR_M = ["Arabic", "Thai"]

# Presses a key in mid-dance, and names everything that it did.
EFFECT = """
async function effect(key, details) {
  const count = selector => document.querySelectorAll(selector).length;
  const state = () => ({
    Space: count(".hand-outer .press"),
    F: count(".hand-partner .press"),
    R: count(".count"),
    M: document.querySelector("header button").ariaLabel,
  });

  const before = state(), isKept = await press(key, now, details), after = state();
  if (after.R) await frames(Array.from({ length: 13 }, () => now += 120));
  const done = after.R ? ["R"] : Object.keys(after).filter(name => after[name] != before[name]);
  return done.join(" and ") || (isKept ? "kept from the browser" : "-");
}
"""


class EveryLayout(unittest.TestCase):
    def setUp(self):
        tab.dance("orchid", 1600)
        tab.run(f"let now = 1600; {EFFECT}")

    def effect(self, key, **details):
        return tab.run(f"effect({json.dumps(key)}, {json.dumps(details)})")

    def test_each_key_does_its_own_job_with_or_without_shift(self):
        for (layout, (typed, jobs)), shift in itertools.product(LAYOUTS.items(), [False, True]):
            with self.subTest(layout, shift=shift):
                done = [self.effect(key[shift], code=place, shiftKey=shift)
                        for key, place in zip(typed.split(), PLACES, strict=True)]
                expected = jobs.replace("M", "-") if shift and layout in SIGNS_FOR_M else jobs
                self.assertEqual("".join(done), expected)
                self.assertEqual(self.effect(" ", code="Space", shiftKey=shift), "Space")

    def test_with_ctrl_alt_or_command_every_key_is_left_to_the_browser(self):
        for layout, held, shift in itertools.product(
                ["English", "Dvorak", "Russian"], ["ctrlKey", "altKey", "metaKey"], [False, True]):
            keys = [*zip(LAYOUTS[layout][0].split(), PLACES), ("  ", "Space")]
            with self.subTest(layout, held=held, shift=shift):
                done = [self.effect(key[shift], code=place, shiftKey=shift, **{held: True})
                        for key, place in keys]
                self.assertEqual(set(done), {"-"})


unittest.main()
