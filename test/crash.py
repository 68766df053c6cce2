#!/usr/bin/env python3
"""Kills a real Chromium, and checks every screen that the page draws when it's opened again.

A killed browser loses its latest saves, and Stet puts them back a moment after the page opens. A
page test can't kill its browser.
"""
import json
import tempfile
import time

from chromium import hand_over, open_then_kill, serve_or_skip, start_turn

# A screen is known by its main button.
RECORD_SCREENS = """
  window.screens = [];
  new MutationObserver(() => {
    const button = document.querySelector("button.primary")?.textContent.trim();
    if (button && button != screens.at(-1)) screens.push(button);
  }).observe(document, { childList: true, subtree: true });
"""


def first_turn(tab):
    hand_over(tab)
    start_turn(tab, "Ines")


def second_turn(tab):
    first_turn(tab)
    tab.click("Quit")
    tab.click("Discard")
    start_turn(tab, "Jo")


def check(url, steps, expected):
    with tempfile.TemporaryDirectory(ignore_cleanup_errors=True) as profile:
        with open_then_kill(profile, url, RECORD_SCREENS) as tab:
            steps(tab)
            time.sleep(3)  # By now Stet has made its copy, but Chromium hasn't saved its own.

        with open_then_kill(profile, url, RECORD_SCREENS) as tab:
            tab.wait_for(f"window.screens?.at(-1) == {json.dumps(expected)}")
            screens = tab.evaluate("screens")
            assert screens == [expected], f"After {steps.__name__} and a crash, it drew {screens}"


def main():
    url = serve_or_skip()
    check(url, second_turn, "I'm Jo, carry on")
    check(url, first_turn, "I'm Ines, carry on")
    check(url, hand_over, "Start sorting")


if __name__ == "__main__":
    main()
