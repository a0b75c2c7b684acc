#!/usr/bin/env python3
"""Checks that verdicts and hand times outlast a browser that's killed, which no page test can do."""
import sys
import time

from lib.chromium import new_profile, open_chromium, serve_site, set_time_limit

READ_VERDICTS = """selector => Object.fromEntries([...document.querySelectorAll(selector)].map(
  row => [row.dataset.bib, row.querySelector('.badge').textContent]))"""

BUTTONS = {"Stands": ".choice:nth-child(1)", "Withheld": ".choice:nth-child(2)"}


READ_TEXT = "selector => document.querySelector(selector).textContent"

# Bib 2214 is the second runner whom Women 55+ waits on, and wins it with either hand time.
WAITED_FOR = ".podium[data-division='women_55'] .waiting button:nth-of-type(2)"
WINNER = ".podium[data-division='women_55'] .winner b"


def read_decisions(tab):
    return tab.run(READ_VERDICTS, ".case.decided"), tab.run(READ_TEXT, WINNER)


def once_settled(tab, expected):
    # What a crash took comes back a moment after the page opens.
    tab.wait_for(".case")
    deadline = time.monotonic() + 15
    while (found := read_decisions(tab)) != expected:
        if time.monotonic() > deadline:
            break
        time.sleep(0.1)
    return found


def decide(tab, bib, verdict):
    tab.click(f".case[data-bib='{bib}']")
    tab.wait_for(f"#runner:has({BUTTONS[verdict]})")
    tab.click(BUTTONS[verdict])
    tab.click(".stepper button")
    tab.wait_for("aside:not(.has-runner)")


def save_hand_time(tab, opener, time_of_day, official):
    tab.click(opener)
    tab.wait_for("#hand-time input")
    tab.run("selector => document.querySelector(selector).focus()", "#hand-time input")
    tab.call("Input.insertText", text=time_of_day)
    tab.click("#hand-time button")
    while tab.run(READ_TEXT, "#official") != official:
        time.sleep(0.1)
    tab.click(".stepper button")
    tab.wait_for("aside:not(.has-runner)")


def main():
    set_time_limit(180)
    site = serve_site()
    with new_profile() as profile:
        with open_chromium(profile) as tab:
            tab.call("Page.navigate", url=site)
            decide(tab, "1061", "Stands")
            save_hand_time(tab, WAITED_FOR, "11:36:00", "3:22:42 (hand)")
            decide(tab, "2214", "Stands")
            # The browser writes its first change soon, and only later ones a minute late.
            time.sleep(7)
            decide(tab, "1061", "Withheld")
            # The new time reopens her run, which has to stay open.
            save_hand_time(tab, ".case[data-bib='2214']", "11:36:01", "3:22:43 (hand)")
            time.sleep(2)

        with open_chromium(profile) as tab:
            tab.call("Page.navigate", url=site)
            expected = ({"1061": "Withheld"}, "3:22:43 (hand)")
            if (found := once_settled(tab, expected)) != expected:
                sys.exit(f"The crew left {expected}, and came back to {found}")


if __name__ == "__main__":
    main()
