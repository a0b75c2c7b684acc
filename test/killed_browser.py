#!/usr/bin/env python3
"""Checks that the crew's verdicts outlast a browser that's killed, which no page test can do."""
import sys
import time

from lib.chromium import new_profile, open_chromium, serve_site, set_time_limit

READ_VERDICTS = """selector => Object.fromEntries([...document.querySelectorAll(selector)].map(
  row => [row.dataset.bib, row.querySelector('.badge').textContent]))"""

BUTTONS = {"Stands": ".choice:nth-child(1)", "Withheld": ".choice:nth-child(2)"}


def verdicts_once_settled(tab, expected):
    # What a crash took comes back a moment after the page opens.
    tab.wait_for(".case")
    deadline = time.monotonic() + 15
    while (found := tab.run(READ_VERDICTS, ".case.decided")) != expected:
        if time.monotonic() > deadline:
            break
        time.sleep(0.1)
    return found


def decide(tab, bib, verdict):
    tab.click(f".case[data-bib='{bib}']")
    tab.wait_for(f"#runner:has({BUTTONS[verdict]})")
    tab.click(BUTTONS[verdict])
    tab.click(".stepper button")
    tab.wait_for("aside:not(.has-runner)")


def main():
    set_time_limit(180)
    site = serve_site()
    with new_profile() as profile:
        with open_chromium(profile) as tab:
            tab.call("Page.navigate", url=site)
            decide(tab, "1061", "Stands")
            # The browser writes its first change soon, and only later ones a minute late.
            time.sleep(7)
            decide(tab, "1061", "Withheld")
            time.sleep(2)

        with open_chromium(profile) as tab:
            tab.call("Page.navigate", url=site)
            expected = {"1061": "Withheld"}
            if (found := verdicts_once_settled(tab, expected)) != expected:
                sys.exit(f"The crew left {expected}, and came back to {found}")


if __name__ == "__main__":
    main()
