#!/usr/bin/env python3
"""Checks that the built page paints its estimates dashed or amber, and its readings neither.

The page tests check which shapes are estimates, but they can't read a style. So this asks Chromium
what each shape's style works out to, in light and dark, on a laptop and a phone.
"""
import colorsys
import contextlib
import fcntl
import functools
import http.server
import itertools
import json
import os
import re
import shutil
import signal
import subprocess
import sys
import tempfile
import threading
import time

TIME_LIMIT_SECONDS = 180

# The distinct styles of a selector's matches. A canvas turns any way of writing a color into RGBA.
READ_STYLES = """selector => {
  const pen = new OffscreenCanvas(1, 1).getContext('2d', { willReadFrequently: true });
  const rgba = color => {
    pen.clearRect(0, 0, 1, 1);
    pen.fillStyle = 'transparent';
    pen.fillStyle = color;
    pen.fillRect(0, 0, 1, 1);
    return [...pen.getImageData(0, 0, 1, 1).data];
  };
  const styles = [...document.querySelectorAll(selector)].map(element => {
    const style = getComputedStyle(element);
    return JSON.stringify({
      shows: element.checkVisibility({ opacityProperty: true, visibilityProperty: true })
        && style.strokeOpacity > 0 && style.fillOpacity > 0,
      dashes: style.strokeDasharray,
      cap: style.strokeLinecap,
      stroke: rgba(style.stroke),
      fill: rgba(style.fill),
      color: rgba(style.color),
      background: rgba(style.backgroundColor),
      border: rgba(style.borderTopColor),
      border_style: style.borderTopStyle,
    });
  });
  return [...new Set(styles)].map(style => JSON.parse(style));
}"""


def dashed(style):
    lengths = [float(length) for length in re.findall(r"[\d.]+", style["dashes"])]
    # Any other cap would fill the gaps in.
    return style["stroke"][3] > 0 and style["cap"] == "butt" and lengths != [] and all(
        2 <= length <= 10 for length in lengths)


def solid(style):
    return style["stroke"][3] > 0 and style["dashes"] == "none"


def amber(part):
    def is_amber(style):
        red, green, blue, alpha = (value / 255 for value in style[part])
        hue, saturation, brightness = colorsys.rgb_to_hsv(red, green, blue)
        return 25 <= hue * 360 <= 50 and saturation > 0.5 and brightness > 0.5 and alpha == 1
    return is_amber


def not_amber(part):
    return lambda style: not amber(part)(style)


def bordered(kind):
    return lambda style: style["border_style"] == kind and style["border"] != style["background"]


RULES = [
    (".field .estimated", "dashed", dashed),
    (".picked .estimated", "dashed", dashed),
    # A flagged runner's whole line is red, so there the dashes are the only mark.
    (".flagged .estimated", "dashed", dashed),
    (".plot g:not(.flagged) .estimated", "amber", amber("stroke")),
    (".plot .measured", "solid", solid),
    (".plot .measured", "any color but amber", not_amber("stroke")),
    ("#pace-spotlight path.estimated", "dashed", dashed),
    ("#pace-spotlight path:not(.estimated)", "solid", solid),
    ("#pace-spotlight .pace.estimated", "amber", amber("background")),
    ("#pace-spotlight .pace:not(.estimated)", "any color but amber", not_amber("background")),
    ("#trail line.estimated", "dashed", dashed),
    ("#trail line:not(.estimated)", "solid", solid),
    ("#trail .stop.estimated", "amber", amber("background")),
    ("#trail .stop:not(.estimated)", "any color but amber", not_amber("background")),
    (".lane .estimated", "amber", amber("fill")),
    (".wave .estimated", "amber", amber("fill")),
    (".outage .estimated", "amber", amber("fill")),
    (".rest-estimated", "amber", amber("fill")),
    (".recorded, .rest", "any color but amber", not_amber("fill")),
    (".ring, .key-ring", "a hollow ring", bordered("solid")),
    (".key-line.estimated", "dashed", bordered("dashed")),
    (".key-line.estimated", "amber", amber("border")),
    (".key-bar.estimated", "amber", amber("background")),
    (".guessed", "amber", amber("color")),
    (".projection", "amber", amber("color")),
    ("#official", "any color but amber", not_amber("color")),
]


class Tab:
    """A tab in Chromium, driven by the DevTools protocol over a pair of pipes."""

    def __init__(self, requests, replies):
        self.requests, self.replies = requests, replies
        self.ids, self.session = itertools.count(1), {}
        target = self.call("Target.createTarget", url="about:blank")
        self.session = self.call("Target.attachToTarget", flatten=True, **target)

    def call(self, method, **params):
        request = {"id": next(self.ids), "method": method, "params": params, **self.session}
        self.requests.write(json.dumps(request).encode() + b"\0")
        self.requests.flush()
        while (reply := self.next_message()).get("id") != request["id"]:
            pass
        if "error" in reply or "exceptionDetails" in reply["result"]:
            sys.exit(f"{method} failed: {reply}")
        return reply["result"]

    def next_message(self):
        message = bytearray()
        while (byte := self.replies.read(1)) != b"\0":
            message += byte or sys.exit("Chromium stopped")
        return json.loads(message)

    def run(self, function, selector):
        code = f"({function})({json.dumps(selector)})"
        return self.call("Runtime.evaluate", expression=code, returnByValue=True)["result"].get("value")

    def wait_for(self, selector):
        while not self.run("selector => document.querySelector(selector) != null", selector):
            time.sleep(0.1)

    def click(self, selector):
        self.wait_for(selector)
        self.run("selector => document.querySelector(selector).click()", selector)


def move_pipes():
    # Chromium reads requests from descriptor 3, and replies on 4.
    for standard, wanted in [(0, 3), (1, 4)]:
        os.dup2(fcntl.fcntl(standard, fcntl.F_DUPFD_CLOEXEC, 10), wanted)
    os.dup2(2, 1)


@contextlib.contextmanager
def open_chromium():
    names = [os.environ.get("CHROME"), os.environ.get("CHROME_PATH"), "chromium", "google-chrome"]
    program = next((name for name in names if name and shutil.which(name)), None)
    if program is None:
        sys.exit("This needs Chromium, on PATH or in CHROME_PATH")

    with tempfile.TemporaryDirectory(ignore_cleanup_errors=True) as profile:
        flags = ["--headless", "--remote-debugging-pipe", "--disable-gpu",
                 "--disable-background-networking", f"--user-data-dir={profile}"]
        # Chromium keeps its sandbox unless whoever runs the tests has turned it off for Stet.
        if os.environ.get("STET_NO_BROWSER_SANDBOX") == "1":
            flags.append("--no-sandbox")
        chromium = subprocess.Popen(
            [program, *flags], stdin=subprocess.PIPE, stdout=subprocess.PIPE,
            stderr=subprocess.DEVNULL, close_fds=False, preexec_fn=move_pipes)
        try:
            yield Tab(chromium.stdin, chromium.stdout)
        finally:
            chromium.terminate()
            chromium.wait()


class QuietFiles(http.server.SimpleHTTPRequestHandler):
    def log_message(self, *_):
        pass


def serve_site():
    files = functools.partial(QuietFiles, directory=os.environ["SITE"])
    server = http.server.ThreadingHTTPServer(("127.0.0.1", 0), files)
    threading.Thread(target=server.serve_forever, daemon=True).start()
    return f"http://127.0.0.1:{server.server_port}/"


def broken_rules(tab):
    for selector, look, has_look in RULES:
        styles = tab.run(READ_STYLES, selector)
        wrong = [style for style in styles if not (style["shows"] and has_look(style))]
        if not styles:
            yield f"nothing matches {selector}"
        elif wrong:
            yield f"{selector} should be {look}, and is {wrong[0]}"


def main():
    signal.signal(signal.SIGALRM, lambda *_: sys.exit("Timed out waiting for the page"))
    signal.alarm(TIME_LIMIT_SECONDS)
    problems = []
    with open_chromium() as tab:
        tab.call("Page.navigate", url=serve_site())

        # With a filter on, and a runner open who was missed at 15K and the finish, every mark shows.
        tab.click(".wave.wave-a")
        tab.click(".case[data-bib='1173']")
        tab.wait_for(".guessed")
        for scheme, width in itertools.product(["light", "dark"], [1280, 390]):
            tab.call("Emulation.setEmulatedMedia",
                     features=[{"name": "prefers-color-scheme", "value": scheme}])
            tab.call("Emulation.setDeviceMetricsOverride",
                     width=width, height=800, deviceScaleFactor=1, mobile=False)
            problems += [f"{scheme}, {width} px: {problem}" for problem in broken_rules(tab)]

    if problems:
        sys.exit("\n".join(problems))


if __name__ == "__main__":
    main()
