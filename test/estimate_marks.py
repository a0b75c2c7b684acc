#!/usr/bin/env python3
"""Checks that the built page paints its estimates dashed or amber, and its readings neither.

The page tests check which shapes are estimates, but they can't read a style. So this asks Chromium
what each shape's style works out to, in light and dark, on a laptop and a phone.
"""
import colorsys
import itertools
import re
import sys

from lib.chromium import new_profile, open_chromium, serve_site, set_time_limit

# The distinct styles of a selector's matches. A canvas turns any way of writing a color into RGBA.
READ_STYLES = """selector => {
  const pen = new OffscreenCanvas(1, 1).getContext('2d', { willReadFrequently: true });
  const rgba = color => {
    pen.clearRect(0, 0, 1, 1);
    pen.fillStyle = 'transparent';
    pen.fillStyle = color;
    pen.fillRect(0, 0, 1, 1);
    return [...pen.getImageData(0, 0, 1, 1).data];
  };
  const styles = [...document.querySelectorAll(selector)].map(element => {
    const style = getComputedStyle(element);
    return JSON.stringify({
      shows: element.checkVisibility({ opacityProperty: true, visibilityProperty: true })
        && style.strokeOpacity > 0 && style.fillOpacity > 0,
      dashes: style.strokeDasharray,
      cap: style.strokeLinecap,
      stroke: rgba(style.stroke),
      fill: rgba(style.fill),
      color: rgba(style.color),
      background: rgba(style.backgroundColor),
      border: rgba(style.borderTopColor),
      border_style: style.borderTopStyle,
    });
  });
  return [...new Set(styles)].map(style => JSON.parse(style));
}"""


def dashed(style):
    lengths = [float(length) for length in re.findall(r"[\d.]+", style["dashes"])]
    # Any other cap would fill the gaps in.
    return style["stroke"][3] > 0 and style["cap"] == "butt" and lengths != [] and all(
        2 <= length <= 10 for length in lengths)


def solid(style):
    return style["stroke"][3] > 0 and style["dashes"] == "none"


def amber(part):
    def is_amber(style):
        red, green, blue, alpha = (value / 255 for value in style[part])
        hue, saturation, brightness = colorsys.rgb_to_hsv(red, green, blue)
        return 25 <= hue * 360 <= 50 and saturation > 0.5 and brightness > 0.5 and alpha == 1
    return is_amber


def not_amber(part):
    return lambda style: not amber(part)(style)


def bordered(kind):
    return lambda style: style["border_style"] == kind and style["border"] != style["background"]


RULES = [
    (".field .estimated", "dashed", dashed),
    (".picked .estimated", "dashed", dashed),
    # A flagged runner's whole line is red, so there the dashes are the only mark.
    (".flagged .estimated", "dashed", dashed),
    (".plot g:not(.flagged) .estimated", "amber", amber("stroke")),
    (".plot .measured", "solid", solid),
    (".plot .measured", "any color but amber", not_amber("stroke")),
    ("#pace-spotlight path.estimated", "dashed", dashed),
    ("#pace-spotlight path:not(.estimated)", "solid", solid),
    ("#pace-spotlight .pace.estimated", "amber", amber("background")),
    ("#pace-spotlight .pace:not(.estimated)", "any color but amber", not_amber("background")),
    ("#trail line.estimated", "dashed", dashed),
    ("#trail line:not(.estimated)", "solid", solid),
    ("#trail .stop.estimated", "amber", amber("background")),
    ("#trail .stop:not(.estimated)", "any color but amber", not_amber("background")),
    (".lane .estimated", "amber", amber("fill")),
    (".wave .estimated", "amber", amber("fill")),
    (".outage .estimated", "amber", amber("fill")),
    (".rest-estimated", "amber", amber("fill")),
    (".recorded, .rest", "any color but amber", not_amber("fill")),
    (".ring, .key-ring", "a hollow ring", bordered("solid")),
    (".key-line.estimated", "dashed", bordered("dashed")),
    (".key-line.estimated", "amber", amber("border")),
    (".key-bar.estimated", "amber", amber("background")),
    (".guessed", "amber", amber("color")),
    (".due", "amber", amber("color")),
    (".projection", "amber", amber("color")),
    ("#official", "any color but amber", not_amber("color")),
]


def broken_rules(tab):
    for selector, look, has_look in RULES:
        styles = tab.run(READ_STYLES, selector)
        wrong = [style for style in styles if not (style["shows"] and has_look(style))]
        if not styles:
            yield f"nothing matches {selector}"
        elif wrong:
            yield f"{selector} should be {look}, and is {wrong[0]}"


def main():
    set_time_limit(180)
    problems = []
    with new_profile() as profile, open_chromium(profile) as tab:
        tab.call("Page.navigate", url=serve_site())

        # With a filter on, and a runner open who was missed at 15K and the finish, every mark shows.
        tab.click(".wave.wave-a")
        tab.click(".case[data-bib='1173']")
        tab.wait_for(".guessed")
        for scheme, width in itertools.product(["light", "dark"], [1280, 390]):
            tab.call("Emulation.setEmulatedMedia",
                     features=[{"name": "prefers-color-scheme", "value": scheme}])
            tab.call("Emulation.setDeviceMetricsOverride",
                     width=width, height=800, deviceScaleFactor=1, mobile=False)
            problems += [f"{scheme}, {width} px: {problem}" for problem in broken_rules(tab)]

    if problems:
        sys.exit("\n".join(problems))


if __name__ == "__main__":
    main()
