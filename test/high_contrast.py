#!/usr/bin/env python3
"""Looks at the pixels that Chromium draws with forced colors, as in Windows' contrast themes."""
import datetime
import itertools

from browser import SETTLED, Browser
from company import Company
from served import Server

PIXEL_RATIO = 2

# One for each cause.
TURNOUTS = {
    "driver": {"Bo": 1, "Cy": 2, "Dan": 3, "Ana": 4, "Lia": 9},
    "leader": {"Ana": 1},
    "driver_and_leader": {"Cy": 1},
    "driver_or_leader": {"Lia": 1},
    "others": {"Ana": 1, "Bo": 2, "Cy": 3, "Dan": 7},
    "nobody": {"Ana": 0, "Bo": 0, "Cy": 0, "Dan": 0},
    "no_arrivals": {},
}


def luminance(color):
    linear = [it / 12.92 if it <= 0.04045 else ((it + 0.055) / 1.055) ** 2.4 for it in color]
    return 0.2126 * linear[0] + 0.7152 * linear[1] + 0.0722 * linear[2]


def contrast(a, b):
    darker, lighter = sorted(luminance([part / 255 for part in it]) for it in (a, b))
    return (lighter + 0.05) / (darker + 0.05)


class Screen:
    def __init__(self, browser, scheme):
        self.browser, self.scheme = browser, scheme
        self.background = {"light": (255, 255, 255), "dark": (0, 0, 0)}[scheme]
        browser.set_colors(scheme, is_forced=True)

    def ink(self, box):
        """Whether each pixel of a box stands out, by the 3 to 1 that WCAG asks of a graphic."""
        return [contrast(it, self.background) >= 3 for it in self.browser.pixels(box)]

    def ink_of(self, selector):
        (box,) = self.browser.boxes(selector)
        return self.ink(box)

    def color_at(self, x, y):
        return self.browser.pixels([x, y, 1, 1])[0]


def share(pixels):
    return sum(pixels) / len(pixels)


def difference(a, b):
    return share([one != other for one, other in zip(a, b, strict=True)])


def check_two_callouts(screen, monday):
    browser = screen.browser
    browser.visit("/", "a.dot")
    legend = screen.ink_of(".legend .cause-driver")
    solid = screen.ink_of(".day:nth-child(1) .plot .mark")
    striped = screen.ink_of(".day:nth-child(3) .lane .mark")
    assert share(legend) > 0.6, "the legend has no mark"
    assert difference(solid, legend) < 0.1, "Monday's dot isn't the legend's mark"
    assert 0.4 < share(striped) / share(solid) < 0.8, "Wednesday's dot isn't striped"
    assert share([it and not whole for it, whole in zip(striped, legend)]) < 0.05

    (x, y, width, height), (dot,) = browser.boxes(".plot")[0], browser.boxes(".plot .mark")
    assert abs(dot[1] + dot[3] / 2 - (y + height / 2)) < 1, "it isn't at 5 minutes of 10"
    dawn, noon, dusk = (screen.color_at(x + width * it, y + 10) for it in [0.2, 0.5, 0.9])
    assert noon == screen.background and dawn == dusk and contrast(dawn, noon) > 1.3, "no night"

    weak, strong = (screen.ink_of(f".blocks tr:nth-child({it}) td.cause-driver") for it in [3, 1])
    assert share(weak) > 0.6 and share(strong) < 0.2, "the weak block doesn't stand out"
    for row in [1, 3]:
        assert difference(screen.ink_of(f".blocks tr:nth-child({row}) .mark"), legend) < 0.1

    browser.visit(f"/callouts/{monday}", ".bar")
    assert [share(screen.ink(it)) > 0.8 for it in browser.boxes(".bar")] == [True] * 4


# Keeps each element that's a fill with no words or icon, and gives what it's called.
FIND_FILLS = """(window.fills = [...document.querySelectorAll("body *")].filter(it => {
  const { backgroundImage, backgroundColor } = getComputedStyle(it)
  const is_filled = backgroundImage != "none" || backgroundColor != "rgba(0, 0, 0, 0)"
  const is_shown = it.checkVisibility() && it.offsetWidth > 0
  return is_filled && is_shown && !it.innerText.trim() && !it.querySelector("svg")
})).map(it => `${it.parentElement.className} > ${it.localName} ${it.className}`)"""


def vanished(screen, path):
    """Gives what a screen draws as a fill, and could be hidden in forced colors with no loss."""
    browser = screen.browser
    browser.set_colors(screen.scheme, is_forced=False)
    browser.visit(path, "h1")
    kinds = {name: number for number, name in enumerate(browser.run(FIND_FILLS))}
    browser.set_colors(screen.scheme, is_forced=True)
    for name, number in kinds.items():
        fill = f"fills[{number}]"
        box = browser.run(f"{fill}.getBoundingClientRect().toJSON()")
        corner = [box["x"], box["y"], min(box["width"], 20), min(box["height"], 20)]
        shown = browser.pixels(corner)
        browser.run(f"{fill}.style.opacity = 0")
        hidden = browser.pixels(corner)
        if share([contrast(a, b) > 1.3 for a, b in zip(shown, hidden)]) < 0.05:
            yield f"{path}: {name}"
        browser.run(f"{fill}.style.opacity = ''")


def check_told_apart(screen, late):
    """This goes by light and dark alone, so it holds for someone who can't tell hues apart."""
    browser = screen.browser
    browser.visit("/", "a.dot")
    shapes = {it: screen.ink_of(f".legend .cause-{it}") for it in TURNOUTS}
    for one, other in itertools.combinations(shapes, 2):
        assert difference(shapes[one], shapes[other]) > 0.1, (one, other)
    for cause, shape in shapes.items():
        solid = screen.ink_of(f".day:nth-child(5) .dot:not(.provisional) .cause-{cause}")
        striped = screen.ink_of(f".day:nth-child(6) .dot.provisional .cause-{cause}")
        assert difference(solid, shape) < 0.12 and 0.4 < share(striped) / share(solid) < 0.8, cause
    solid, striped = (share(screen.ink(it)) for it in browser.boxes(".sample"))
    assert 0.4 < striped / solid < 0.8

    # A button of the legend can still be read while it's pressed.
    unpressed = screen.ink_of(".legend button:has(.cause-driver)")
    browser.run("document.querySelector('.legend button').click()")
    browser.run(SETTLED)
    assert 0.05 < difference(screen.ink_of(".legend [aria-pressed=true]"), unpressed) < 0.4
    assert difference(screen.ink_of(".legend .cause-driver"), shapes["driver"]) < 0.1

    browser.visit(f"/callouts/{late}", ".bar")
    *crew, rest = (share(screen.ink(it)) for it in browser.boxes(".bar"))
    assert len(crew) == 4 and min(crew) > 0.8 and 0.1 < rest < 0.5


with Server() as server:
    company = Company(server)
    crew = {"Ana": 5, "Bo": 2, "Cy": 3, "Dan": 4}
    monday = company.attend(datetime.datetime(2026, 12, 7, 10), crew, is_listed=True)
    company.attend(datetime.datetime(2026, 12, 9, 15), {"Bo": 2})
    with Browser(company.captain) as browser:
        browser.resize(1280, 1800, PIXEL_RATIO)
        for scheme in ["light", "dark"]:
            check_two_callouts(Screen(browser, scheme), monday)

        # Friday's are confirmed, and Saturday's are provisional.
        ids = [
            company.attend(datetime.datetime(2026, 12, day, 1 + 3 * number), turnout, day == 11)
            for day in [11, 12]
            for number, turnout in enumerate(TURNOUTS.values())
        ]
        paths = ["/", "/answers", "/callouts", f"/callouts/{ids[0]}", "/company", "/people", "/ask"]
        for scheme in ["light", "dark"]:
            screen = Screen(browser, scheme)
            lost = [it for path in paths for it in vanished(screen, path)]
            assert not lost, lost
            check_told_apart(screen, ids[0])
