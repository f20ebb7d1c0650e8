#!/usr/bin/env python3
"""Looks at the pixels that Chromium draws with forced colors, as in Windows' contrast themes."""
import datetime

from browser import Browser
from company import Company
from served import Server

PIXEL_RATIO = 3


def luminance(color):
    linear = [it / 12.92 if it <= 0.04045 else ((it + 0.055) / 1.055) ** 2.4 for it in color]
    return 0.2126 * linear[0] + 0.7152 * linear[1] + 0.0722 * linear[2]


def contrast(a, b):
    darker, lighter = sorted(luminance([part / 255 for part in it]) for it in (a, b))
    return (lighter + 0.05) / (darker + 0.05)


class Screen:
    def __init__(self, browser, scheme):
        self.browser = browser
        self.background = {"light": (255, 255, 255), "dark": (0, 0, 0)}[scheme]
        browser.set_colors(scheme, is_forced=True)

    def ink(self, box):
        """Whether each pixel of a box stands out, by the 3 to 1 that WCAG asks of a graphic."""
        return [contrast(it, self.background) >= 3 for row in self.browser.pixels(box) for it in row]

    def ink_of(self, selector):
        (box,) = self.browser.boxes(selector)
        return self.ink(box)

    def color_at(self, x, y):
        return self.browser.pixels([x, y, 1, 1])[0][0]


def share(pixels):
    return sum(pixels) / len(pixels)


def difference(a, b):
    return share([one != other for one, other in zip(a, b, strict=True)])


def check_two_callouts(screen, monday):
    browser = screen.browser
    browser.visit("/", "a.dot")
    legend = screen.ink_of(".legend .cause-driver")
    solid = screen.ink_of(".day:nth-child(1) .plot .mark")
    striped = screen.ink_of(".day:nth-child(3) .lane .mark")
    assert share(legend) > 0.6, "the legend has no mark"
    assert difference(solid, legend) < 0.1, "Monday's dot isn't the legend's mark"
    assert 0.4 < share(striped) / share(solid) < 0.8, "Wednesday's dot isn't striped"
    assert share([it and not whole for it, whole in zip(striped, legend)]) < 0.05

    (x, y, width, height), (dot,) = browser.boxes(".plot")[0], browser.boxes(".plot .mark")
    assert abs(dot[1] + dot[3] / 2 - (y + height / 2)) < 1, "it isn't at 5 minutes of 10"
    dawn, noon, dusk = (screen.color_at(x + width * it, y + 10) for it in [0.2, 0.5, 0.9])
    assert noon == screen.background and dawn == dusk and contrast(dawn, noon) > 1.3, "no night"

    weak, strong = (screen.ink_of(f".blocks tr:nth-child({it}) .cause-driver:is(td)") for it in [3, 1])
    assert share(weak) > 0.6 and share(strong) < 0.2, "the weak block doesn't stand out"
    for row in [1, 3]:
        assert difference(screen.ink_of(f".blocks tr:nth-child({row}) .mark"), legend) < 0.1

    browser.visit(f"/callouts/{monday}", ".bar")
    assert [share(screen.ink(it)) > 0.8 for it in browser.boxes(".bar")] == [True] * 4


with Server() as server:
    company = Company(server)
    crew = {"Ana": 5, "Bo": 2, "Cy": 3, "Dan": 4}
    monday = company.attend(datetime.datetime(2026, 12, 7, 10), crew, is_listed=True)
    company.attend(datetime.datetime(2026, 12, 9, 15), {"Bo": 2})
    with Browser(company.captain) as browser:
        browser.resize(1280, 1800, PIXEL_RATIO)
        for scheme in ["light", "dark"]:
            check_two_callouts(Screen(browser, scheme), monday)
