#!/usr/bin/env python3
"""Opens a busy chart at many widths, and measures where Chromium draws each dot and what a tap on
its middle would open. It knows nothing of how the page moves dots apart."""
import datetime
import itertools
import math
import random

from browser import Browser
from company import Company
from served import Server

# The layout changes at some of these, and the rest are common screens.
WIDTHS = [360, 390, 640, 768, 769, 800, 801, 820, 900, 1023, 1024, 1025, 1180, 1280, 1920]

READ_DAYS = """[...document.querySelectorAll(".day")].map(day => {
  const box = it => {
    const { left, right, top, bottom } = it.getBoundingClientRect()
    return { left, right, top: top + scrollY, bottom: bottom + scrollY }
  }
  const dots = part => [...day.querySelectorAll(`${part} a.dot`)].map(dot => {
    dot.scrollIntoView({ block: "center" })
    const mark = dot.querySelector(".mark").getBoundingClientRect()
    const [x, y] = [mark.x + mark.width / 2, mark.y + mark.height / 2]
    const opens = document.elementFromPoint(x, y)?.closest("a") === dot
    return { id: dot.href.split("/").pop(), at: [x, y + scrollY], size: mark.width, opens }
  })
  const [lane, plot, hours] = [".lane", ".plot", ".hours"].map(it => box(day.querySelector(it)))
  const top = parseInt(day.querySelector(".level:last-of-type").textContent)
  return { lane, plot, hours, top, in_lane: dots(".lane"), in_plot: dots(".plot") }
})"""


def are_apart(a, b):
    is_beside = a["right"] < b["left"] or b["right"] < a["left"]
    return is_beside or a["bottom"] < b["top"] or b["bottom"] < a["top"]


def overlaps(dot, dots):
    return any(it is not dot and math.dist(it["at"], dot["at"]) < dot["size"] for it in dots)


def true_place(day, summary):
    hours, plot = day["hours"], day["plot"]
    hour, minute = map(int, summary["details"]["time"].split(":")[:2])
    x = hours["left"] + (hours["right"] - hours["left"]) * (hour * 60 + minute) / 1440
    share = min(summary["verdict"].get("minute") or 0, day["top"]) / day["top"]
    return x, plot["bottom"] - (plot["bottom"] - plot["top"]) * share


def has_free_place(day, dot, place):
    """The page works in whole pixels, so a place only counts if it has a little to spare."""
    spare = dot["size"] / 10
    reach, hours, plot = 2.5 * dot["size"] - spare, day["hours"], day["plot"]
    others = [it["at"] for it in day["in_plot"] if it is not dot]
    others = [it for it in others if math.dist(it, place) < reach + 2 * dot["size"]]
    steps = range(-int(reach), int(reach) + 1)
    return any(
        math.dist(at, place) <= reach
        and hours["left"] <= at[0] <= hours["right"]
        and plot["top"] <= at[1] <= plot["bottom"]
        and all(math.dist(at, it) >= dot["size"] + spare for it in others)
        for at in ((place[0] + x, place[1] + y) for x in steps for y in steps)
    )


def faults_in(days, summaries, may_be_full):
    for a, b in itertools.combinations(days, 2):
        if not (are_apart(a["plot"], b["plot"]) and are_apart(a["lane"], b["lane"])):
            yield "two panels run into each other"

    drawn = [dot["id"] for day in days for dot in day["in_lane"] + day["in_plot"]]
    assert sorted(drawn) == sorted(summaries)
    for weekday, day in enumerate(days):
        for dot in day["in_lane"] + day["in_plot"]:
            summary, (x, y), half = summaries[dot["id"]], dot["at"], dot["size"] / 2
            assert datetime.date.fromisoformat(summary["details"]["date"]).weekday() == weekday
            place = true_place(day, summary)
            has_crew = summary["verdict"].get("minute") is not None
            box = day["plot" if has_crew else "lane"]
            is_within = box["left"] <= x - half and x + half <= box["right"]
            if not (is_within and box["top"] - 0.1 <= y <= box["bottom"] + 0.1):
                yield "a dot is outside its panel"
            is_near = math.dist(dot["at"], place) <= 2.6 * dot["size"]
            if not (is_near if has_crew else abs(x - place[0]) <= 1):
                yield "a dot is too far from its place"

            is_crowded = overlaps(dot, day["in_lane"] + day["in_plot"])
            if is_crowded and (not has_crew or has_free_place(day, dot, place)):
                yield "a dot overlaps another, though there's room"
            if not dot["opens"] and not (is_crowded and may_be_full):
                yield "a dot's middle doesn't open its callout"


def check(company, browser, widths, may_be_full=False, font_size=16):
    summaries = {it["id"]: it for it in company.captain.call("callouts/list", span="all_time")}
    browser.visit("/", "a.dot")
    browser.run(f"document.documentElement.style.fontSize = '{font_size}px'")
    faults = {}
    for width in widths:
        browser.resize(width, 800)
        if found := list(faults_in(browser.run(READ_DAYS), summaries, may_be_full)):
            faults[width] = {it: found.count(it) for it in found}
    assert not faults, faults


def check_paper(browser):
    browser.visit("/", "a.dot")
    browser.run(f"""matchMedia("print").addEventListener("change", it => {{
        if (it.matches) window.printed = {READ_DAYS}
    }})""")
    for is_landscape in [False, True]:
        browser.send("Page.printToPDF", landscape=is_landscape)
        dots = [it for day in browser.run("printed") for it in day["in_lane"] + day["in_plot"]]
        assert len(dots) == 300 and not any(overlaps(it, dots) for it in dots)


with Server() as server:
    dice, company = random.Random(1851), Company(server)
    company.attend_a_year(300, dice)
    with Browser(company.captain) as browser:
        check(company, browser, WIDTHS + dice.sample(range(360, 1400), 20))
        check(company, browser, [390, 1280], font_size=20)
        check_paper(browser)

        # These fill a corner of Sunday's panel, and pile up in Monday's lane.
        for minute in range(1, 41):
            midnight, apart = datetime.datetime(2026, 12, 7), datetime.timedelta(minutes=minute)
            company.attend(midnight - apart, {"Ana": 0, "Bo": 0, "Cy": 0, "Dan": 0})
            company.attend(midnight + apart, {"Bo": 2})
        check(company, browser, [360, 820, 1024, 1280], may_be_full=True)
