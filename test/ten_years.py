#!/usr/bin/env python3
"""Fills the built server with ten busy years, from several volunteers at once. Qualifications begin
and end, answers are corrected and withdrawn, and the captain corrects records and dates, takes
attendance, and marks callouts as mistakes. After each stage, and after a crash, it checks every
callout against a search of all the possible crews."""
import collections
import datetime
import itertools
import random
import time
from concurrent.futures import ThreadPoolExecutor
from dataclasses import dataclass, field

from served import Client, Server, eventually

CALLOUTS, VOLUNTEERS = 2000, 12
SKILLS = {"driver": "can_drive", "leader": "can_lead"}

# ## The plain model, which shares nothing with the server

Arrival = collections.namedtuple("Arrival", "minutes skills")


@dataclass
class Callout:
    details: dict
    id: str = ""
    arrivals: dict = field(default_factory=dict)  # by volunteer's id
    absent: set = field(default_factory=set)
    is_mistake: bool = False
    listed: "list[Volunteer] | None" = None


@dataclass
class Volunteer:
    id: str
    name: str
    client: Client
    periods: list = field(default_factory=list)

    def skills_on(self, day):
        return {it["skill"] for it in self.periods if it["from"] <= day <= it.get("until", day)}


def has_pair(people):
    return any(
        "driver" in a.skills and "leader" in b.skills for a, b in itertools.permutations(people, 2)
    )


def first_minute(arrivals):
    crews = (four for four in itertools.combinations(arrivals, 4) if has_pair(four))
    return min((max(it.minutes for it in four) for four in crews), default=None)


def lack(arrivals, minute):
    if minute == 0:
        return "nobody"
    there = [it for it in arrivals if minute is None or it.minutes < minute]
    missing = [skill for skill in SKILLS if not any(skill in it.skills for it in there)]
    return "_and_".join(missing) or ("others" if has_pair(there) else "driver_or_leader")


def verdict(callout):
    arrivals = list(callout.arrivals.values())
    minute = first_minute(arrivals)
    return minute, lack(arrivals, minute), len(arrivals)


def awaited(callout):
    if callout.is_mistake:
        return []
    return [it for it in callout.listed or [] if it.id not in callout.arrivals]


def outlook(volunteers, callout):
    """How many are awaited, how many arrivals are out of date, and the best case."""
    if callout.listed is None or callout.is_mistake:
        return None
    on_record = {it.id: it.skills_on(callout.details["date"]) for it in volunteers}
    saved = callout.arrivals.items()
    at_once = [Arrival(0, on_record[it.id]) for it in awaited(callout)]
    at_best = [Arrival(it.minutes, it.skills | on_record[id]) for id, it in saved]
    outdated = sum(it.skills != on_record[id] for id, it in saved)
    return len(at_once), outdated, first_minute(at_best + at_once)


def training_gain(callouts, volunteer, skill):
    gain = {"completed": 0, "sooner": 0, "minutes": 0}
    for callout in callouts:
        own = callout.arrivals.get(volunteer.id)
        if own is None or skill in own.skills:
            continue
        as_trained = callout.arrivals | {volunteer.id: Arrival(own.minutes, own.skills | {skill})}
        actual, trained = first_minute(callout.arrivals.values()), first_minute(as_trained.values())
        if actual is None:
            gain["completed"] += trained is not None
        else:
            gain["sooner"] += trained < actual
            gain["minutes"] += actual - trained
    return gain


# ## What people do, to both the server and the model


def add_volunteer(server, captain, name):
    id, client = server.invite(captain, name)
    return Volunteer(id, name, client)


def details_at(number, days_later=0):
    alarm = datetime.datetime(2014, 1, 1) + datetime.timedelta(days_later, minutes=number * 2633)
    return {"date": f"{alarm:%F}", "time": f"{alarm:%R}", "kind": "rescue", "place": "Plaza"}


def qualify(captain, volunteer, dice):
    """Each period begins and ends on a callout's day. They may overlap, and a few never end."""
    periods = []
    for number in range(dice.randrange(12)):
        first = dice.randrange(CALLOUTS)
        last = min(first + dice.randrange(500), CALLOUTS - 1)
        skill = dice.choice(list(SKILLS))
        periods.append({"id": number, "skill": skill, "from": details_at(first)["date"]})
        if dice.random() < 0.9:
            periods[-1]["until"] = details_at(last)["date"]
    change = {"was": {"periods": volunteer.periods}, "now": {"periods": periods}}
    captain.call("roster/set_qualifications", id=volunteer.id, change=change)
    volunteer.periods = periods


def move(captain, callout, details):
    captain.call("callouts/correct", id=callout.id, change={"was": callout.details, "now": details})
    callout.details = details


def set_mark(captain, callout, is_mistake):
    refusal = "reported arriving" if is_mistake and callout.arrivals else None
    seen = {"id": callout.id, "details": callout.details}
    captain.call("callouts/set_mistake", refusal, seen=seen, is_mistake=is_mistake)
    if not refusal:
        callout.is_mistake = is_mistake


def set_list(captain, callout, listed):
    seen = {"entry": {"id": callout.id, "details": callout.details}}
    if callout.listed is not None:
        seen["listed"] = [it.id for it in reversed(callout.listed)]  # The order doesn't matter.
    refusal = "recorded by mistake" if callout.is_mistake else None
    if listed is None:
        captain.call("lists/remove", refusal, seen=seen)
    else:
        captain.call("lists/save", refusal, seen=seen, listed=[it.id for it in listed])
    if not refusal:
        callout.listed = listed


def take_attendance(captain, volunteers, callouts, dice):
    """Most lists have nearly all who arrived, and a few others. One in five is removed."""

    def draw(callout):
        if dice.random() < 0.2:
            return None
        chance = {True: 0.9, False: 0.2}
        return [it for it in volunteers if dice.random() < chance[it.id in callout.arrivals]]

    lists = [draw(it) for it in callouts]
    with ThreadPoolExecutor(VOLUNTEERS) as pool:
        list(pool.map(set_list, itertools.repeat(captain), callouts, lists))


def answer(volunteer, callout, action, minutes):
    client, saved = volunteer.client, callout.arrivals.get(volunteer.id)
    on_record = volunteer.skills_on(callout.details["date"])
    if saved or volunteer.id in callout.absent or action == "accept_record":
        shown = client.call("answers/one", callout_id=callout.id)
    else:
        entry = {"id": callout.id, "details": callout.details}
        shown = {"question": {"entry": entry, "reply": "unanswered"}}
    if callout.is_mistake and action != "withdraw":
        seen = shown if action == "accept_record" else shown["question"]
        given = {"minutes": minutes} if action == "report" else {}
        client.call(f"answers/{action}", "recorded by mistake", seen=seen, **given)
        return

    if action == "accept_record":
        client.call("answers/accept_record", seen=shown)
        if saved:
            callout.arrivals[volunteer.id] = Arrival(saved.minutes, on_record)
        return

    callout.arrivals.pop(volunteer.id, None)
    callout.absent.discard(volunteer.id)
    if action == "report":
        client.call("answers/report", seen=shown["question"], minutes=minutes)
        callout.arrivals[volunteer.id] = Arrival(minutes, saved.skills if saved else on_record)
    else:
        client.call(f"answers/{action}", seen=shown["question"])
        if action == "say_absent":
            callout.absent.add(volunteer.id)


def all_answer(volunteers, callouts, dice, share, actions):
    """Everyone answers about that share of the callouts, at the same time as the others."""

    def answer_some(volunteer, seed):
        own_dice = random.Random(seed)
        for callout in callouts:
            if own_dice.random() < share:
                minutes = own_dice.choice([0, 0, 0, *range(1, 16), 1440])
                answer(volunteer, callout, own_dice.choice(actions), minutes)

    with ThreadPoolExecutor(VOLUNTEERS) as pool:
        list(pool.map(answer_some, volunteers, [dice.random() for _ in volunteers]))


# ## The checks


def timed(client, export, **arguments):
    start = time.monotonic()
    result = client.call(export, **arguments)
    seconds = time.monotonic() - start
    print(f"{export}: {seconds:.3f} s")
    assert seconds < 5, f"{export} is too slow"
    return result


def read_verdict(shown):
    return shown.get("minute"), shown["lack"], shown["turnout"]


def read_outlook(shown):
    return shown and (shown["awaited"], shown["outdated"], shown.get("best_case"))


def check_list(volunteers, volunteer, callouts):
    summaries = timed(volunteer.client, "callouts/list", span="all_time")
    by_alarm = sorted(callouts, key=lambda it: (it.details["date"], it.details["time"]))
    assert [it["id"] for it in summaries] == [it.id for it in reversed(by_alarm)]
    for summary, callout in zip(summaries, reversed(by_alarm)):
        assert read_verdict(summary["verdict"]) == verdict(callout), (summary, callout)
        assert summary.get("is_mistake", False) == callout.is_mistake, (summary, callout)
        assert read_outlook(summary.get("outlook")) == outlook(volunteers, callout), summary

    def is_to_do(callout):
        if volunteer.id not in callout.arrivals:
            is_asked = callout.listed is None or volunteer in callout.listed
            return is_asked and volunteer.id not in callout.absent and not callout.is_mistake
        return callout.arrivals[volunteer.id].skills != volunteer.skills_on(callout.details["date"])

    assert timed(volunteer.client, "answers/count_to_do") == sum(map(is_to_do, callouts))


def check_page(volunteers, callout):
    page = volunteers[0].client.call("callouts/one", id=callout.id)
    assert read_outlook(page.get("outlook")) == outlook(volunteers, callout), (page, callout)
    shown = page["attendance"]
    assert read_verdict(shown["verdict"]) == verdict(callout), (shown, callout)

    names, came, seats = {it.id: it.name for it in volunteers}, {}, []
    for attendee in shown["attendees"]:
        held = attendee["arrival"]["qualifications"]
        skills = {skill for skill, name in SKILLS.items() if held.get(name)}
        assert attendee["id"] not in came and attendee["name"] == names[attendee["id"]]
        came[attendee["id"]] = Arrival(attendee["arrival"]["minutes"], skills)
        if seat := attendee.get("seat"):
            assert seat in skills | {"other"}
            assert attendee["arrival"]["minutes"] <= shown["verdict"]["minute"]
            seats.append(seat)
    assert came == callout.arrivals, (shown, callout)
    has_crew = shown["verdict"].get("minute") is not None
    assert sorted(seats) == ["driver", "leader", "other", "other"] * has_crew


def check_asking(captain, callouts):
    expected = collections.defaultdict(list)
    for callout in sorted(callouts, key=lambda it: (it.details["date"], it.details["time"]))[::-1]:
        for volunteer in awaited(callout):
            expected[volunteer.name].append((callout.id, volunteer.id in callout.absent))
    shown = {
        it["person"]["name"]: [(gap["entry"]["id"], gap["says_absent"]) for gap in it["gaps"]]
        for it in timed(captain, "lists/whom_to_ask")
    }
    assert shown == expected


def check_late_answers(volunteers, callouts, dice):
    """Has most of those awaited report, and then half of those who arrived accept the record. This
    compares the server only with what it said before."""

    def or_never(shown, name):
        return float("inf") if shown.get(name) is None else shown[name]

    def bounds():
        return {
            it["id"]: (or_never(it["outlook"], "best_case"), or_never(it["verdict"], "minute"))
            for it in volunteers[0].client.call("callouts/list", span="all_time")
            if it.get("outlook")
        }

    before = bounds()
    for callout in callouts:
        for volunteer in awaited(callout):
            if dice.random() < 0.7:
                answer(volunteer, callout, "report", dice.choice([0, 4, 9, 1440]))
    after = bounds()
    assert after != before
    for id, (best, present) in before.items():
        assert best <= after[id][0] <= after[id][1] <= present, (before[id], after[id])

    for callout in callouts:
        for volunteer in volunteers:
            if volunteer.id in callout.arrivals and dice.random() < 0.5:
                answer(volunteer, callout, "accept_record", None)
    accepted = bounds()
    assert accepted != after
    for id, (best, _) in after.items():
        assert best <= accepted[id][0] <= accepted[id][1], (after[id], accepted[id])


def check_training(captain, volunteers, callouts):
    # Every period with an end is long over, so any later day will do for today.
    gains = [
        (volunteer.name, skill, training_gain(callouts, volunteer, skill))
        for volunteer in volunteers
        for skill in SKILLS.keys() - volunteer.skills_on("2027-01-01")
    ]
    best = sorted(gains, key=lambda it: (-it[2]["completed"], -it[2]["minutes"]))[:5]
    shown = timed(captain, "training/suggestions", span="all_time")
    assert [(it["name"], it["skill"], it["gain"]) for it in shown] == best, (shown, best)


def check(server):
    dice = random.Random(1851)
    captain = server.captain()
    volunteers = [add_volunteer(server, captain, f"Volunteer {it}") for it in range(VOLUNTEERS)]
    for volunteer in volunteers:
        qualify(captain, volunteer, dice)

    def record(number):
        details = details_at(number)
        return Callout(details, captain.call("callouts/record", details=details))

    with ThreadPoolExecutor(VOLUNTEERS) as pool:
        callouts = list(pool.map(record, range(CALLOUTS)))

    # Every fiftieth callout goes unanswered.
    answered = [it for number, it in enumerate(callouts) if number % 50 > 0]
    all_answer(volunteers, answered, dice, 0.6, ["report"] * 5 + ["say_absent"])
    check_list(volunteers, volunteers[0], callouts)

    take_attendance(captain, volunteers, callouts, dice)
    check_list(volunteers, volunteers[5], callouts)

    # The captain tries to mark every callout. Some have only been answered with "I didn't go".
    all_answer(volunteers, callouts[::100], dice, 0.3, ["say_absent"])
    for callout in callouts:
        set_mark(captain, callout, True)
    check_list(volunteers, volunteers[3], callouts)

    # Nothing that the captain does changes a saved arrival.
    for volunteer in volunteers[::2]:
        qualify(captain, volunteer, dice)
    for number in range(0, CALLOUTS, 7):
        move(captain, callouts[number], details_at(number, days_later=-200))
    check_list(volunteers, volunteers[2], callouts)

    take_attendance(captain, volunteers, callouts[::4], dice)
    for callout in callouts[::150]:
        set_mark(captain, callout, False)
    for _ in range(2):
        actions = ["report", "report", "accept_record", "say_absent", "withdraw"]
        all_answer(volunteers, callouts, dice, 0.12, actions)
    check_list(volunteers, volunteers[4], callouts)
    check_late_answers(volunteers, callouts[::3], dice)

    server.restart()
    eventually(lambda: captain.call("account/me"))
    check_list(volunteers, volunteers[1], callouts)
    for callout in callouts:
        check_page(volunteers, callout)
    check_training(captain, volunteers, callouts)
    check_asking(captain, callouts)

    # The checks above would say little if some kind of verdict never came up.
    kinds = {(minute is None, missing) for minute, missing, _ in map(verdict, callouts)}
    assert len(kinds) == 11, kinds
    assert {bool(it.absent) for it in callouts if it.is_mistake} == {True, False}
    assert any(it.listed for it in callouts if it.is_mistake)
    outlooks = filter(None, (outlook(volunteers, it) for it in callouts))
    assert len({(count == 0, stale == 0, best is None) for count, stale, best in outlooks}) == 8


with Server() as running:
    check(running)
