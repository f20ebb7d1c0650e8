"""A small company on the built server, for the scripts that look at its chart."""
import datetime
from concurrent.futures import ThreadPoolExecutor

SKILLS = {"Ana": ["driver"], "Bo": ["leader"], "Cy": [], "Dan": [], "Lia": ["driver", "leader"]}


class Company:
    def __init__(self, server):
        self.captain = server.captain()
        self.ids, self.clients = {}, {}
        for name, skills in SKILLS.items():
            self.ids[name], self.clients[name] = server.invite(self.captain, name)
            periods = [{"id": i, "skill": it, "from": "2000-01-01"} for i, it in enumerate(skills)]
            change = {"was": {"periods": []}, "now": {"periods": periods}}
            self.captain.call("roster/set_qualifications", id=self.ids[name], change=change)

    def attend(self, alarm, turnout, is_listed=False):
        """Records a callout, and returns its id. `turnout` has each person's minutes, by name."""
        details = {"date": f"{alarm:%F}", "time": f"{alarm:%R}", "kind": "rescue", "place": "Plaza"}
        entry = {"id": self.captain.call("callouts/record", details=details), "details": details}
        for name, minutes in turnout.items():
            seen = {"entry": entry, "reply": "unanswered"}
            self.clients[name].call("answers/report", seen=seen, minutes=minutes)
        if is_listed:
            listed = [self.ids[name] for name in turnout]
            self.captain.call("lists/save", seen={"entry": entry}, listed=listed)
        return entry["id"]

    def attend_a_year(self, count, dice):
        """Has that many callouts in 2025, with every kind of result."""

        def draw(minute):
            alarm = datetime.datetime(2025, 1, 1) + datetime.timedelta(minutes=minute)
            chance, slowest = dice.choice([(0, 0), (1, 0), *[(0.85, 12)] * 12])
            turnout = {it: dice.randint(0, slowest) for it in SKILLS if dice.random() < chance}
            return alarm, turnout, dice.random() < 0.6

        drawn = [draw(it) for it in dice.sample(range(365 * 1440), count)]
        with ThreadPoolExecutor(8) as pool:
            return list(pool.map(lambda it: self.attend(*it), drawn))
