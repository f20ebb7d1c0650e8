// The company that scenes start from.
import server/scenarios { TestClient }
import ../share/qualifications { Skill }
import ../share/samples { period }
import ./answers
import ./lists
import ./test_accounts { invited, signed_in }
import ./test_calls { qualify, question, recorded, report_as, sheet }

// A name stands for the same qualifications in every company, as it does in test/company.py.
table skills_of(name: Str) -> List<Skill> {
  "Ana"                  => [:driver]
  "Bo"                   => [:leader]
  "Lia"                  => [:driver, :leader]
  "Cy" or "Dan" or "Gus" => []
  else                   => panic("nobody in the company has that name")
}

// `clients` and `ids` are by name. The captain is called "Captain", and has no qualifications.
pub data Company { captain: TestClient, clients: Map<Text, TestClient>, ids: Map<Text, Text> }

// The usual four are just enough for one crew. Everyone has been qualified since 2000.
pub fn new_company(names: Str = "Ana Bo Cy Dan") -> Company {
  var company = Company { captain: signed_in("captain"), clients: Map(), ids: Map() }
  for name in names.words() {
    (client, id) = invited(name)
    periods = skills_of(name).map(skill => period(skill, "2000-01-01"))
    if not periods.is_empty() { qualify(id, periods) }
    company.clients[name] = client
    company.ids[name] = id
  }

  company
}

// `turnout` has each person's minutes, and is written as in "Ana:3 Bo:5".
pub fn Company.reports(self, id: Str, turnout: Str) {
  for word in turnout.words() {
    (name, minutes) = word.cut(':')
    report_as(@clients[name], id, minutes?.to_int() else panic("no minutes"))
  }
}

// Records a callout, has those in `turnout` report, and returns its id.
pub fn Company.attends(self, when: Str, turnout: Str) -> Text {
  id = recorded(when)
  @reports(id, turnout)
  id
}

// `names` is written as in "Ana Bo".
pub fn Company.ids_of(self, names: Str) -> Set<Text> {
  Set.of(names.words().list().map(name => copy @ids[name]))
}

pub fn Company.lists(self, id: Str, names: Str) {
  @captain.send(Server.lists.save(sheet(id), @ids_of(names)))
}

pub fn Company.says_absent(self, id: Str, name: Str) {
  @clients[name].send(Server.answers.say_absent(question(@clients[name], id)))
}
