// The company that scenes start from.
import server/scenarios { TestClient }
import ../share/qualifications { Skill }
import ../share/samples { period }
import ./lists
import ./test_accounts { invited, signed_in }
import ./test_calls {
  accept_record_as, disable, qualify, recorded, report_as, say_absent_as, sheet, withdraw_as,
}

// A name stands for the same qualifications in every company, as it does in test/company.py.
table skills_of(name: Str) -> List<Skill> {
  "Ana"                  => [:driver]
  "Bo"                   => [:leader]
  "Lia"                  => [:driver, :leader]
  "Cy" or "Dan" or "Gus" => []
  else                   => panic("nobody in the company has that name")
}

// `clients` and `ids` are by name. The captain is called "Captain", and has no qualifications.
pub data Company { captain: TestClient, clients: Map<Text, TestClient>, ids: Map<Text, Text> }

// The usual four are just enough for one crew. Everyone has been qualified since 2000.
pub fn new_company(names: Str = "Ana Bo Cy Dan") -> Company {
  var company = Company { captain: signed_in("captain"), clients: Map(), ids: Map() }
  for name in names.words() {
    (client, id) = invited(name)
    periods = skills_of(name).map(skill => period(skill, "2000-01-01"))
    if not periods.is_empty() { qualify(id, periods) }
    company.clients[name] = client
    company.ids[name] = id
  }

  company
}

// `turnout` has each person's minutes, and is written as in "Ana:3 Bo:5".
pub fn Company.reports(self, id: Str, turnout: Str) {
  for word in turnout.words() {
    (name, minutes) = word.cut(':')
    report_as(@clients[name], id, minutes?.to_int() else panic("no minutes"))
  }
}

// Records a callout, has those in `turnout` report, and returns its id.
pub fn Company.attends(self, when: Str, turnout: Str) -> Text {
  id = recorded(when)
  @reports(id, turnout)
  id
}

// `names` is written as in "Ana Bo".
pub fn Company.ids_of(self, names: Str) -> Set<Text> {
  Set.of(names.words().list().map(name => copy @ids[name]))
}

pub fn Company.lists(self, id: Str, names: Str) {
  @captain.send(Server.lists.save(sheet(id), @ids_of(names)))
}

pub fn Company.removes_list(self, id: Str) { @captain.send(Server.lists.remove(sheet(id))) }

pub fn Company.says_absent(self, id: Str, name: Str) { say_absent_as(@clients[name], id) }

pub fn Company.withdraws(self, id: Str, name: Str) { withdraw_as(@clients[name], id) }

pub fn Company.accepts_record(self, id: Str, name: Str) { accept_record_as(@clients[name], id) }

pub fn Company.disables(self, name: Str) { disable(@ids[name]) }
