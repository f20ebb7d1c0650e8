// Has Cy and the captain act at once on one callout, and looks for an order of their calls in
// which a plain model gives the same replies and ends with the same data.
import calls { Edit, Seen }
import tasks
import server/scenarios { TestClient }
import ../share/qualifications { History, Qualifications }
import ../share/samples { alarm, period }
import ./account
import ./answers { OwnAnswer, Question, Reply }
import ./callouts { Entry }
import ./lists { Sheet }
import ./main { play }
import ./people
import ./roster
import ./test_calls { recorded }
import ./test_company { Company, new_company }

// Cy takes the first five, as if from several devices, and the captain takes the rest.
type Step =
  | report_5
  | report_7
  | say_absent
  | withdraw
  | accept_record
  | change_record  // gives Cy a driver's qualification from the 11th, or takes it away
  | move           // corrects the callout's day, from the 10th to the 11th or back
  | record_other   // records a second callout, on the 11th
  | mark           // marks it as recorded by mistake
  | unmark
  | list_cy
  | list_nobody
  | remove_list
  | delete
  | dismiss  // takes Cy out of the company

// `day` is none once the callout is deleted. `drove` is what Cy's arrival was saved with.
// `lists_cy` is none while there's no list.
data Model {
  day: Int? = 11,
  is_marked: Bool = false,
  lists_cy: Bool? = none,
  has_other: Bool = false,
  is_driver: Bool = false,
  is_dismissed: Bool = false,
  reply: Reply = :unanswered,
  drove: Bool? = none,
}

fn Model.drives_that_day(self) -> Bool { @is_driver and @day == 11 }

fn Model.awaited(self) -> Int? {
  if @is_marked { return none }
  if (try @lists_cy) and @reply is not :arrived(_) { 1 } else { 0 }
}

fn Model.outdated(self) -> Int? {
  if @is_marked or @lists_cy is none { return none }
  if @drove is some(drove) and drove != @drives_that_day() { 1 } else { 0 }
}

// Takes a step from a screen that shows `seen`, and returns whether it's accepted.
fn Model.accepts(edit self, step: Step, seen: Model) -> Bool {
  is_same_callout = @day is not none and @day == seen.day
  may_answer = is_same_callout and @reply == seen.reply and not @is_dismissed
  may_list = is_same_callout and @lists_cy == seen.lists_cy and not @is_marked
  match step {
    :report_5 | :report_7 | :say_absent | :accept_record if @is_marked => return false
    :report_5 | :report_7 if may_answer => {
      @reply = :arrived(if step is :report_5 { 5 } else { 7 })
      @drove = @drove else @drives_that_day()
    }
    :say_absent | :withdraw if may_answer => {
      @reply = if step is :say_absent { :absent } else { :unanswered }
      @drove = none
    }
    :accept_record if may_answer and not seen.is_marked => {
      if @drove != seen.drove or @drives_that_day() != seen.drives_that_day() { return false }
      if @drove is not none { @drove = @drives_that_day() }
    }
    :change_record if @is_driver == seen.is_driver => @is_driver = not @is_driver
    :move if is_same_callout and not (@has_other and @day == 10) => @day = other_day(@day)
    :record_other if not @has_other and @day != 11 => @has_other = true
    :mark if is_same_callout and @reply is not :arrived(_) => @is_marked = true
    :unmark if is_same_callout => @is_marked = false
    :list_cy if may_list and (@lists_cy == true or not @is_dismissed) => @lists_cy = true
    :list_nobody if may_list => @lists_cy = false
    :remove_list if may_list => @lists_cy = none
    :delete if @day is none or (is_same_callout and @reply is :unanswered) => {
      @day = none
      @is_marked = false
      @lists_cy = none
    }
    :dismiss => @is_dismissed = true
    else => return false
  }

  true
}

fn other_day(day: Int?) -> Int {
  if day == 10 { 11 } else { 10 }
}

// Whether the steps, in some order, are accepted as they were and lead from `now` to `end`.
fn can_explain(steps: [(Step, Bool)], seen: Model, now: Model, end: Model) -> Bool {
  if steps.is_empty() { return now == end }
  for i, (step, was_accepted) in steps {
    var next = now
    if next.accepts(step, seen) != was_accepted { continue }
    if can_explain(steps[..i] + steps[i + 1..], seen, next, end) { return true }
  }

  false
}

// ## The real server

// The callout that the calls are about.
data Target { company: Company, callout_id: Text }

fn history_of(is_driver: Bool) -> History {
  History { periods: if is_driver { [period(:driver, "2027-02-11")] } else { [] } }
}

fn Target.list_of(self, has_cy: Bool) -> Set<Text> {
  if has_cy { @company.ids_of("Cy") } else { Set() }
}

fn Target.accepts(self, step: Step, seen: Model) -> Bool {
  (captain, cy, cy_id) = (@company.captain, @company.clients["Cy"], @company.ids["Cy"])
  entry = Entry { id: @callout_id, details: alarm("2027-02-{seen.day else 10} 14:30") }
  question = Question { entry, reply: seen.reply }
  sheet = Seen.of(Sheet { entry, listed: seen.lists_cy.map(has_cy => @list_of(has_cy)) })
  reply = match step {
    :report_5 => cy.post_call(Server.answers.report(Seen.of(question), 5))
    :report_7 => cy.post_call(Server.answers.report(Seen.of(question), 7))
    :say_absent => cy.post_call(Server.answers.say_absent(Seen.of(question)))
    :withdraw => cy.post_call(Server.answers.withdraw(Seen.of(question)))
    :accept_record => {
      saved = seen.drove.map(can_drive => Qualifications { can_drive })
      on_record = Qualifications { can_drive: seen.drives_that_day() }
      shown = OwnAnswer { question, saved, recorded: on_record, is_mistake: seen.is_marked }
      cy.post_call(Server.answers.accept_record(Seen.of(shown)))
    }
    :change_record => {
      change = Edit.of(history_of(seen.is_driver), history_of(not seen.is_driver))
      captain.post_call(Server.roster.set_qualifications(cy_id, change))
    }
    :move => {
      change = Edit.of(entry.details, alarm("2027-02-{other_day(seen.day)} 14:30"))
      captain.post_call(Server.callouts.correct(entry.id, change))
    }
    :record_other => captain.post_call(Server.callouts.record(alarm("2027-02-11 14:30")))
    :mark | :unmark => captain.post_call(Server.callouts.set_mistake(Seen.of(entry), step is :mark))
    :list_cy | :list_nobody =>
      captain.post_call(Server.lists.save(sheet, @list_of(step is :list_cy)))
    :remove_list => captain.post_call(Server.lists.remove(sheet))
    :delete => captain.post_call(Server.callouts.delete(Seen.of(entry)))
    :dismiss => captain.post_call(Server.people.set_role(cy_id, :waiting))
  }

  // A 500 would mean that only `State.rules` had stopped it.
  expect reply.status() < 500
  reply.status() == 200
}

// Reads what's saved. If Cy was dismissed, he's let in again to say what his answer is.
fn Target.read_back(self) -> Model {
  (captain, cy, cy_id) = (@company.captain, @company.clients["Cy"], @company.ids["Cy"])
  is_dismissed = cy.send(Server.account.me()).role is :waiting
  if is_dismissed { captain.send(Server.people.set_role(cy_id, :volunteer)) }
  summaries = cy.send(Server.callouts.list())
  first = summaries.first_where(it => it.id == @callout_id)
  own = if first is not none { cy.send(Server.answers.one(@callout_id)) } else { none }
  checklist = if first is not none {
    captain.send(Server.lists.of_callout(@callout_id))
  } else {
    none
  }

  saved = Model {
    day: first?.details.date.day,
    is_marked: first?.is_mistake == true,
    lists_cy: checklist?.sheet.listed?.has(cy_id),
    has_other: summaries.any(it => it.id != @callout_id),
    is_driver: cy.send(Server.roster.everyone()).volunteers.any(it => it.can_drive),
    is_dismissed,
    reply: own?.question.reply else :unanswered,
    drove: own?.saved?.can_drive,
  }

  expect first?.outlook?.awaited == saved.awaited() and first?.outlook?.outdated == saved.outdated()
  saved
}

// Takes the `earlier` steps in turn, and then the `racing` ones at once, all from the same screen.
fn race(earlier: [Step], racing: [Step]) {
  play(() => {
    target = Target { company: new_company("Cy"), callout_id: recorded("2027-02-11 14:30") }
    var model = Model {}
    for step in earlier {
      before = model
      expect target.accepts(step, before) == model.accepts(step, before)
      expect target.read_back() == model
      model.is_dismissed = false
    }

    seen = model
    outcomes =
      simulate(only: [], () => tasks.map(racing, step => (step, target.accepts(step, seen))))
    expect can_explain(outcomes, seen, seen, target.read_back())
  })
}

type Steps = List<Step> where it.size <= 12

test "whatever has happened, calls that race act as if they took turns" (
  earlier: Steps,
  racing: (Step, Step, Step),
) with scenarios {
  set_time_limit(5m)
  race(earlier, [racing.0, racing.1, racing.2])
}

test "any two calls that race act as if they took turns" with scenarios {
  set_time_limit(10m)

  // The second start has an arrival that the captain's record no longer agrees with, and the third
  // is marked. The last has a list.
  earlier: List<Step> = each([:move], [:report_5, :change_record], [:say_absent, :mark], [:list_cy])
  first = each(0..Step.all.size)
  race(earlier, [Step.all[first], each(Step.all[first..])])
}
