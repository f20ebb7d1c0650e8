// The numbers that sum up a group of callouts. Each claim measures its figure against all of them,
// so that none can leave out those that had no crew.
import ../../share/crew { Minutes }
import ../../share/summary { Summary, is_certain, status_of }
import ./causes { Cause, cause_of }

// A period's callouts, apart from those that were recorded by mistake, which are only counted.
pub data Charted { summaries: List<Summary>, left_out: Int }

pub fn charted(in_period: [Summary]) -> Charted {
  claim identical(result.summaries, in_period.filter(it => not it.is_mistake))

  // Nothing vanishes quietly.
  claim result.summaries.size + result.left_out == in_period.size

  Charted {
    summaries: in_period.filter(it => not it.is_mistake),
    left_out: in_period.count(it => it.is_mistake),
  }
}

// How many had a full crew by this minute.
spec fn ready_by(summaries: [Summary], minute: Int) -> Int {
  summaries.count(it => it.verdict.minute is some(ready) and ready <= minute)
}

spec fn ever_ready(summaries: [Summary]) -> Int {
  summaries.count(it => it.verdict.minute is not none)
}

pub fn count_without_crew(summaries: [Summary]) -> Int {
  claim result + ever_ready(summaries) == summaries.size

  summaries.count(it => it.verdict.minute is none)
}

pub fn count_confirmed(summaries: [Summary]) -> Int {
  claim result == summaries.count(
    it => it.outlook is some(known) and known.awaited == 0 and known.outdated == 0
  )

  summaries.count(it => status_of(it.outlook) is :confirmed)
}

pub fn count_certain(summaries: [Summary]) -> Int {
  claim result == summaries.count(it => it.outlook is not none and it.outlook?.best_case is none)

  summaries.count(it => is_certain(it.outlook))
}

// The first minute by which half of the callouts had a full crew, or none if half never did. Those
// without one count as the slowest, since leaving them out would make the worst hours look good.
pub fn median(summaries: [Summary]) -> Minutes? {
  claim if result is some(minute) {
    ready_by(summaries, minute - 1) * 2 < summaries.size <= ready_by(summaries, minute) * 2
  } else {
    summaries.is_empty() or ever_ready(summaries) * 2 < summaries.size
  }

  if summaries.is_empty() { return none }
  minutes = summaries.filter_map(it => it.verdict.minute).sorted()
  middle = (summaries.size - 1) / 2
  found = try minutes.get(middle)
  proof counts_the_same(summaries, found)
  proof counts_the_same(summaries, found - 1)
  proof counts_in_order(minutes, middle)
  found
}

spec fn colored(summaries: [Summary], cause: Cause) -> Int {
  summaries.count(it => cause_of(it.verdict) == cause)
}

// A callout that waited for a driver and a leader counts once toward each of them.
spec fn waited_for(summaries: [Summary], cause: Cause) -> Int {
  match cause {
    :driver | :leader => colored(summaries, cause) + colored(summaries, :driver_and_leader)
    :driver_or_leader | :others | :no_arrivals => colored(summaries, cause)
    :driver_and_leader | :nobody => 0
  }
}

// `count` is how many callouts waited for each of `causes`.
pub data Shortage { causes: List<Cause>, count: Int }

// What the truck waited for most often. There are several if they tie, and none if it never waited.
pub fn main_shortage(summaries: [Summary]) -> Shortage {
  claim every cause: Cause {
    count = waited_for(summaries, cause)
    result.causes.has(cause)
      == (count > 0 and every other: Cause { waited_for(summaries, other) <= count })
  }

  claim every cause in result.causes { result.count == waited_for(summaries, cause) }

  // No callout is counted twice toward one kind, so the figure never reads "11 of 10".
  claim 0 <= result.count <= summaries.size

  most = Cause.all.map(cause => count_toward(summaries, cause)).max() else 0
  prove every cause: Cause { waited_for(summaries, cause) <= most }
  prove any cause: Cause { waited_for(summaries, cause) == most }
  causes = Cause.all.filter(cause => most > 0 and count_toward(summaries, cause) == most)
  Shortage { causes, count: most }
}

fn count_toward(summaries: [Summary], cause: Cause) -> Int {
  claim result == waited_for(summaries, cause)

  summaries.count(it => counts_toward(cause_of(it.verdict), cause))
}

table counts_toward(color: Cause, cause: Cause) -> Bool {
  :driver_and_leader | :driver or :leader => true
  :driver_and_leader | _                  => false
  :nobody            | _                  => false
  _                  | _                  => color == cause
}

pub const block_hours = 6

// The callouts of one weekday whose alarms were in the block of hours from `first_hour`.
pub fn in_block(summaries: [Summary], weekday: Int, first_hour: Int) -> List<Summary> {
  claim if first_hour % block_hours == 0 {
    identical(result, summaries.filter(it => block_of(it) == (weekday, first_hour)))
  }

  summaries.filter(it => {
    it.details.date.weekday() == weekday
      and first_hour <= it.details.time.hour < first_hour + block_hours
  })
}

spec fn block_of(summary: Summary) -> (Int, Int) {
  hour = summary.details.time.hour
  (summary.details.date.weekday(), hour - hour % block_hours)
}

// No callout falls between the grid's blocks, or outside them.
pub proof fn has_a_block(summaries: [Summary], summary: Summary) {
  require summaries.has(summary)
  claim any weekday in 1..=7 {
    any hour in 0..24 {
      hour % block_hours == 0 and in_block(summaries, weekday, hour).has(summary)
    }
  }

  (weekday, hour) = block_of(summary)
  prove in_block(summaries, weekday, hour).has(summary)
}

// ## Lemmas for the median

proof fn counts_the_same(summaries: [Summary], minute: Int) {
  claim summaries.filter_map(it => it.verdict.minute).count(it => it <= minute)
    == ready_by(summaries, minute)
}

proof fn counts_in_order(minutes: [Minutes], at: Int) {
  require 0 <= at < minutes.size,
    every i in 0..minutes.size {
      every j in 0..i { minutes[j] <= minutes[i] }
    }

  claim minutes.count(it => it <= minutes[at] - 1) <= at < minutes.count(it => it <= minutes[at])

  count_join(minutes[..at], minutes[at..], it => it <= minutes[at] - 1)
  count_join(minutes[..at + 1], minutes[at + 1..], it => it <= minutes[at])
}
