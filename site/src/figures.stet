// The numbers that sum up a group of callouts.
import ../../share/crew { Minutes }
import ../../share/summary { Summary }
import ./causes { Cause, cause_of }

pub fn count_without_crew(summaries: [Summary]) -> Int {
  summaries.count(it => it.verdict.minute is none)
}

// The first minute by which half of the callouts had a full crew, or none if half never did. Those
// without one count as the slowest, since leaving them out would make the worst hours look good.
pub fn median(summaries: [Summary]) -> Minutes? {
  if summaries.is_empty() { return none }
  summaries.filter_map(it => it.verdict.minute).sorted().get((summaries.size - 1) / 2)
}

// What the truck waited for most often. There are several if they tie, and none if it never waited.
pub fn main_causes(summaries: [Summary]) -> List<Cause> {
  waits = summaries.map(it => cause_of(it.verdict)).filter(it => it != :nobody)
  most = Cause.all.map(cause => waits.count(it => it == cause)).max() else 0
  Cause.all.filter(cause => most > 0 and waits.count(it => it == cause) == most)
}

pub const block_hours = 6

// The callouts of one weekday whose alarms were in the block of hours from `first_hour`.
pub fn in_block(summaries: [Summary], weekday: Int, first_hour: Int) -> List<Summary> {
  summaries.filter(it => {
    it.details.date.weekday() == weekday
      and first_hour <= it.details.time.hour < first_hour + block_hours
  })
}
