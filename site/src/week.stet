// Where each callout goes on the chart of the week. Places are given in percent.
import ../../share/summary { Summary }

// The vertical axis, in minutes.
pub table Scale | top: Int | step: Int {
  ten           | 10       | 2
  twenty        | 20       | 5
  half_hour     | 30       | 5
  hour          | 60       | 15
  two_hours     | 120      | 30
}

// Up to one callout in twenty may be slower than the top, so that a few don't flatten the rest.
pub fn scale_for(summaries: [Summary]) -> Scale {
  minutes = summaries.filter_map(it => it.verdict.minute).sorted()
  slowest = minutes.get(minutes.size - 1 - minutes.size / 20) else 0
  Scale.all.first_where(scale => slowest <= scale.top) else :two_hours
}

// `up` is none for a callout that had no crew, which goes in the lane above the axis. There `layer`
// lifts a dot off those that it would hide. On the axis, spread.stet moves them apart.
pub data Dot { summary: Summary, across: F64, up: F64?, layer: Int }

// A dot is as far across as its alarm was through the day. It's as high as its minute, up to the
// top, or in the lane if it had no crew.
spec fn is_in_place(dot: Dot, scale: Scale) -> Bool {
  alarm = dot.summary.details.time
  is_across = identical(dot.across, F64(alarm.hour * 60 + alarm.minute) * 100.0 / 1440.0)
  minute = dot.summary.verdict.minute else return is_across and dot.up is none
  is_across and identical(dot.up, some(F64(min(minute, scale.top)) * 100.0 / F64(scale.top)))
}

// Monday is 1. Gives a dot for each of that weekday's callouts, from midnight on. A dot is as wide
// as `dot_width` minutes of the day.
pub fn dots_on(weekday: Int, summaries: [Summary], scale: Scale, dot_width: Int) -> List<Dot> {
  claim is_permutation(
    result.map(dot => dot.summary),
    summaries.filter(it => it.details.date.weekday() == weekday),
  )
  claim every dot in result { is_in_place(dot, scale) }

  in_order = summaries.filter(it => it.details.date.weekday() == weekday).sorted_by(minute_of_day)
  var dots = List<Dot>(), lane = List<Int>()
  for done, summary in in_order {
    invariant identical(dots.map(dot => dot.summary), in_order[..done])

    height = summary.verdict.minute.map(minute => min(minute, scale.top))
    dots.push(Dot {
      summary,
      across: F64(minute_of_day(summary)) * 100.0 / 1440.0,
      up: height.map(minutes => F64(minutes) * 100.0 / F64(scale.top)),
      layer: if height is none {
        take_layer(edit lane, minute_of_day(summary), dot_width)
      } else {
        0
      },
    })
  }

  dots
}

fn minute_of_day(summary: Summary) -> Int {
  summary.details.time.hour * 60 + summary.details.time.minute
}

// `layers` has the time of the latest dot in each layer. Takes the lowest that has room.
fn take_layer(edit layers: List<Int>, minute: Int, dot_width: Int) -> Int {
  if layers.find_where(latest => minute - latest >= dot_width) is some(free) {
    layers[free] = minute
    return free
  }

  layers.push(minute)
  layers.size - 1
}
