// Where each callout's dot goes on the chart of the week, which week_chart.stet only draws. Places
// are in percent of a day's panel, across from midnight and up from 0 minutes.
import ../../share/summary { Summary }
import ./spread { Plot, Point }

// The vertical axis, in minutes.
pub table Scale | top: Int | step: Int {
  ten           | 10       | 2
  twenty        | 20       | 5
  half_hour     | 30       | 5
  hour          | 60       | 15
  two_hours     | 120      | 30
}

// Up to one callout in twenty may be slower than the top, so that a few don't flatten the rest.
pub fn scale_for(summaries: [Summary]) -> Scale {
  minutes = summaries.filter_map(it => it.verdict.minute).sorted()
  slowest = minutes.get(minutes.size - 1 - minutes.size / 20) else 0
  Scale.all.first_where(scale => slowest <= scale.top) else :two_hours
}

// A dot is as far across as its alarm was through the day.
spec fn is_across(summary: Summary, across: F64) -> Bool {
  alarm = summary.details.time
  identical(across, F64(alarm.hour * 60 + alarm.minute) * 100.0 / 1440.0)
}

fn minute_of_day(summary: Summary) -> Int {
  summary.details.time.hour * 60 + summary.details.time.minute
}

fn across_of(summary: Summary) -> F64 { F64(minute_of_day(summary)) * 100.0 / 1440.0 }

// Monday is 1. Gives those that had a crew, or those that didn't, from midnight on.
fn callouts_on(weekday: Int, summaries: [Summary], had_crew: Bool) -> List<Summary> {
  summaries
    .filter(
      it => (it.verdict.minute is not none) == had_crew and it.details.date.weekday() == weekday
    )
    .sorted_by(minute_of_day)
}

// ## The lane above the axis, for callouts that had no crew

// `layer` lifts a dot off those that it would hide.
pub data LaneDot { summary: Summary, across: F64, layer: Int }

pub fn lane_dots(weekday: Int, summaries: [Summary], plot: Plot) -> List<LaneDot> {
  claim is_permutation(
    result.map(dot => dot.summary),
    summaries.filter(it => it.verdict.minute is none and it.details.date.weekday() == weekday),
  )
  claim every dot in result { is_across(dot.summary, dot.across) }

  minutes_wide = (spread.gap * 1440).ceil_div(plot.width)
  in_order = callouts_on(weekday, summaries, false)
  var dots = List<LaneDot>(), layers = List<Int>()
  for done, summary in in_order {
    invariant identical(dots.map(dot => dot.summary), in_order[..done])

    layer = take_layer(edit layers, minute_of_day(summary), minutes_wide)
    dots.push(LaneDot { summary, across: across_of(summary), layer })
  }

  dots
}

// `layers` has the time of the latest dot in each layer. Takes the lowest that has room for a dot
// that's as wide as that many minutes of the day.
fn take_layer(edit layers: List<Int>, minute: Int, minutes_wide: Int) -> Int {
  if layers.find_where(latest => minute - latest >= minutes_wide) is some(free) {
    layers[free] = minute
    return free
  }

  layers.push(minute)
  layers.size - 1
}

// ## The axis, for callouts that had one

pub data AxisDot { summary: Summary, across: F64, up: F64 }

// A dot is as high as its minute, up to the top.
spec fn is_in_place(dot: AxisDot, scale: Scale) -> Bool {
  minute = dot.summary.verdict.minute else return false
  is_across(dot.summary, dot.across)
    and identical(dot.up, F64(min(minute, scale.top)) * 100.0 / F64(scale.top))
}

pub fn axis_dots(weekday: Int, summaries: [Summary], scale: Scale) -> List<AxisDot> {
  claim is_permutation(
    result.map(dot => dot.summary),
    summaries.filter(it => it.verdict.minute is not none and it.details.date.weekday() == weekday),
  )
  claim every dot in result { is_in_place(dot, scale) }

  callouts_on(weekday, summaries, true).map(summary => {
    height = min(summary.verdict.minute else never, scale.top)
    AxisDot { summary, across: across_of(summary), up: F64(height) * 100.0 / F64(scale.top) }
  })
}

// How far a dot is drawn off its place, so that it hides no neighbor.
pub data Shift { across: F64, up: F64 }

// Gives one for each dot. Whether two overlap depends on the plot's size, so this goes by pixels.
pub fn shifts(dots: [AxisDot], plot: Plot) -> List<Shift> {
  (width, height) = (F64(plot.width), F64(plot.height))
  points = dots.map(dot => Point {
    x: (dot.across * width / 100.0).to_int_clamped(0, plot.width),
    y: (dot.up * height / 100.0).to_int_clamped(0, plot.height),
  })

  drawn = spread.places(points, plot)
  List.filled_by(dots.size, i => Shift {
    across: F64(drawn[i].x) * 100.0 / width - dots[i].across,
    up: F64(drawn[i].y) * 100.0 / height - dots[i].up,
  })
}
