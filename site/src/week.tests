import ../../share/samples { summary_at }

test "the axis fits every callout, unless it's one in twenty" {
  expect scale_for([]).top == 10
  expect scale_for([summary_at("10:00", 20), summary_at("11:00", none)]).top == 20
  expect scale_for([summary_at("10:00", 3), summary_at("11:00", 21)]).top == 30
  expect scale_for(List.filled(19, summary_at("10:00", 8)) + [summary_at("11:00", 90)]).top == 10
}

test "a callout that's slower than the top of the axis is drawn at the top" {
  expect axis_dots(1, [summary_at("10:00", 900)], :two_hours)[0].up == 100.0
}

test "dots in the lane that would hide each other are put in layers" {
  summaries = [
    summary_at("12:10", none),
    summary_at("10:00", none),
    summary_at("10:05", 4),
    summary_at("10:30", none),
    summary_at("10:40", 4),
  ]

  // A dot is as wide as 120 minutes in the first plot, and 131 in the second.
  (wide, narrow) = (Plot { width: 156, height: 304 }, Plot { width: 143, height: 304 })
  expect lane_dots(1, summaries, wide).map(dot => (dot.summary.id[..], dot.layer))
    == [("10:00", 0), ("10:30", 1), ("12:10", 0)]
  expect lane_dots(1, summaries, narrow).map(dot => dot.layer) == [0, 1, 2]
  expect axis_dots(1, summaries, :ten).map(dot => dot.summary.id) == ["10:05", "10:40"]
}
