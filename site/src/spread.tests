fn moved(points: [Point], plot: Plot) -> List<Point> {
  found = shifts(points, plot)
  List.filled_by(points.size, i => points[i].plus(found[i]))
}

fn distance(a: Point, b: Point) -> F64 { F64((a.x - b.x).pow(2) + (a.y - b.y).pow(2)).sqrt() }

fn overlaps(places: [Point], i: Int) -> Bool {
  (places[..i] + places[i + 1..]).any(other => distance(other, places[i]) < 13.0)
}

test "twenty dots at one place all show, and so do eight in a corner" {
  (count, point) = each((20, Point { x: 60, y: 56 }), (8, Point { x: 0, y: 0 }))
  places = moved(List.filled(count, point), each(Plot.all))
  expect places[0] == point
  for i in 0..count { expect not overlaps(places, i) }
}

test "a second dot goes up in a tall plot, and to the side in a long one" {
  twins = List.filled(2, Point { x: 60, y: 56 })
  expect shifts(twins, :wide) == [stay, Point { x: 0, y: 14 }]
  expect shifts(twins, :phone) == [stay, Point { x: 14, y: 0 }]
}

type Pixel = Int where 0 <= it <= 112

test "a dot only moves off another, and then to a clear place that's near and in the plot" (
  pairs: List<(Pixel, Pixel)>,
  plot: Plot,
) {
  points = pairs.map(((x, y)) => Point { x, y })
  places = moved(points, plot)
  for i, place in places {
    if place == points[i] { continue }
    expect overlaps(points, i) and not overlaps(places, i) and distance(place, points[i]) <= 32.0
    expect 0 <= place.x <= plot.width and 0 <= place.y <= plot.height
  }
}
