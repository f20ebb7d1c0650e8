const tall = Plot { width: 127, height: 304 }

const long = Plot { width: 213, height: 112 }

fn distance(a: Point, b: Point) -> F64 { F64((a.x - b.x).pow(2) + (a.y - b.y).pow(2)).sqrt() }

// Whether any dot but the one at `i` is nearer to `place` than `limit`.
fn is_taken(dots: [Point], i: Int, place: Point, limit: F64) -> Bool {
  dots[..i].any(it => distance(it, place) < limit)
    or dots[i + 1..].any(it => distance(it, place) < limit)
}

fn overlaps(dots: [Point], i: Int) -> Bool { is_taken(dots, i, dots[i], 13.0) }

test "twenty dots at one place all show, and so do eight in a corner" {
  (count, point) = each((20, Point { x: 60, y: 56 }), (8, Point { x: 0, y: 0 }))
  drawn = places(List.filled(count, point), each(tall, long))
  expect drawn[0] == point
  for i in 0..count { expect not overlaps(drawn, i) }
}

test "a second dot goes up in a tall plot, and to the side in a long one" {
  twins = List.filled(2, Point { x: 60, y: 56 })
  expect places(twins, tall) == [twins[0], Point { x: 60, y: 69 }]
  expect places(twins, long) == [twins[0], Point { x: 73, y: 56 }]
}

test "a few more than there's room for still leave each other's middles clear" {
  drawn = places(List.filled(26, Point { x: 60, y: 56 }), each(tall, long))
  for i, place in drawn { expect not is_taken(drawn, i, place, 8.0) }
}

test "a dot that hid nothing gives way to a neighbor that has no room" {
  points = List.filled(8, Point { x: 0, y: 0 }) + [Point { x: 13, y: 0 }]
  drawn = places(points, tall)
  expect drawn[8] != points[8] and not overlaps(drawn, 8)
}

type Pixel = Int where 0 <= it <= 112

test "until dots have to squeeze in, one only moves off another, and then to a clear place" (
  pairs: List<(Pixel, Pixel)>,
) {
  points = pairs.map(((x, y)) => Point { x, y })
  drawn = places_with(points, each(tall, long), [gap])
  for i, place in drawn {
    if place != points[i] { expect overlaps(points, i) and not overlaps(drawn, i) }
  }
}

test "a dot stays near and in the plot, and only overlaps another if no place in reach is free" (
  pairs: List<(Pixel, Pixel)>,
  is_crowded: Bool,
) {
  set_time_limit(2m)
  plot = if is_crowded { Plot { width: 37, height: 28 } } else { each(tall, long) }
  points = pairs.map(((x, y)) => Point { x: x % (plot.width + 1), y: y % (plot.height + 1) })
  drawn = places(points, plot)
  for i, place in drawn {
    expect distance(place, points[i]) <= 32.0
    expect 0 <= place.x <= plot.width and 0 <= place.y <= plot.height
    for limit in [13.0, 8.0] {
      if not is_taken(drawn, i, place, limit) { continue }
      for x in 0..=plot.width {
        for y in 0..=plot.height {
          other = Point { x, y }
          expect distance(other, points[i]) >= 32.0 or is_taken(drawn, i, other, limit)
        }
      }
    }
  }
}
