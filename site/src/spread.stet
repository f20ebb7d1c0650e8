// Moves dots that would hide each other a little apart. Everything here is in pixels, from the
// bottom left corner of a day's plot.

// About how large week_chart.css draws a day's plot. In a larger one, dots are only further apart.
pub table Plot | width: Int | height: Int {
  wide         | 135        | 304
  phone        | 235        | 112
}

pub data Point { x: Int, y: Int }

// A dot is this wide.
const gap = 13

// No dot is moved further than this, so that it still tells its time and its minutes.
const reach = 32

const stay = Point { x: 0, y: 0 }

// Returns how far to move each dot. One stays unless it would hide an earlier one, and then it
// takes the nearest place that's clear of all the others, if there's one within reach.
pub fn shifts(points: [Point], plot: Plot) -> List<Point> {
  moves = moves_in(plot)
  var places: List<Point> = copy points, found = List<Point>()
  for i, point in points {
    var shift = stay
    if places[..i].any(other => are_within(gap, point, other)) {
      near = (places[..i] + places[i + 1..]).filter(other => are_within(reach + gap, point, other))
      shift = moves.first_where(move => is_free(point.plus(move), near, plot)) else stay
    }

    places[i] = point.plus(shift)
    found.push(shift)
  }

  found
}

// The shortest come first. Of those, the ones along the plot's longer side mislead least.
fn moves_in(plot: Plot) -> List<Point> {
  steps = [0, 7, -7, 14, -14, 21, -21, 28, -28]
  steps
    .flat_map(x => steps.map(y => Point { x, y }))
    .filter(move => are_within(reach, move, stay))
    .sorted_by(move => {
      (move.x * move.x + move.y * move.y, move.x.abs() * plot.height + move.y.abs() * plot.width)
    })
}

// A dot that left its plot would seem to be another day's, or to have had no crew.
fn is_free(place: Point, others: [Point], plot: Plot) -> Bool {
  0 <= place.x <= plot.width
    and 0 <= place.y <= plot.height
    and not others.any(other => are_within(gap, place, other))
}

fn are_within(distance: Int, a: Point, b: Point) -> Bool {
  (a.x - b.x) * (a.x - b.x) + (a.y - b.y) * (a.y - b.y) < distance * distance
}

fn Point.plus(self, shift: Point) -> Point { Point { x: @x + shift.x, y: @y + shift.y } }
