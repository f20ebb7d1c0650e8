// The search by which week.stet moves dots that would hide each other a little apart. It's all in
// pixels at the usual size of text, 16 to a rem, from the bottom left corner of a day's plot.

// Where a dot's middle may be. One that left its plot would seem to be another day's, or to have
// had no crew.
pub data Plot { width: Int, height: Int }

pub data Point { x: Int, y: Int }

// A dot is this wide, which has to match the 0.8rem that style.css gives `.mark`, rounded up.
pub const gap = 13

// Dots that are this far apart overlap, but leave each other's middles clear.
const narrow_gap = 8

// No dot is moved further than this, so that it still tells its time and its minutes.
const reach = 32

// Returns where to draw each dot. One that overlaps another takes the nearest place that's clear of
// all the rest, if there's one within reach, or else the nearest that leaves their middles clear.
// The later dots give way first.
pub fn places(points: [Point], plot: Plot) -> List<Point> {
  places_with(points, plot, [gap, narrow_gap])
}

// Tries each of `gaps` in turn, so the widest comes first.
fn places_with(points: [Point], plot: Plot, gaps: [Int]) -> List<Point> {
  var found: List<Point> = copy points
  var crowds = gaps.map(distance => Crowd(points, plot, distance))
  moves = moves_in(plot)

  // A move may make room for a dot that had none. Each one leaves fewer middles hidden, or as many
  // and fewer overlaps, so this ends.
  loop {
    var has_moved = false
    for i in reverse 0..points.size {
      for level in 0..crowds.size {
        place = crowds[level].way_out(found[i], points[i], moves) else continue
        for edit crowd in crowds {
          crowd.add(found[i], -1)
          crowd.add(place, 1)
        }

        found[i] = place
        has_moved = true
      }
    }

    if not has_moved { return found }
  }
}

// The shortest come first, to the pixel. Of those, the straight ones along the plot's longer side
// mislead least.
fn moves_in(plot: Plot) -> List<Point> {
  disc(reach).sorted_by(move => {
    (across, up) = (move.x.abs(), move.y.abs())
    (
      F64(move.length_squared()).sqrt().ceil().to_int() else never,
      across * up,
      across * plot.height + up * plot.width,
    )
  })
}

// The steps that are shorter than `radius`.
fn disc(radius: Int) -> List<Point> {
  steps = List.filled_by(2 * radius + 1, i => radius - i)
  steps
    .flat_map(x => steps.map(y => Point { x, y }))
    .filter(step => step.length_squared() < radius * radius)
}

// How many dots are nearer than `distance` to each pixel of a plot.
type Crowd { plot: Plot, distance: Int, around: List<Point>, counts: List<Int> }

fn Crowd.new(points: [Point], plot: Plot, distance: Int) -> Crowd {
  counts = List.filled((plot.width + 1) * (plot.height + 1), 0)
  var crowd = Crowd { plot, distance, around: disc(distance), counts }
  for point in points { crowd.add(point, 1) }
  crowd
}

fn Crowd.add(edit self, dot: Point, count: Int) {
  for step in @around {
    if @plot.index_of(dot.x + step.x, dot.y + step.y) is some(at) { @counts[at] += count }
  }
}

// If the dot at `dot` has another too near it, gives the nearest place to `home` that has none.
fn Crowd.way_out(self, dot: Point, home: Point, moves: [Point]) -> Point? {
  if @is_clear(dot.x, dot.y, dot) { return none }
  move = try moves.first_where(it => @is_clear(home.x + it.x, home.y + it.y, dot))
  Point { x: home.x + move.x, y: home.y + move.y }
}

// Whether a pixel is in the plot, and near no dot but `own`.
fn Crowd.is_clear(self, x: Int, y: Int, own: Point) -> Bool {
  count = @counts[@plot.index_of(x, y) else return false]
  count == 0
    or (count == 1
      and Point { x: x - own.x, y: y - own.y }.length_squared() < @distance * @distance)
}

fn Plot.index_of(self, x: Int, y: Int) -> Int? {
  if 0 <= x <= @width and 0 <= y <= @height { y * (@width + 1) + x } else { none }
}

fn Point.length_squared(self) -> Int { @x * @x + @y * @y }
