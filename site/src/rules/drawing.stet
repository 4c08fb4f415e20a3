// Lays out a run as seen from the side, in pixels from the top left.
import ./points { Point }
import ./run { Run }
import ./units { Units }

pub const height = 270.0
pub const left = 76.0
pub const bottom = 212.0

const top = 28.0
const right_margin = 40.0
const label_width = 72.0

pub data Spot { x: F64, y: F64 }
pub data Station { key number: Int, at: Spot, has_label: Bool }
pub data GridLine { key height: Int, y: F64 }

// The level at one setup, and the feet of its rods. There's no `fore` until that has been read.
pub data Stand { eye: Spot, ground_y: F64, back: Spot, fore: Spot? }

pub data Drawing { stations: List<Station>, stands: List<Stand>, grid: List<GridLine> }

// The distance and the heights that fill the picture.
data Frame { width: F64, length: Int, low: Int, high: Int }

fn Frame.x(self, distance: Int) -> F64 {
  left + (@width - left - right_margin) * F64(distance) / F64(@length)
}

fn Frame.y(self, level: Int) -> F64 {
  bottom - (bottom - top) * F64(level - @low) / F64(@high - @low)
}

fn Frame.spot(self, point: Point) -> Spot { Spot { x: @x(point.distance), y: @y(point.height) } }

// The least distance and height to show, so that a run's first setup isn't blown up.
table least_extent(units: Units) -> (Int, Int) {
  :meters => (2_000, 3_000)
  :feet   => (6_000, 10_000)
}

fn frame_for(run: Run, points: [Point], width: F64) -> Frame {
  (least_length, least_height) = least_extent(run.plan.units)
  var length = run.length(), low = run.plan.start.height, high = run.plan.start.height
  for point in points {
    low = min(low, point.height)
    back = run.backsight(point.number) else continue
    high = max(high, point.height + back.middle)
    length = max(length, point.distance + back.distance())
  }

  if not run.is_closed() { length = max(length, least_length) }
  Frame { width, length, low, high: max(high, low + least_height) }
}

pub fn lay_out(run: Run, points: [Point], width: F64) -> Drawing {
  frame = frame_for(run, points, width)
  Drawing {
    stations: stations(frame, points),
    stands: stands(frame, run, points),
    grid: grid(frame),
  }
}

// The last point is always labeled, and the others are where there's room.
fn stations(frame: Frame, points: [Point]) -> List<Station> {
  last = points[points.size - 1]
  var placed = List<Station>(), free_from = 0.0
  for point in points {
    at = frame.spot(point)
    has_label =
      point.number == last.number or free_from <= at.x <= frame.x(last.distance) - label_width
    if has_label { free_from = at.x + label_width }
    placed.push(Station { number: point.number, at, has_label })
  }

  placed
}

fn stands(frame: Frame, run: Run, points: [Point]) -> List<Stand> {
  var placed = List<Stand>()
  for point in points {
    sight = run.backsight(point.number) else continue
    eye = Spot {
      x: frame.x(point.distance + sight.distance()),
      y: frame.y(point.height + sight.middle),
    }

    back = frame.spot(point)
    fore: Spot? = if points.get(point.number + 1) is some(next) { frame.spot(next) } else { none }

    // Nobody measured the ground under the level, so it's drawn straight from rod to rod.
    slope = fore.map(it => (it.y - back.y) / (it.x - back.x)) else 0.0
    placed.push(Stand { eye, ground_y: back.y + slope * (eye.x - back.x), back, fore })
  }

  placed
}

// Up to six lines, at round heights.
fn grid(frame: Frame) -> List<GridLine> {
  step = round_step((frame.high - frame.low).ceil_div(5))
  var lines = List<GridLine>()
  for count in frame.low.ceil_div(step)..=frame.high.floor_div(step) {
    lines.push(GridLine { height: count * step, y: frame.y(count * step) })
  }

  lines
}

// The first of 1, 2, 5, 10, 20… meters or feet that's at least this many thousandths.
fn round_step(least: Int) -> Int {
  var power = 1000
  while 5 * power < least { power *= 10 }
  [power, 2 * power].first_where(step => step >= least) else (5 * power)
}
