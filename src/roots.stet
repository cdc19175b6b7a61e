// How deep the roots are on each day, from the depths that the grower gives for a few dates.
import time { epoch_day }
import ./soil { Depth }

pub data Point { date: time.Date, depth: Depth }

pub type Roots { pub readonly points: List<Point> }
  claim every later in 0..@points.size {
    every earlier in 0..later {
      @points[earlier].date < @points[later].date and @points[earlier].depth <= @points[later].depth
    }
  }

pub table Problem | message: Str {
  out_of_order    | "each date has to be later than the one before"
  shrinking       | "the roots can't get shallower"
}

pub fn Roots.new() -> Roots { Roots { points: [] } }

pub fn Roots.add(edit self, date: time.Date, depth: Depth) {
  claim fails == ((old @points).last() is some(last) and (date <= last.date or depth < last.depth))
  claim @points == if succeeds { old @points + [Point { date, depth }] } else { old @points }

  if @points.last() is some(last) {
    if date <= last.date { fail Problem.out_of_order }
    if depth < last.depth { fail Problem.shrinking }
  }

  @points.push(Point { date, depth })
}

// Roots grow evenly between the given dates, and stop growing after the last. Their depth before
// the first is unknown.
pub fn Roots.depth_on(self, date: time.Date) -> Depth? {
  claim never panics
  claim (result is not none) == (@points.first() is some(first) and first.date <= date)
  claim every point in @points {
    if point.date == date { result == point.depth }
  }

  claim every i in 1..@points.size {
    if @points[i - 1].date <= date < @points[i].date {
      result is some(depth) and is_on_line(@points[i - 1], @points[i], date, depth)
    }
  }

  claim if @points.last() is some(last) and last.date <= date { result == last.depth }

  passed = @points.partition_point(point => point.date <= date)
  from = try @points.get(passed - 1)
  to = @points.get(passed) else return from.depth
  elapsed = time.days_between(from.date, date)
  from.depth + (to.depth - from.depth) * elapsed / time.days_between(from.date, to.date)
}

// Whether `depth` is on the straight line between two points, rounded down to a millimeter.
spec fn is_on_line(from: Point, to: Point, date: time.Date, depth: Int) -> Bool {
  days_since = epoch_day(date) - epoch_day(from.date)
  days_until = epoch_day(to.date) - epoch_day(date)
  span = days_since + days_until
  depth * span <= from.depth * days_until + to.depth * days_since < (depth + 1) * span
}

// Once the depth is known, it stays known and never shrinks.
pub proof fn never_shrinks(roots: Roots, earlier: time.Date, later: time.Date) {
  require earlier <= later
  claim if roots.depth_on(earlier) is some(shallower) {
    roots.depth_on(later) is some(deeper) and shallower <= deeper
  }

  time.epoch_day_is_monotonic(earlier, later)
}
