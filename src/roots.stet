// How deep the roots are on each day, from the depths that the grower gives for a few dates.
import time
import ./soil { Depth }

data Point { date: time.Date, depth: Depth }

pub type Roots { points: List<Point> }
  claim every i in 1..@points.size {
    @points[i - 1].date < @points[i].date and @points[i - 1].depth <= @points[i].depth
  }

pub table Problem | message: Str {
  out_of_order    | "each date has to be later than the one before"
  shrinking       | "the roots can't get shallower"
}

pub fn Roots.new() -> Roots { Roots { points: [] } }

pub fn Roots.add(edit self, date: time.Date, depth: Depth) {
  if @points.last() is some(last) {
    if date <= last.date { fail Problem.out_of_order }
    if depth < last.depth { fail Problem.shrinking }
  }

  @points.push(Point { date, depth })
}

// Roots grow evenly between the given dates, and stop growing after the last. Their depth before
// the first is unknown.
pub fn Roots.depth_on(self, date: time.Date) -> Depth? {
  passed = @points.partition_point(point => point.date <= date)
  from = try @points.get(passed - 1)
  to = @points.get(passed) else return from.depth
  elapsed = time.days_between(from.date, date)
  from.depth + (to.depth - from.depth) * elapsed / time.days_between(from.date, to.date)
}
