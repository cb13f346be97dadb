// A heating curve, as the points that an operator drags and the straight lines between them.
import json { Json }
import ./units { Outdoor, Supply, coldest, mildest, nearest_supply, outdoors }

const fifth_degrees: List<Outdoor> = [-20, -15, -10, -5, 0, 5, 10, 15]

pub data Point { key outdoor: Outdoor, supply: Supply }

pub type Curve { pub readonly points: List<Point> }
  claim @points.size >= 2
  claim @points[0].outdoor == coldest and @points[@points.size - 1].outdoor == mildest
  claim every i in 1..@points.size { @points[i - 1].outdoor < @points[i].outdoor }

pub Curve is Json

// The supply is on the straight line between two points, or less than a degree under it.
pub spec fn is_just_under_line(left: Point, right: Point, outdoor: Int, supply: Int) -> Bool {
  width = right.outdoor - left.outdoor
  line = left.supply * (right.outdoor - outdoor) + right.supply * (outdoor - left.outdoor)
  supply * width <= line < (supply + 1) * width
}

pub fn Curve.straight(at_coldest: Supply, at_mildest: Supply) -> Curve {
  Curve {
    points: [
      Point { outdoor: coldest, supply: at_coldest },
      Point { outdoor: mildest, supply: at_mildest },
    ],
  }
}

// Between two points the supply is rounded down, so a controller that follows the drawn line never
// sends cooler water than was checked.
pub fn Curve.supply_at(self, outdoor: Outdoor) -> Supply {
  claim never panics
  claim every point in @points {
    if point.outdoor == outdoor { result == point.supply }
  }

  claim every i in 1..@points.size {
    if @points[i - 1].outdoor <= outdoor <= @points[i].outdoor {
      is_just_under_line(@points[i - 1], @points[i], outdoor, result)
    }
  }

  proof points_ascend(self)
  next = @position_of(outdoor)
  if @points[next].outdoor == outdoor { return @points[next].supply }
  between(@points[next - 1], @points[next], outdoor)
}

pub fn Curve.has_point(self, outdoor: Outdoor) -> Bool {
  @points.any(point => point.outdoor == outdoor)
}

// The two ends have to stay.
pub fn Curve.can_remove(self, outdoor: Outdoor) -> Bool {
  coldest < outdoor < mildest and @has_point(outdoor)
}

// Moves the point at this outdoor temperature, or adds one there.
pub fn Curve.with_point(take self, point: Point) -> Curve {
  claim never panics
  claim terminates
  claim result.points.has(point)
  claim result.supply_at(point.outdoor) == point.supply

  // No other point is added, moved or lost.
  claim every other: Point {
    if other.outdoor != point.outdoor { result.points.has(other) == (old @points).has(other) }
  }

  at = @position_of(point.outdoor)
  var points = take @points
  if points[at].outdoor == point.outdoor { points[at] = point } else { points.insert(at, point) }
  Curve { points }
}

pub fn Curve.without_point(self, outdoor: Outdoor) -> Curve {
  claim never panics
  claim terminates
  claim every other: Point {
    is_kept = other.outdoor != outdoor or outdoor == coldest or outdoor == mildest
    result.points.has(other) == (@points.has(other) and is_kept)
  }

  proof points_ascend(self)
  var points = @points
  if @can_remove(outdoor) { _ = points.remove(@position_of(outdoor)) }
  Curve { points }
}

// Raises or lowers every point, as far as the plant can go.
pub fn Curve.shifted(self, degrees: i8) -> Curve {
  claim never panics
  claim terminates
  claim result.points.size == @points.size and every i, point in result.points {
    point.outdoor == @points[i].outdoor
      and point.supply == min(max(@points[i].supply + degrees, 30), 120)
  }

  Curve {
    points: @points.map(point => Point {
      outdoor: point.outdoor,
      supply: nearest_supply(point.supply + Int(degrees)),
    }),
  }
}

// The curve that the plant's controller follows, when it's given this one's supply at every fifth
// degree. Between those it may be cooler than this one, or warmer.
pub fn Curve.in_eight_points(self) -> Curve {
  claim never panics
  claim terminates
  claim result.points.size == 8 and every i, point in result.points {
    point.outdoor == i * 5 - 20 and point.supply == @supply_at(point.outdoor)
  }

  Curve { points: fifth_degrees.map(outdoor => Point { outdoor, supply: @supply_at(outdoor) }) }
}

// The curve that sends exactly these supplies, from the coldest degree to the mildest. Each line
// runs as far as it can, which leaves few points to drag.
pub fn Curve.through(supplies: [Supply]) -> Curve {
  require supplies.size == outdoors.size
  claim every outdoor: Outdoor { result.supply_at(outdoor) == supplies[outdoor - coldest] }

  var from = Point { outdoor: coldest, supply: supplies[0] }
  var points: List<Point> = [from]
  while from.outdoor < mildest {
    invariant points.size >= 1 and points[0].outdoor == coldest and points[points.size - 1] == from
    invariant every i in 1..points.size {
      points[i - 1].outdoor < points[i].outdoor and is_straight(points[i - 1], points[i], supplies)
    }

    from = furthest_from(from, supplies)
    points.push(from)
  }

  curve = Curve { points }
  prove every outdoor: Outdoor { curve.supply_at(outdoor) == supplies[outdoor - coldest] } by {
    at = max(curve.position_of(outdoor), 1)
    prove curve.points[at - 1].outdoor <= outdoor <= curve.points[at].outdoor
    prove is_straight(curve.points[at - 1], curve.points[at], supplies)
  }

  curve
}

// The position of the first point that's at this outdoor temperature or a milder one.
fn Curve.position_of(self, outdoor: Outdoor) -> Int {
  @points.find_where(point => point.outdoor >= outdoor) else panic("the last point is the mildest")
}

// The mildest point that one line can reach while it sends these supplies.
fn furthest_from(from: Point, supplies: [Supply]) -> Point {
  proved require supplies.size == outdoors.size
  proved require from.outdoor < mildest, from.supply == supplies[from.outdoor - coldest]
  claim result.outdoor > from.outdoor and result.supply == supplies[result.outdoor - coldest]
  claim is_straight(from, result, supplies)

  for outdoor in reverse from.outdoor + 2..=mildest {
    to = Point { outdoor, supply: supplies[outdoor - coldest] }
    if is_straight(from, to, supplies) { return to }
  }

  Point { outdoor: from.outdoor + 1, supply: supplies[from.outdoor + 1 - coldest] }
}

fn is_straight(left: Point, right: Point, supplies: [Supply]) -> Bool {
  proved require left.outdoor < right.outdoor, supplies.size == outdoors.size
  claim never panics
  claim result == every outdoor in left.outdoor..=right.outdoor {
    between(left, right, outdoor) == supplies[outdoor - coldest]
  }

  for outdoor in left.outdoor..=right.outdoor {
    if between(left, right, outdoor) != supplies[outdoor - coldest] { return false }
  }

  true
}

fn between(left: Point, right: Point, outdoor: Outdoor) -> Supply {
  proved require left.outdoor < right.outdoor, left.outdoor <= outdoor <= right.outdoor
  claim never panics
  claim is_just_under_line(left, right, outdoor, result)

  rise = (right.supply - left.supply) * (outdoor - left.outdoor)
  left.supply + rise.floor_div(right.outdoor - left.outdoor)
}

proof fn points_ascend(curve: Curve) {
  claim every later in 0..curve.points.size {
    every earlier in 0..later { curve.points[earlier].outdoor < curve.points[later].outdoor }
  }
}
