// A heating curve, as the points that an operator drags and the straight lines between them.
import json { Json }
import ./units { Outdoor, Supply, coldest, mildest, nearest_supply, outdoors }

pub data Point { key outdoor: Outdoor, supply: Supply }

pub type Curve { pub readonly points: List<Point> }
  claim @points.size >= 2
  claim @points[0].outdoor == coldest and @points[@points.size - 1].outdoor == mildest
  claim every i in 1..@points.size { @points[i - 1].outdoor < @points[i].outdoor }

pub Curve is Json

pub fn Curve.straight(at_coldest: Supply, at_mildest: Supply) -> Curve {
  Curve {
    points: [
      Point { outdoor: coldest, supply: at_coldest },
      Point { outdoor: mildest, supply: at_mildest },
    ],
  }
}

// Between two points the supply is rounded down, so a controller that follows the drawn line never
// sends cooler water than was checked.
pub fn Curve.supply_at(self, outdoor: Outdoor) -> Supply {
  next = @position_of(outdoor)
  if @points[next].outdoor == outdoor { return @points[next].supply }
  between(@points[next - 1], @points[next], outdoor)
}

pub fn Curve.has_point(self, outdoor: Outdoor) -> Bool {
  @points.any(point => point.outdoor == outdoor)
}

// The two ends have to stay.
pub fn Curve.can_remove(self, outdoor: Outdoor) -> Bool {
  coldest < outdoor < mildest and @has_point(outdoor)
}

// Moves the point at this outdoor temperature, or adds one there.
pub fn Curve.with_point(take self, point: Point) -> Curve {
  claim result.points.has(point)

  at = @position_of(point.outdoor)
  var points = take @points
  if points[at].outdoor == point.outdoor { points[at] = point } else { points.insert(at, point) }
  Curve { points }
}

pub fn Curve.without_point(self, outdoor: Outdoor) -> Curve {
  var points = @points
  if @can_remove(outdoor) { _ = points.remove(@position_of(outdoor)) }
  Curve { points }
}

// Raises or lowers every point, as far as the plant can go.
pub fn Curve.shifted(self, degrees: i8) -> Curve {
  Curve {
    points: @points.map(point => Point {
      outdoor: point.outdoor,
      supply: nearest_supply(point.supply + Int(degrees)),
    }),
  }
}

// The curve that sends exactly these supplies, from the coldest degree to the mildest. Each line
// runs as far as it can, which leaves few points to drag.
pub fn Curve.through(supplies: [Supply]) -> Curve {
  require supplies.size == outdoors.size
  tested claim outdoors.map(outdoor => result.supply_at(outdoor)) == supplies

  all = outdoors.map(outdoor => Point { outdoor, supply: supplies[outdoor - coldest] })
  var curve = Curve.straight(supplies[0], supplies[supplies.size - 1])
  var from = 0
  while from < all.size - 1 {
    var to = all.size - 1
    while not is_straight(all[from..=to]) { to -= 1 }
    curve = curve.with_point(all[to])
    from = to
  }

  curve
}

// The position of the first point that's at this outdoor temperature or a milder one.
fn Curve.position_of(self, outdoor: Outdoor) -> Int {
  @points.find_where(point => point.outdoor >= outdoor) else panic("the last point is the mildest")
}

fn is_straight(run: [Point]) -> Bool {
  run.all(point => between(run[0], run[run.size - 1], point.outdoor) == point.supply)
}

fn between(left: Point, right: Point, outdoor: Outdoor) -> Supply {
  rise = (right.supply - left.supply) * (outdoor - left.outdoor)
  left.supply + rise.floor_div(right.outdoor - left.outdoor)
}
