fn point(outdoor: Outdoor, supply: Supply) -> Point { Point { outdoor, supply } }

test "the supply between two points is rounded down, on a falling line and on a rising one" {
  falling = Curve.straight(100, 50)
  expect (falling.supply_at(-20), falling.supply_at(-19), falling.supply_at(15)) == (100, 98, 50)
  expect Curve.straight(50, 100).supply_at(-18) == 52
}

test "a point is added in its place, moved and removed" {
  straight = Curve.straight(100, 50)
  bent = straight.with_point(point(0, 90)).with_point(point(-10, 95)).with_point(point(0, 60))
  expect bent.points == [point(-20, 100), point(-10, 95), point(0, 60), point(15, 50)]
  expect bent.supply_at(-4) == 74
  expect bent.without_point(0).without_point(-10) == straight
}

test "removing an end, or a point that isn't there, changes nothing" {
  curve = Curve.straight(100, 50).with_point(point(5, 70))
  expect curve.without_point(each(-20, 0, 15)) == curve
}

test "a shift stops at the plant's limits" {
  expect Curve.straight(120, 50).shifted(1) == Curve.straight(120, 51)
  expect Curve.straight(100, 30).shifted(-1) == Curve.straight(99, 30)
}

test "a curve through some supplies sends just those" (supplies: [Supply; 36]) {
  curve = Curve.through(supplies)
  expect outdoors.map(outdoor => curve.supply_at(outdoor)) == supplies[..]
}

test "a curve through a straight line needs only its ends" {
  straight = Curve.straight(100, 50)
  expect Curve.through(outdoors.map(outdoor => straight.supply_at(outdoor))) == straight
}

test "a saved curve that's out of order, or lacks an end, isn't read" {
  ends = `{"outdoor":-20,"supply":90},{"outdoor":15,"supply":50}`
  expect json.try_decode<Curve>("\{\"points\":[{ends}]}") == Curve.straight(90, 50)
  expect json.try_decode<Curve>("\{\"points\":[{ends},{ends}]}") is none
  expect json.try_decode<Curve>(`{"points":[{"outdoor":-20,"supply":90}]}`) is none
}
