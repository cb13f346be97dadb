import ./examples { narrow_pipe, textbook }

const pipes = Pipes { route: 1000, leakage: 0.25 }

test "returns are mixed in proportion to their flows" {
  // 1753 liters at 50.94 °C and 1246 liters at 30.94 °C.
  expect mix([textbook, narrow_pipe], -20, 100, 0) == Mixed { flow: 2999, returning: 4264 }
}

test "a cold building's water is mixed in too" {
  // Textbook returns 4586 liters at 61.25 °C. Narrow is cold, and returns all 1500 at 28.08 °C.
  expect mix([textbook, narrow_pipe], -20, 80, 0) == Mixed { flow: 6086, returning: 5308 }
}

test "both pipes lose heat to the ground" {
  // 250 W a degree, over 70 degrees in the supply pipe and 60 in the return.
  expect run_winter([textbook], Curve.straight(75, 50), 0, pipes, :mild)[0].lost_kw == 32.5
}

test "a winter's losses agree with a model in floats" {
  (winter, expected) = each((Winter.mild, 106.21), (Winter.typical, 116.35), (Winter.harsh, 128.49))
  degrees = run_winter([textbook, narrow_pipe], Curve.straight(100, 50), 0, pipes, winter)
  expect megawatt_hours_lost(degrees).is_near(expected, 0.05)
}

test "so do the losses of a curve that leaves buildings cold" {
  degrees = run_winter([textbook, narrow_pipe], Curve.straight(60, 30), 0, pipes, :typical)
  expect megawatt_hours_lost(degrees).is_near(85.42, 0.05)
}

test "with a margin, the supply pipe loses heat as it was sent, and the return pipe as it's solved" {
  // It gets 75 °C and returns 65 °C, so that's 250 W a degree over 74 degrees and 60.
  expect run_winter([textbook], Curve.straight(79, 50), 4, pipes, :mild)[0].lost_kw == 33.5
}
