// Makes a stretch of readings that are a second apart.
fn stretch(start: Duration, temperatures: [Degrees]) -> Stretch {
  readings = List.filled_by(temperatures.size, i => Reading {
    time: start + i * 1s,
    temperature: temperatures[i],
  })

  Stretch.of(readings) else panic("a stretch needs two readings")
}

expect Stretch.of([]) is none
expect Stretch.of([Reading { time: 0s, temperature: 90 }]) is none
expect stretch(10s, [92, 90, 95, 93]) is Stretch { low: 90, high: 95, .. }
expect stretch(10s, [92, 90, 95, 93]).middle() == 11.5s

test "a rise has to hold for every reading of both stretches" {
  bottom = stretch(0s, [90, 91])
  expect stretch(9s, [93, 94]).has_risen_from(bottom, 2)
  expect not stretch(9s, [92.999, 500]).has_risen_from(bottom, 2)
  expect not stretch(9s, [93, 94]).has_risen_from(stretch(0s, [0, 92]), 2)
}

test "a plunge has to be deeper than the drift explains" {
  // There's a minute from the start of one stretch to the end of the other, so it takes 8 + 15.
  edge = stretch(0s, [200, 201])
  expect stretch(59s, [177, 170]).has_plunged_from(edge, 8, 15)
  expect not stretch(59s, [177.001, 0]).has_plunged_from(edge, 8, 15)
}

test "the edge follows a slow fall, and stays behind in a fast one" {
  edge = stretch(0s, [200, 200])
  expect stretch(60s, [185, 185]).is_higher_edge_than(edge, 15)
  expect not stretch(60s, [184.999, 500]).is_higher_edge_than(edge, 15)
}
