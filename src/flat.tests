const window = Window { length: 6.0, eye: vec2(3.0, 2.0) }

test "a source is found from the distances of an edge's ends" {
  expect window.look(5.0, 5.0) == Crossing { fraction: 0.5, distance: 6.0 }
}

test "nothing is seen outside the window" {
  expect Window { ..window, high: 0.4 }.look(5.0, 5.0) is none
  expect Window { ..window, low: 0.6 }.look(5.0, 5.0) is none
  expect Window { ..window, eye: vec2(20.0, 2.0) }.look(5.0, 5.0) is none
}

test "nothing is seen if no point is at the distances of both ends" {
  expect window.look(1.0, 1.0) is none and window.look(1.0, 9.0) is none
  expect Window { ..window, length: 0.0 }.look(1.0, each(1.0, 2.0)) is none
}
