const hum: List<Placed> = [
  Placed { gesture: :voiced, start: 300, end: 900 },
  Placed { gesture: :lips_closed, start: 100, end: 500 },
]

test "a gesture is held from its start until just before its end" {
  expect pose_at(hum, 99) == Pose {}
  expect pose_at(hum, 100) == Pose { lips: Gesture.lips_closed }
  expect pose_at(hum, 499) == Pose { lips: Gesture.lips_closed, is_voiced: true }
  expect pose_at(hum, 500) == Pose { is_voiced: true }
}

test "edges come in order of time, whatever the order of the gestures" {
  expect next_edge(hum, 0) == 100
  expect next_edge(hum, 100) == 300
  expect next_edge(hum, 301) == 500
  expect next_edge(hum, 900) == last_tick
}
