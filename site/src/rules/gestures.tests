test "a gesture that's made alone moves its own track and no other" {
  for gesture in Gesture.all {
    pose = Pose.of([gesture])
    expect pose.on(gesture.track) == gesture
    expect Track.all.count(track => pose.on(track) is not none) == 1
  }
}

test "the tighter of two gestures on a track wins" {
  expect Pose.of([:lips_rounded, :lips_closed]).lips == Gesture.lips_closed
  expect Pose.of([:tip_grooved, :tip_lateral]).tip == Gesture.tip_grooved
}

test "vowels that overlap meet in between" {
  expect Pose.of([:low_central, :high_front]).body == Gesture.mid_front
  expect Pose.of([:low_central, :high_back]).body == Gesture.mid_back
  expect Pose.of([:high_front, :high_back]).body == Gesture.high_central
}

test "the order of the gestures doesn't matter" (gestures: List<Gesture>) {
  expect Pose.of(gestures) == Pose.of(gestures.reversed())
}
