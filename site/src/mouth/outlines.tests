import ../rules/gestures { Gesture }

fn drawn(pose: Pose) -> Text {
  shape = Shape.of(pose)
  paths = [tongue(shape), jaw(shape), upper_lip(shape), lower_lip(shape), velum(shape)]
  paths.join(" ") + oral_airflow(shape, pose)
}

test "no two gestures of the mouth or the nose look the same from the side" {
  pictures = Gesture.all.filter(it => it != :voiced).map(gesture => drawn(Pose.of([gesture])))
  expect Set.of(pictures).size == pictures.size
}

test "any gestures can be drawn together" (made: List<Gesture>) {
  picture = drawn(Pose.of(made)).lower_ascii()
  expect not picture.contains("nan") and not picture.contains("inf")
}
