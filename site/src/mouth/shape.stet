// Where the organs are in the side view. The head faces left, in a picture that's 400 units high.
import ../rules/gestures { Gesture, Pose }
import ../rules/score { Placed, pose_at, ticks_per_ms }

pub type Point = (F64, F64)

pub data Shape {
  tongue: List<Point>,  // From the tip, over the top, to the root.
  jaw_drop: F64,
  lip_gap: F64,
  lip_pout: F64,
  lip_tuck: F64,      // How far the lower lip is drawn back toward the teeth.
  nose_opening: F64,  // From 0 for shut to 1 for open.
}

table vowel_outline(vowel: Gesture?) -> [Point; 6] {
  some(:high_front)   => [(116, 212), (134, 184), (168, 163), (208, 168), (236, 202), (246, 258)]
  some(:high_central) => [(118, 216), (140, 194), (172, 172), (208, 166), (242, 194), (256, 256)]
  some(:high_back)    => [(126, 222), (150, 206), (184, 184), (222, 171), (256, 192), (268, 254)]
  some(:mid_front)    => [(116, 220), (136, 198), (168, 182), (206, 185), (238, 212), (254, 260)]
  some(:mid_back)     => [(128, 230), (152, 220), (186, 206), (224, 192), (260, 210), (280, 258)]
  some(:low_front)    => [(116, 234), (138, 218), (170, 208), (208, 210), (244, 228), (266, 268)]
  some(:low_central)  => [(118, 238), (142, 228), (176, 222), (214, 220), (252, 232), (280, 270)]
  some(:low_back)     => [(128, 242), (152, 234), (186, 226), (224, 218), (264, 230), (292, 270)]
  else                => [(117, 222), (139, 207), (172, 197), (210, 196), (244, 214), (264, 260)]
}

table tip_outline(tip: Gesture?) -> [Point; 3]? {
  some(:tip_closed)   => [(121, 176), (140, 176), (174, 192)]
  some(:tip_grooved)  => [(117, 191), (138, 175), (174, 190)]
  some(:tip_domed)    => [(126, 192), (148, 166), (180, 170)]
  some(:tip_on_teeth) => [(98, 211), (130, 201), (172, 196)]
  some(:tip_trilled)  => [(128, 178), (146, 188), (176, 204)]
  some(:tip_lateral)  => [(121, 176), (142, 188), (176, 208)]
  else                => none
}

table jaw_for(vowel: Gesture?) -> F64 {
  some(:low_front) or some(:low_central) or some(:low_back) => 20.0
  some(:mid_front) or some(:mid_central) or some(:mid_back) => 11.0
  else => 5.0
}

pub fn Shape.of(pose: Pose) -> Shape {
  var tongue = List<Point>()
  tongue.extend(vowel_outline(pose.body))
  if pose.back is some(back) {
    gap = if back == :back_closed { 0.0 } else { 10.0 }
    tongue[2] = (180.0, 184.0)
    tongue[3] = (218.0, 153.0 + gap)
    tongue[4] = (254.0, 170.0 + gap)
  }

  if tip_outline(pose.tip) is some(points) {
    for at, point in points { tongue[at] = point }
  }

  is_consonant =
    pose.tip is not none or pose.back is not none or pose.lips is some(:lips_closed | :lip_on_teeth)
  jaw_drop = if is_consonant { 4.0 } else { jaw_for(pose.body) }
  lip_gap = match pose.lips {
    some(:lips_rounded) => 4.0 + jaw_drop / 2.0
    some(_) => 0.0
    none => 9.0 + jaw_drop
  }

  Shape {
    tongue,
    jaw_drop,
    lip_gap,
    lip_pout: if pose.lips == Gesture.lips_rounded { 13.0 } else { 0.0 },
    lip_tuck: if pose.lips == Gesture.lip_on_teeth { 20.0 } else { 0.0 },
    nose_opening: if pose.is_nasal { 1.0 } else { 0.0 },
  }
}

// Organs don't jump, so the picture averages the poses for this long on each side of the playhead.
const easing_ms = 14

pub fn shape_at(score: [Placed], time_ms: Int) -> Shape {
  shapes = List.filled_by(2 * easing_ms + 1, step => {
    Shape.of(pose_at(score, (time_ms - easing_ms + step) * ticks_per_ms))
  })

  Shape {
    tongue: List.filled_by(shapes[0].tongue.size, at => {
      (mean(shapes, it => it.tongue[at].0), mean(shapes, it => it.tongue[at].1))
    }),
    jaw_drop: mean(shapes, it => it.jaw_drop),
    lip_gap: mean(shapes, it => it.lip_gap),
    lip_pout: mean(shapes, it => it.lip_pout),
    lip_tuck: mean(shapes, it => it.lip_tuck),
    nose_opening: mean(shapes, it => it.nose_opening),
  }
}

fn mean(shapes: [Shape], measure: fn(Shape) -> F64) -> F64 {
  shapes.sum(measure) / F64(shapes.size)
}
