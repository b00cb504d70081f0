// The SVG paths of the side view.
import ../rules/gestures { Gesture, Pose }
import ./shape { Point, Shape }

pub const skull = "M 104 -10 C 100 20 94 42 85 58 C 71 82 45 104 39 118 C 35 129 44 135 53 132"
  + " C 70 114 95 86 140 80 C 200 72 260 90 288 125 C 304 145 306 170 306 200 V 410 H 410 V -10 Z"

pub const palate = "M 70 139 C 90 126 120 121 160 121 C 190 121 215 126 232 134 L 230 158"
  + " C 205 150 175 148 150 156 C 136 161 130 174 112 181 L 96 182 L 72 170 C 75 158 74 147 70 139 Z"

pub const airway =
  "M 53 132 L 100 60 H 320 V 410 H 230 V 320 L 110 270 L 88 215 L 84 150 L 70 139 Z"

pub const upper_teeth = "M 98 177 L 113 178 Q 110 194 104 205 Q 100 207 98 204 Z"
pub const lower_teeth = "M 104 238 L 118 238 Q 115 222 109 211 Q 105 209 104 212 Z"

pub const nasal_airflow =
  "M 285 400 C 285 330 298 290 296 210 C 294 140 262 108 180 101 S 86 110 54 146"

// Curves on from the first of the points, smoothly through the rest.
fn curve(points: [Point]) -> Text {
  var path = at(points[0])
  for step in 1..points.size {
    (from, to) = (points[step - 1], points[step])
    (previous, next) = (points[max(step - 2, 0)], points[min(step + 1, points.size - 1)])
    path.add(" C {at(handle(from, previous, to))} {at(handle(to, next, from))} {at(to)}")
  }

  path
}

fn handle(point: Point, behind: Point, ahead: Point) -> Point {
  (point.0 + (ahead.0 - behind.0) / 6.0, point.1 + (ahead.1 - behind.1) / 6.0)
}

fn at(point: Point) -> Text { "{point.0.to_fixed(1)} {point.1.to_fixed(1)}" }

pub fn tongue(shape: Shape) -> Text {
  tip = shape.tongue[0]
  floor = 266.0 + shape.jaw_drop
  underside: List<Point> = [
    (140.0, floor),
    (134.0, (tip.1 + floor) / 2.0 + 4.0),
    (tip.0 + 1.0, tip.1 + 12.0),
  ]
  root: List<Point> = [(266.0, 306.0), (248.0, 330.0)]
  "M {curve(underside + shape.tongue + root)} C 210 322 160 {floor + 36.0} 140 {floor} Z"
}

pub fn jaw(shape: Shape) -> Text {
  drop = shape.jaw_drop
  chin: List<Point> = [
    (78.0, 236.0 + drop), (84.0, 260.0 + drop), (77.0, 294.0 + drop), (102.0, 322.0 + drop),
    (176.0, 336.0 + drop / 2.0), (206.0, 364.0), (212.0, 410.0),
  ]
  "M {curve(chin)} H 264 V 318 L 150 {262.0 + drop} Q 124 {266.0 + drop} 119 {236.0 + drop} Z"
}

pub fn upper_lip(shape: Shape) -> Text {
  pout = shape.lip_pout
  edge = 206.0 - shape.lip_tuck / 3.0
  "M {curve([(73.0, 166.0), (62.0 - pout, 190.0), (74.0 - pout, edge), (94.0, edge - 5.0), (98.0, 178.0)])} Z"
}

pub fn lower_lip(shape: Shape) -> Text {
  shift = shape.lip_tuck - shape.lip_pout
  (edge, base) = (205.0 + shape.lip_gap, 240.0 + shape.jaw_drop)
  points: List<Point> = [
    (81.0, base + 8.0),
    (65.0 + shift * 0.8, edge + 17.0),
    (76.0 + shift, edge),
    (97.0 + shape.lip_tuck / 2.0, edge + 7.0),
    (104.0, base),
  ]
  "M {curve(points)} Z"
}

pub fn velum(shape: Shape) -> Text {
  raised: List<Point> = [
    (230, 133), (270, 138), (305, 152), (302, 182), (288, 204), (276, 180), (254, 166),
    (228, 157.5),
  ]
  lowered: List<Point> = [
    (230, 133), (256, 146), (276, 168), (284, 196), (277, 218), (266, 192), (250, 170),
    (228, 157.5),
  ]
  points = List.filled_by(raised.size, step => {
    (from, to) = (raised[step], lowered[step])
    (from.0 + (to.0 - from.0) * shape.nose_opening, from.1 + (to.1 - from.1) * shape.nose_opening)
  })

  "M {curve(points)} Z"
}

// The breath runs midway between the tongue and the roof, as far as the first closure that it
// meets.
pub fn oral_airflow(shape: Shape, pose: Pose) -> Text {
  roof: List<Point> = [(108, 196), (136, 166), (172, 151), (212, 154), (268, 184), (306, 250)]
  var points: List<Point> = [(285, 400), (286, 320)]
  for step in reverse 0..roof.size {
    points.push(
      ((shape.tongue[step].0 + roof[step].0) / 2.0, (shape.tongue[step].1 + roof[step].1) / 2.0)
    )
  }

  between_lips = 205.5 + shape.lip_gap / 2.0
  points.extend([(92.0, between_lips), (34.0, between_lips)])
  points.retain(point => point.0 >= breath_stops_at(pose))
  "M {curve(points)}"
}

fn breath_stops_at(pose: Pose) -> F64 {
  if pose.back == Gesture.back_closed { return 270.0 }
  if pose.tip == Gesture.tip_closed { return 160.0 }
  if pose.lips == Gesture.lips_closed { 100.0 } else { 0.0 }
}
