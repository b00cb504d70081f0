// The movements that a mouth can make, and the pose that results when it makes several at once.
import json { Json }

pub table Track | label: Str {
  lips          | "Lips"
  tip           | "Tongue tip"
  back          | "Tongue back"
  body          | "Tongue body"
  nose          | "Nose"
  voice         | "Voice"
}

// The gestures of the lips, the tip and the back are each listed from the tightest to the loosest.
pub table Gesture | track: Track | label: Str {
  lips_closed     | :lips        | "closed"
  lip_on_teeth    | :lips        | "on teeth"
  lips_rounded    | :lips        | "rounded"
  tip_closed      | :tip         | "closed"
  tip_grooved     | :tip         | "grooved"
  tip_domed       | :tip         | "domed"
  tip_on_teeth    | :tip         | "on teeth"
  tip_trilled     | :tip         | "trilled"
  tip_lateral     | :tip         | "lateral"
  back_closed     | :back        | "closed"
  back_narrow     | :back        | "narrow"
  high_front      | :body        | "high front"
  high_central    | :body        | "high central"
  high_back       | :body        | "high back"
  mid_front       | :body        | "mid front"
  mid_central     | :body        | "neutral"
  mid_back        | :body        | "mid back"
  low_front       | :body        | "low front"
  low_central     | :body        | "low"
  low_back        | :body        | "low back"
  nose_open       | :nose        | "open"
  voiced          | :voice       | "on"
}

pub Gesture is Json

// Names a gesture along with its track, as in "Lips closed".
pub fn Gesture.title(self) -> Text { "{@track.label} {@label}" }

pub fn Track.gestures(self) -> List<Gesture> {
  Gesture.all.filter(gesture => gesture.track == self)
}

// What every track is doing at one instant. A part of the mouth that's at rest has none.
pub data Pose {
  lips: Gesture? = none,
  tip: Gesture? = none,
  back: Gesture? = none,
  body: Gesture? = none,
  is_nasal: Bool = false,
  is_voiced: Bool = false,
}

// Where gestures compete for the lips, the tip or the back, the tightest wins. Vowels blend.
pub fn Pose.of(gestures: [Gesture]) -> Pose {
  claim is_tightest(result.lips, gestures, :lips)
  claim is_tightest(result.tip, gestures, :tip)
  claim is_tightest(result.back, gestures, :back)
  claim is_blend(result.body, gestures)
  claim result.is_nasal == gestures.has(:nose_open) and result.is_voiced == gestures.has(:voiced)

  // No gesture leaves the mouth at rest, which would be read as silence.
  claim (result == Pose {}) == gestures.is_empty()

  Pose {
    lips: tightest(gestures, :lips),
    tip: tightest(gestures, :tip),
    back: tightest(gestures, :back),
    body: blend_vowels(gestures),
    is_nasal: gestures.has(:nose_open),
    is_voiced: gestures.has(:voiced),
  }
}

spec fn is_tightest(held: Gesture?, gestures: [Gesture], track: Track) -> Bool {
  winner = held else return every gesture in gestures { gesture.track != track }
  winner.track == track
    and gestures.has(winner)
    and every gesture in gestures { gesture.track != track or Int(winner) <= Int(gesture) }
}

// On each axis, a blend goes whichever way its vowels pull. If they pull both ways, it stays put.
spec fn is_blend(held: Gesture?, gestures: [Gesture]) -> Bool {
  blended = held else return every gesture in gestures { gesture.track != :body }
  blended.track == :body
    and gestures.any(gesture => gesture.track == :body)
    and height(blended) == net_pull(gestures, height)
    and frontness(blended) == net_pull(gestures, frontness)
}

spec fn net_pull(gestures: [Gesture], axis: fn(Gesture) -> Int) -> Int {
  (if gestures.any(gesture => axis(gesture) > 0) { 1 } else { 0 })
    - (if gestures.any(gesture => axis(gesture) < 0) { 1 } else { 0 })
}

spec fn height(gesture: Gesture) -> Int {
  match gesture {
    :high_front | :high_central | :high_back => 1
    :low_front | :low_central | :low_back => -1
    else => 0
  }
}

spec fn frontness(gesture: Gesture) -> Int {
  match gesture {
    :high_front | :mid_front | :low_front => 1
    :high_back | :mid_back | :low_back => -1
    else => 0
  }
}

// A pose depends on which gestures are made, and not on their order or on any repeats.
pub proof fn order_is_ignored(one: [Gesture], other: [Gesture]) {
  require every gesture: Gesture { one.has(gesture) == other.has(gesture) }
  claim Pose.of(one) == Pose.of(other)

  prove every gesture in one { other.has(gesture) }
  prove every gesture in other { one.has(gesture) }
  prove Pose.of(one).body == Pose.of(other).body
}

pub fn Pose.on(self, track: Track) -> Gesture? {
  match track {
    :lips => @lips
    :tip => @tip
    :back => @back
    :body => @body
    :nose => if @is_nasal { Gesture.nose_open } else { none }
    :voice => if @is_voiced { Gesture.voiced } else { none }
  }
}

fn tightest(gestures: [Gesture], track: Track) -> Gesture? {
  Gesture.all.first_where(gesture => gesture.track == track and gestures.has(gesture))
}

// Each vowel pulls the tongue away from the middle of the mouth, and opposite pulls cancel.
fn blend_vowels(gestures: [Gesture]) -> Gesture? {
  if not gestures.any(gesture => gesture.track == :body) { return none }
  up = gestures.any(gesture => gesture is :high_front | :high_central | :high_back)
  down = gestures.any(gesture => gesture is :low_front | :low_central | :low_back)
  forward = gestures.any(gesture => gesture is :high_front | :mid_front | :low_front)
  backward = gestures.any(gesture => gesture is :high_back | :mid_back | :low_back)
  vowel(up and not down, down and not up, forward and not backward, backward and not forward)
}

table vowel(is_high: Bool, is_low: Bool, is_front: Bool, is_back: Bool) -> Gesture {
  true | _    | true | _    => :high_front
  true | _    | _    | true => :high_back
  true | _    | _    | _    => :high_central
  _    | true | true | _    => :low_front
  _    | true | _    | true => :low_back
  _    | true | _    | _    => :low_central
  _    | _    | true | _    => :mid_front
  _    | _    | _    | true => :mid_back
  _    | _    | _    | _    => :mid_central
}
