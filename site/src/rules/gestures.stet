// The movements that a mouth can make, and the pose that results when it makes several at once.
import json { Json }

pub table Track | label: Str {
  lips          | "Lips"
  tip           | "Tongue tip"
  back          | "Tongue back"
  body          | "Tongue body"
  nose          | "Nose"
  voice         | "Voice"
}

// The gestures of the lips, the tip and the back are each listed from the tightest to the loosest.
pub table Gesture | track: Track | label: Str {
  lips_closed     | :lips        | "closed"
  lip_on_teeth    | :lips        | "on teeth"
  lips_rounded    | :lips        | "rounded"
  tip_closed      | :tip         | "closed"
  tip_grooved     | :tip         | "grooved"
  tip_domed       | :tip         | "domed"
  tip_on_teeth    | :tip         | "on teeth"
  tip_trilled     | :tip         | "trilled"
  tip_lateral     | :tip         | "lateral"
  back_closed     | :back        | "closed"
  back_narrow     | :back        | "narrow"
  high_front      | :body        | "high front"
  high_central    | :body        | "high central"
  high_back       | :body        | "high back"
  mid_front       | :body        | "mid front"
  mid_central     | :body        | "neutral"
  mid_back        | :body        | "mid back"
  low_front       | :body        | "low front"
  low_central     | :body        | "low"
  low_back        | :body        | "low back"
  nose_open       | :nose        | "open"
  voiced          | :voice       | "on"
}

pub Gesture is Json

// Names a gesture along with its track, as in "Lips closed".
pub fn Gesture.title(self) -> Text { "{@track.label} {@label}" }

pub fn Track.gestures(self) -> List<Gesture> {
  Gesture.all.filter(gesture => gesture.track == self)
}

// What every track is doing at one instant. A part of the mouth that's at rest has none.
pub data Pose {
  lips: Gesture? = none,
  tip: Gesture? = none,
  back: Gesture? = none,
  body: Gesture? = none,
  is_nasal: Bool = false,
  is_voiced: Bool = false,
}

// Where gestures compete for the lips, the tip or the back, the tightest wins. Vowels blend.
pub fn Pose.of(gestures: [Gesture]) -> Pose {
  Pose {
    lips: tightest(gestures, :lips),
    tip: tightest(gestures, :tip),
    back: tightest(gestures, :back),
    body: blend_vowels(gestures),
    is_nasal: gestures.has(:nose_open),
    is_voiced: gestures.has(:voiced),
  }
}

pub fn Pose.on(self, track: Track) -> Gesture? {
  match track {
    :lips => @lips
    :tip => @tip
    :back => @back
    :body => @body
    :nose => if @is_nasal { Gesture.nose_open } else { none }
    :voice => if @is_voiced { Gesture.voiced } else { none }
  }
}

fn tightest(gestures: [Gesture], track: Track) -> Gesture? {
  Gesture.all.first_where(gesture => gesture.track == track and gestures.has(gesture))
}

// Each vowel pulls the tongue away from the middle of the mouth, and opposite pulls cancel.
fn blend_vowels(gestures: [Gesture]) -> Gesture? {
  if not gestures.any(gesture => gesture.track == :body) { return none }
  up = gestures.any(gesture => gesture is :high_front | :high_central | :high_back)
  down = gestures.any(gesture => gesture is :low_front | :low_central | :low_back)
  forward = gestures.any(gesture => gesture is :high_front | :mid_front | :low_front)
  backward = gestures.any(gesture => gesture is :high_back | :mid_back | :low_back)
  vowel(up and not down, down and not up, forward and not backward, backward and not forward)
}

table vowel(is_high: Bool, is_low: Bool, is_front: Bool, is_back: Bool) -> Gesture {
  true | _    | true | _    => :high_front
  true | _    | _    | true => :high_back
  true | _    | _    | _    => :high_central
  _    | true | true | _    => :low_front
  _    | true | _    | true => :low_back
  _    | true | _    | _    => :low_central
  _    | _    | true | _    => :mid_front
  _    | _    | _    | true => :mid_back
  _    | _    | _    | _    => :mid_central
}
