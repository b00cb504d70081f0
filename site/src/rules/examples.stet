// Well-known sound changes. Their timings are chosen to illustrate, and aren't measurements.
import ./gestures { Gesture }
import ./names { first_names }
import ./word { Clip, Ms, Span, Word }

pub const examples: List<Word> = [thunder, impar, bon, empty, otto, oro, vida, film, cambra]

fn clip(gesture: Gesture, start: Ms, end: Ms, to: (Ms, Ms)? = none) -> Clip {
  (newer_start, newer_end) = to else (start, end)
  Clip { gesture, spans: [Span { start, end }, Span { start: newer_start, end: newer_end }] }
}

fn chained(gesture: Gesture, times: [(Ms, Ms)]) -> Clip {
  Clip { gesture, spans: times.map(((start, end)) => Span { start, end }) }
}

const thunder = Word {
  title: "thunder",
  note: "Old English þunre had no d. Slide the nose earlier, so that it shuts while the tongue "
    + "tip is still up, and the end of the n turns into one.",
  arrangements: first_names,
  clips: [
    clip(:lips_rounded, 130, 330),
    clip(:tip_on_teeth, 60, 170),
    clip(:tip_closed, 290, 410),
    clip(:tip_trilled, 410, 500),
    clip(:high_back, 130, 330),
    clip(:mid_front, 460, 630),
    clip(:nose_open, 310, 410, to: (265, 365)),
    clip(:voiced, 170, 630),
  ],
}

const impar = Word {
  title: "impar",
  note: "Latin in + pār, “unequal”. The lips close early for the p and cover the n. The tongue "
    + "tip still makes its closure, but nobody can hear it.",
  arrangements: first_names,
  clips: [
    clip(:lips_closed, 280, 380, to: (170, 380)),
    clip(:tip_closed, 170, 280),
    clip(:tip_trilled, 540, 630),
    clip(:high_front, 60, 210),
    clip(:low_central, 340, 560),
    clip(:nose_open, 160, 280),
    clip(:voiced, 60, 280),
    clip(:voiced, 380, 630),
  ],
}

const bon = Word {
  title: "bon",
  note: "In French bon, the nose opens ever earlier while the tongue tip gives up its closure. "
    + "All that’s left of the n is a nasal vowel.",
  arrangements: first_names,
  clips: [
    clip(:lips_closed, 200, 300),
    clip(:lips_rounded, 300, 410, to: (300, 490)),
    clip(:tip_closed, 410, 490, to: (490, 490)),
    clip(:mid_back, 260, 410, to: (260, 490)),
    clip(:nose_open, 400, 490, to: (300, 490)),
    clip(:voiced, 200, 490),
  ],
}

const empty = Word {
  title: "empty",
  note: "Middle English emti. The nose and the voice switch off for the t before the lips have "
    + "parted, which leaves a p behind.",
  arrangements: first_names,
  clips: [
    clip(:lips_closed, 220, 350),
    clip(:tip_closed, 350, 450),
    clip(:mid_front, 80, 260),
    clip(:high_front, 410, 600),
    clip(:nose_open, 205, 350, to: (205, 300)),
    clip(:voiced, 80, 350, to: (80, 300)),
    clip(:voiced, 450, 600),
  ],
}

const otto = Word {
  title: "otto",
  note: "Latin octō, “eight”, became Italian otto. The tongue tip closes earlier and earlier, "
    + "until the k is made entirely behind it.",
  arrangements: first_names,
  clips: [
    clip(:lips_rounded, 80, 220),
    clip(:lips_rounded, 410, 600),
    clip(:tip_closed, 330, 450, to: (220, 450)),
    clip(:back_closed, 220, 330),
    clip(:mid_back, 80, 220),
    clip(:mid_back, 410, 600),
    clip(:voiced, 80, 220),
    clip(:voiced, 450, 600),
  ],
}

const oro = Word {
  title: "oro",
  note: "Latin aurum, “gold”, became Spanish oro. When a and u are made at the same time, the "
    + "tongue settles between them.",
  arrangements: first_names,
  clips: [
    clip(:lips_rounded, 230, 320, to: (130, 320)),
    clip(:lips_rounded, 390, 570),
    clip(:tip_trilled, 320, 420),
    clip(:low_central, 130, 230, to: (130, 320)),
    clip(:high_back, 230, 320, to: (130, 320)),
    clip(:mid_back, 390, 570),
    clip(:voiced, 130, 570),
  ],
}

const vida = Word {
  title: "vida",
  note: "Late Latin vita, “life”, became Old Spanish vida. The voice carries on from one vowel "
    + "to the next, straight through the t.",
  arrangements: first_names,
  clips: [
    clip(:lip_on_teeth, 100, 200),
    clip(:tip_closed, 340, 440),
    clip(:high_front, 160, 380),
    clip(:low_central, 400, 600),
    clip(:voiced, 100, 340, to: (100, 440)),
    clip(:voiced, 440, 600),
  ],
}

const film = Word {
  title: "film",
  note: "In Irish English, film has two syllables. The m comes late, and for a moment the voice"
    + " sounds through an open mouth.",
  arrangements: first_names,
  clips: [
    clip(:lip_on_teeth, 90, 190),
    clip(:lips_closed, 400, 530, to: (460, 590)),
    clip(:tip_lateral, 300, 400),
    clip(:high_front, 160, 330),
    clip(:nose_open, 400, 530, to: (460, 590)),
    clip(:voiced, 190, 530, to: (190, 590)),
  ],
}

const cambra = Word {
  title: "cambra",
  note: "Latin camera, “room”, became Catalan cambra. The order matters: only once the e had gone "
    + "did the m meet the r, where a nose that shuts early leaves a b. If both changes ran at once, "
    + "the b would come while the e was still there.",
  arrangements: ["Latin", "Early Romance", "Catalan"],
  clips: [
    chained(:back_closed, [(40, 130), (40, 130), (40, 130)]),
    chained(:low_central, [(100, 230), (100, 230), (100, 230)]),
    chained(:lips_closed, [(220, 320), (220, 340), (220, 340)]),
    chained(:mid_front, [(300, 400), (340, 340), (340, 340)]),
    chained(:tip_trilled, [(400, 490), (340, 430), (340, 430)]),
    chained(:low_central, [(460, 620), (400, 560), (400, 560)]),
    chained(:nose_open, [(220, 320), (220, 340), (220, 290)]),
    chained(:voiced, [(130, 620), (130, 560), (130, 560)]),
  ],
}
