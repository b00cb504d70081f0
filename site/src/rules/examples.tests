import ./standard_table { standard_rows }
import ./transcript { spell, transcribe }
import ./word { Percent, blend }

fn said_at(percent: Percent) -> List<Text> {
  examples.map(word => spell(transcribe(blend(word.slides(0), percent), standard_rows, 30)))
}

test "each example's first change goes from its older pronunciation to its newer" {
  expect said_at(0) == ["θunre", "inpar", "bon", "emti", "okto", "auro", "vita", "film", "kamera"]
  expect said_at(100) == ["θundre", "impar", "bõ", "empti", "otːo", "oro", "vida", "filəm", "kamra"]
}
