import ./examples { examples }
import ./standard_table { standard_rows }
import ./transcript { spell }

test "an arrangement is the end of the change that led to it" {
  expect [0, 1, 100, 101, 200, 500].map(step => (Place.of(step).change, Place.of(step).percent))
    == [(0, 0), (0, 1), (0, 100), (1, 1), (1, 100), (4, 100)]
}

test "cambra loses its e before it gains its b" {
  links = follow_chain(examples[8], standard_rows, 30)
  expect links.map(link => link.stages.map(it => "{it.spelling} {it.first}-{it.last}").join(", "))
    == ["kamera 0-62, kamra 63-100", "kamra 0-59, kambra 60-100"]
  steps = join_steps(links)
  expect steps.size == 201
  expect [62, 63, 100, 159, 160].map(step => spell(steps[step]))
    == ["kamera", "kamra", "kamra", "kamra", "kambra"]
}
