import ./events { Kind, events_at }
import ./lineages { find_lineages }
import ./stages { follow_blend }
import ./standard_table { standard_rows }
import ./word { Percent, Slide }

// The standard table, with a symbol of its own in each cell that was blank.
fn full_rows() -> List<Row> {
  var rows = copy standard_rows
  for at in 0..rows.size {
    for airflow in Airflow.all {
      if rows[at].symbol(airflow).is_empty() {
        rows[at].symbols[Int(airflow)] = "{at}{airflow.name}"
      }
    }
  }

  rows
}

// The map's regions, each as its first step and its times from then on.
fn regions(slides: [Slide], rows: [Row], threshold: Threshold) -> List<(Int, List<(Tick, Tick)>)> {
  find_lineages(follow_blend(slides, rows, threshold))
    .map(lineage => (lineage.first, lineage.places.map(place => (place.start, place.end))))
}

// Lengthening and shortening are left out, since only a symbol takes a length mark.
fn kinds(slides: [Slide], percent: Percent, rows: [Row], threshold: Threshold) -> List<Kind> {
  events_at(slides, percent, rows, threshold)
    .map(event => event.kind)
    .filter(kind => kind is not :lengthens | :shortens)
}

test "blank cells give the same map and the same events as filled ones" (
  slides: [Slide; 5],
  threshold: Threshold,
) {
  (filled, traced) = (full_rows(), regions(slides, standard_rows, threshold))
  expect traced == regions(slides, filled, threshold)

  // These are the steps at which a sound comes or goes.
  for percent in traced.flat_map(((first, places)) => [first, min(first + places.size, 100)]) {
    expect kinds(slides, Percent(percent), standard_rows, threshold)
      == kinds(slides, Percent(percent), filled, threshold)
  }
}
