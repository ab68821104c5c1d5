// Words how far a screening has got.
import ./comparison
import ./layout { Layout }
import ./pipetting { ranges_in }
import ./screening { Screening, Status }

pub fn report(layout: Layout, screening: Screening) -> Text {
  var text: Text = """
    Layout: {comparison.layout_name(layout)}
    Tests: {counts_of(screening)}
    Carriers: {listed(ranges_in(screening.samples_called(:carrier)))}
    Clear: {listed(ranges_in(screening.samples_called(:clear)))}
    Waiting: {listed(ranges_in(screening.samples_called(:waiting)))}
    Unexplained: {listed(screening.unexplained())}

    """
  due = screening.positions_where(status => status is :due)
  stuck = screening.positions_where(status => status is :stuck(_))
  for (label, positions) in [("Due", due), ("Stuck", stuck)] {
    for at in positions {
      test = screening.logbook.tests[at]
      remark = remark_on(screening.statuses[at])
      text.add("{label} {test.name()}: {listed(ranges_in(test.samples()))}{remark}\n")
    }
  }

  text
}

fn remark_on(status: Status) -> Str {
  if status is :stuck(:too_little_material) { " (too little material)" } else { "" }
}

fn counts_of(screening: Screening) -> Text {
  done = screening.statuses.count(status => status is :done)
  due = screening.statuses.count(status => status is :due)
  failed: Int = screening.logbook.records.sum(record => record.failures)
  var text = "{done} done, {due} due"
  if failed > 0 { text.add(", {failed} failed") }
  text
}

fn listed(items: [Text]) -> Text {
  if items.is_empty() { "none" } else { items.join(", ") }
}
