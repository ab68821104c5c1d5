// Words how far a screening has got.
import ./comparison
import ./layout { Layout }
import ./logbook { max_runs }
import ./pipetting { ranges_in }
import ./screening { Screening, Status }

pub fn report(layout: Layout, screening: Screening) -> Text {
  var text: Text = """
    Layout: {comparison.layout_name(layout)}
    Tests: {counts_of(screening)}
    Carriers: {listed(ranges_in(screening.samples_called(:carrier)))}
    Clear: {listed(ranges_in(screening.samples_called(:clear)))}
    Waiting: {listed(ranges_in(screening.samples_called(:waiting)))}
    Unexplained: {listed(screening.unexplained())}

    """
  for (status, label) in [(Status.due, "Due"), (:stuck, "Stuck")] {
    for at in screening.positions_of(status) {
      test = screening.logbook.tests[at]
      lacks_material = status is :stuck and screening.logbook.records[at].failures < max_runs
      cause = if lacks_material { " (too little material)" } else { "" }
      text.add("{label} {test.name()}: {listed(ranges_in(test.samples()))}{cause}\n")
    }
  }

  text
}

fn counts_of(screening: Screening) -> Text {
  done = screening.statuses.count(status => status is :done)
  due = screening.statuses.count(status => status is :due)
  failed: Int = screening.logbook.records.sum(record => record.failures)
  var text = "{done} done, {due} due"
  if failed > 0 { text.add(", {failed} failed") }
  text
}

fn listed(items: [Text]) -> Text {
  if items.is_empty() { "none" } else { items.join(", ") }
}
