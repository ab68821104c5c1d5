// Words how far a screening has got.
import ./comparison
import ./layout { Layout }
import ./pipetting { runs_in }
import ./screening { Screening }

pub fn report(layout: Layout, screening: Screening) -> Text {
  due = screening.tests_that_are(:due)
  var text: Text = """
    Layout: {comparison.layout_name(layout)}
    Tests: {screening.results.count(outcome => outcome is not none)} done, {due.size} due
    Carriers: {listed(runs_in(screening.samples_called(:carrier)))}
    Clear: {listed(runs_in(screening.samples_called(:clear)))}
    Waiting: {listed(runs_in(screening.samples_called(:waiting)))}
    Unexplained: {listed(screening.unexplained())}

    """
  for test in due {
    text.add("Due {test.name()}: {listed(runs_in(test.samples()))}\n")
  }

  text
}

fn listed(items: [Text]) -> Text {
  if items.is_empty() { "none" } else { items.join(", ") }
}
