import ./helpers { batch_of, cells_in }
import ./model
import ./sheet

fn share_text(part: Exact, total: Exact) -> Text {
  share = part.divided_by(total, 6) else return "-"
  "{share.times_int(100).to_fixed(4)}%"
}

// What a layout's row should say, going only by its steps.
fn expected_row(layout: Layout, request: Request, is_chosen: Bool) -> List<Text> {
  batch = request.batch
  steps = sheet.steps_for(layout, batch.samples)
  portions = List.filled_by(batch.samples, i => steps.count(step => step.samples.has(i + 1)))
  expected = model.expected_from(steps, batch)
  var row: List<Text> = [
    layout_name(layout),
    "{portions.max() else panic("there's a sample")}",
    expected.tests.to_fixed(4),
    expected.missed.to_fixed(4),
    share_text(expected.missed, batch.frequency.value.times_int(batch.samples)),
    expected.false_alarms.to_fixed(4),
    share_text(expected.false_alarms, batch.frequency.value.complement().times_int(batch.samples)),
  ]
  if is_chosen { row.push("chosen") }
  if not expected.missed.is_at_most(request.max_missed) { row.push("misses too many") }
  row
}

type Few = Int where 1 <= it <= 12
type Percent = Int where 0 <= it <= 100

test "each row of the table is what to expect from that layout's steps" (
  samples: Few,
  frequency: Percent,
  limit: Few,
) {
  set_time_limit(120s)
  batch = batch_of(samples, "{frequency}%", "1,1%,2%\n3,2%,3%\n12,4%,5%")
  max_missed = batch.expected_carriers().times_int(limit).hundredth()
  request = Request { batch, portions: 4, max_missed }
  made = plan.make(request)
  for shows_all in [false, true] {
    layouts = if shows_all {
      Kind.all.flat_map(kind => request.candidates(kind))
    } else {
      made.finalists.map(finalist => finalist.layout)
    }

    expect table_of(request, made, shows_all).lines()[1..].map(line => cells_in(line))
      == layouts.map(layout => expected_row(layout, request, made.chosen?.layout == layout))
  }
}
