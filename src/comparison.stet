// Words the comparison of the layouts, and the figures of the one that's chosen.
import unicode
import ./batch { Batch }
import ./candidates { Kind }
import ./exact { Exact, whole }
import ./layout { Layout }
import ./plan { Plan, Rated, Request }

const places = 4

pub fn layout_name(layout: Layout) -> Text {
  match layout {
    :pools(sizes) if sizes.is_empty() => "individual tests"
    :pools(sizes) if sizes.size == 1 => "simple pools of {sizes[0]}"
    :pools(sizes) => "nested pools of {sizes.map(size => "{size}").join(" > ")}"
    :grid(rows, columns) => "grids of {rows} x {columns}"
  }
}

// Restates what was asked, so that a slip such as 0.5 for 0.5% is noticed.
pub fn introduction(request: Request) -> Text {
  batch = request.batch
  """
    Samples:   {batch.samples}, at a frequency of {batch.frequency}
    Carriers:  {batch.expected_carriers()} expected, of which at most {request.max_missed} may be missed
    Material:  enough for {request.portions.with_noun("test", "tests")} of each sample

    """
}

// A table of every candidate if `shows_all`, and otherwise of the best of each kind.
pub fn table_of(request: Request, plan: Plan, shows_all: Bool) -> Text {
  var rows: List<List<Text>> = [
    ["Layout", "Portions", "Tests", "Missed", "Miss rate", "False alarms", "Alarm rate"],
  ]
  if shows_all {
    for layout in Kind.all.flat_map(kind => request.candidates(kind)) {
      rows.push(row_for(request.rate(layout), request, plan))
    }
  } else {
    for finalist in plan.finalists { rows.push(row_for(finalist, request, plan)) }
  }

  unicode.format_table(rows, [:left, :right, :right, :right, :right, :right, :right])
    + left_out(request)
}

fn left_out(request: Request) -> Str {
  match request.portions {
    1 => "There isn't enough material to pool. Simple pools take 2 portions, and the others 3.\n"
    2 => "There isn't enough material for nested pools or grids, which take 3 portions.\n"
    else => ""
  }
}

fn row_for(rated: Rated, request: Request, plan: Plan) -> List<Text> {
  forecast = rated.forecast
  var row: List<Text> = [
    layout_name(rated.layout),
    "{rated.layout.portions()}",
    forecast.tests.to_fixed(places),
    forecast.missed.to_fixed(places),
    percent(forecast.missed, request.batch.expected_carriers()),
    forecast.false_alarms.to_fixed(places),
    percent(forecast.false_alarms, expected_clear(request.batch)),
  ]
  if plan.chosen?.layout == rated.layout { row.push("chosen") }
  if not request.accepts(rated) { row.push("misses too many") }
  row
}

fn expected_clear(batch: Batch) -> Exact { whole(batch.samples).minus(batch.expected_carriers()) }

// A share of nothing has no value, and is shown as a dash.
fn percent(part: Exact, total: Exact) -> Text {
  share = part.times_int(100).divided_by(total, places) else return "-"
  "{share.to_fixed(places)}%"
}

// The chosen layout's figures, with all of their digits if `is_exact`.
pub fn summary(chosen: Rated, is_exact: Bool) -> Text {
  """
    Chosen: {layout_name(chosen.layout)}
      expected tests:         {figure(chosen.forecast.tests, is_exact)}
      expected misses:        {figure(chosen.forecast.missed, is_exact)}
      expected false alarms:  {figure(chosen.forecast.false_alarms, is_exact)}

    """
}

fn figure(number: Exact, is_exact: Bool) -> Text {
  if is_exact { number.text() } else { number.to_fixed(places) }
}
