// A slow model of a technician, who has only the printed sheet and the results by name.
import ./helpers { steps_in }
import ./sheet { Trigger }

pub data Tube { name: Text, samples: List<Int>, is_pool: Bool, trigger: Trigger }

pub data Bench {
  tubes: List<Tube>,
  portions: Int,
  results: Map<Text, Text> = Map(),
  failed: Map<Text, Int> = Map(),
  empty_rows: Set<Text> = Set(),
}

pub fn bench_for(printed_sheet: Str, portions: Int) -> Bench {
  var tubes = List<Tube>()
  for step in steps_in(printed_sheet) {
    trigger = step.trigger
    match step.action {
      :mix(name) => tubes.push(Tube { name, samples: step.samples, is_pool: true, trigger })
      :each_alone => for sample in step.samples {
        tubes.push(Tube { name: "S{sample}", samples: [sample], is_pool: false, trigger })
      }
    }
  }

  Bench { tubes, portions }
}

pub fn Bench.run(edit self, tube: Tube, outcome: Str) {
  @empty_rows.retain(name => name != tube.name)
  if outcome == "failed" { @failed.increment(tube.name) } else { @results[tube.name] = outcome }
}

fn Bench.failures_of(self, tube: Tube) -> Int { @failed.get(tube.name) else 0 }

pub fn Bench.failed_runs(self) -> Int { @failed.values().sum() }

fn Bench.result_of(self, name: Str) -> Text { @results.get(name) else "" }

fn Bench.named_from(self, start: Str) -> List<Tube> {
  @tubes.filter(tube => tube.name.starts_with(start))
}

fn Bench.has_read(self, grid: Str) -> Bool {
  @named_from("{grid}.").all(line => @results.has(line.name))
}

pub fn Bench.is_called_for(self, tube: Tube) -> Bool {
  match tube.trigger {
    :always => true
    :positive(pool) => @result_of(pool) == "positive"
    :pointed_to(grid) => @has_read(grid) and @points_to(grid, tube.samples[0])
  }
}

fn Bench.points_to(self, grid: Str, sample: Int) -> Bool {
  rows = @named_from("{grid}.R").filter(line => @result_of(line.name) == "positive")
  columns = @named_from("{grid}.C").filter(line => @result_of(line.name) == "positive")
  in_row = rows.any(line => line.samples.has(sample))
  in_column = columns.any(line => line.samples.has(sample))
  if rows.is_empty() or columns.is_empty() { in_row or in_column } else { in_row and in_column }
}

fn Bench.unfinished(self) -> List<Tube> {
  @tubes.filter(tube => not @results.has(tube.name) and @is_called_for(tube))
}

// The tests that would be due if material were no object.
pub fn Bench.wanted(self) -> List<Tube> { @unfinished().filter(tube => @failures_of(tube) < 2) }

pub fn Bench.due(self) -> List<Tube> {
  var due = List<Tube>(), planned = self
  for tube in @wanted().sorted_by(tube => not @empty_rows.has(tube.name)) {
    is_repeat = @failed.has(tube.name)
    if tube.samples.all(sample => planned.spare(sample) >= Int(is_repeat)) {
      due.push(tube)
      planned.run(tube, "positive")
    }
  }

  @tubes.filter(tube => due.has(tube))
}

fn Bench.spare(self, sample: Int) -> Int {
  var left = @portions
  for tube in @tubes {
    if not tube.samples.has(sample) { continue }
    runs = @failures_of(tube) + Int(@results.has(tube.name))
    left -= if runs == 0 { 1 } else { runs }
  }

  left
}

fn Bench.is_ruled_out(self, own: Tube) -> Bool {
  if own.trigger is :pointed_to(grid) { return @has_read(grid) and not @is_called_for(own) }
  @tubes.any(tube => tube.samples.has(own.samples[0]) and @result_of(tube.name) == "negative")
}

pub data Calls { carriers: List<Int> = [], clear: List<Int> = [], waiting: List<Int> = [] }

pub fn Bench.calls(self) -> Calls {
  var calls = Calls {}
  for own in @named_from("S") {
    if @result_of(own.name) == "positive" {
      calls.carriers += own.samples
    } else if @result_of(own.name) == "negative" or @is_ruled_out(own) {
      calls.clear += own.samples
    } else {
      calls.waiting += own.samples
    }
  }

  calls
}

pub fn Tube.row(self, outcome: Str) -> Text {
  "{@name},{@samples.map(sample => "{sample}").join(" ")},{outcome}\n"
}

pub fn Bench.with_next_worklist(self) -> Bench {
  Bench { ..self, empty_rows: Set.of(@due().map(tube => tube.name)) }
}

pub fn Bench.worklist(self) -> Text { @with_next_worklist().file() }

pub fn Bench.file(self) -> Text {
  var text = "test,samples,result\n"
  for tube in @tubes {
    text += tube.row("failed").repeat(@failures_of(tube))
    if @results.has(tube.name) or @empty_rows.has(tube.name) {
      text += tube.row(@result_of(tube.name))
    }
  }

  text
}

pub fn Bench.report(self, layout_name: Str) -> Text {
  (calls, wanted, due) = (@calls(), @wanted(), @due())
  stuck = @unfinished().filter(tube => not due.has(tube))
  failed: Text = if @failed.is_empty() { "" } else { ", {@failed_runs()} failed" }
  unexplained = @tubes
    .filter(tube => tube.is_pool and @result_of(tube.name) == "positive")
    .filter(pool => pool.samples.all(sample => calls.clear.has(sample)))
  var lines: List<Text> = [
    "Layout: {layout_name}",
    "Tests: {@results.size} done, {due.size} due{failed}",
    "Carriers: {ranges(calls.carriers)}",
    "Clear: {ranges(calls.clear)}",
    "Waiting: {ranges(calls.waiting)}",
    "Unexplained: {joined(unexplained.map(pool => pool.name))}",
  ]
  lines += due.map(tube => "Due {tube.name}: {ranges(tube.samples)}")
  for tube in stuck {
    cause = if wanted.has(tube) { " (too little material)" } else { "" }
    lines.push("Stuck {tube.name}: {ranges(tube.samples)}{cause}")
  }

  lines.join("\n") + "\n"
}

fn ranges(samples: [Int]) -> Text {
  firsts = samples.filter(sample => not samples.has(sample - 1)).sorted()
  lasts = samples.filter(sample => not samples.has(sample + 1)).sorted()
  var items = List<Text>()
  for i, first in firsts {
    items.push(if first == lasts[i] { "{first}" } else { "{first}-{lasts[i]}" })
  }

  joined(items)
}

fn joined(items: [Text]) -> Text {
  if items.size == 0 { "none" } else { items.join(", ") }
}
