// Runs the real main on a simulated machine, for the tests in end_to_end/.
import server/scenarios { run_command, write_file }

pub const example_rates: [u8] = embed "../examples/rates.csv"

pub const batch_of_380 = "--samples 380 --frequency 1.5% --rates rates.csv"

// The choice for these is nested pools of 9 > 3.
pub const nested_26 =
  "--samples 26 --frequency 1.5% --rates rates.csv --material 120 --portion 40 --max-miss-rate 4%"

// With three portions or more, the choice is two grids of 7 x 7. The last row has only sample 92.
pub const grids_92 = "--samples 92 --frequency 8% --rates sparse.csv --max-miss-rate 5%"

pub fn with_tool(scene: fn()) {
  files: List<(Str, [u8])> = [
    ("rates.csv", example_rates),
    ("sparse.csv", "pool_size,false_negative,false_positive\n1,0.5%,0.2%\n7,1%,0.3%\n"),
    ("twice.csv", "pool_size,false_negative,false_positive\n4,1%,1%\n4,2%,1%\n"),
    ("typo.csv", "pool_size,false_negative,false_positive\n1,1%,1%\n4,5,1%\n"),
  ]
  scenarios.run(main, autostart: false, files: files, scene)
}

pub fn with_results(results: Str, scene: fn()) {
  with_tool(() => {
    write_file("results.csv", results)
    scene()
  })
}

// What a command that succeeds prints, without the last line's ending.
pub fn output_of(arguments: Str) -> Text {
  command = run_command(arguments)
  expect (command.exit_code, command.stderr) == (0, "")
  expect command.stdout.ends_with("\n")
  command.stdout.trim_suffix("\n")
}

// Returns the first line of the complaint.
pub fn refusal(arguments: Str) -> Text {
  command = run_command(arguments)
  expect (command.exit_code, command.stdout) == (2, "")
  command.stderr.lines()[0]
}

// The name of the layout that a printed plan chooses.
pub fn chosen_in(output: Str) -> Text {
  output.lines().filter_map(line => line.strip_prefix("Chosen: ")).join("")
}

// A file of results for a batch in grids of 7 x 7. `rows` has a word for each of its first rows,
// such as G1.R2=failed, S8=positive or G2.C7= for an empty one. The grids' other lines are
// negative.
pub fn grid_results(samples: assay.Count, rows: Str) -> Text {
  var lines = Map<Text, List<Text>>()
  for at in 0..samples {
    for line in ["R{at % 49 / 7 + 1}", "C{at % 7 + 1}"] {
      lines.get_or_insert("G{at / 49 + 1}.{line}", []).push("{at + 1}")
    }
  }

  others = lines.keys().filter(line => not rows.contains("{line}=")).map(line => " {line}=negative")
  var text: Text = "test,samples,result\n"
  for row in (rows + others.join("")).words() {
    (name, some(outcome)) = row.cut('=') else panic("{row} has no =")
    listed: Text = name.strip_prefix("S") else lines[name].join(" ")
    text.add("{name},{listed},{outcome}\n")
  }

  text
}
