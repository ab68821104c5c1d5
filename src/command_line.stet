// The options, and why a command line is refused.
import cli
import ./assay { Count }
import ./exact as numbers { Exact }
import ./material as amounts { Amount }
import ./probability { Probability }

// Compares simple, nested and grid pooling, and prints a pipetting sheet for the layout with the
// fewest expected tests that meets the limit on misses.
pub data Options {
  samples: Count,               // how many samples there are
  frequency: Probability,       // the share that's expected to carry the marker, as 0.02 or 2%
  rates: cli.File,              // CSV with the columns pool_size, false_negative and false_positive
  material: Amount,             // how much there is of each sample, in any unit
  portion: Amount = 1,          // how much of a sample one test takes, in that unit
  max_miss_rate: Probability?,  // the largest acceptable share of carriers missed, as 0.05 or 5%
  max_missed: Exact?,           // the largest acceptable expected number of carriers missed
  all: Bool,                    // list every candidate, and not just the best of each kind
  exact: Bool,                  // print every digit of the chosen layout's figures
  worklist: Bool,               // print just the tests that are called for, as CSV to fill in
  results: cli.File?,           // read that CSV filled in, and print the calls or the next worklist
}
  where max_miss_rate is not none or max_missed is not none,
    "--max-miss-rate or --max-missed is needed",
    // Any share of no carriers is none, so every layout would meet the limit.
    max_miss_rate is none or not frequency.value.equals(numbers.whole(0)),
    "--max-miss-rate needs a --frequency above 0, however small",
    not worklist or not (all or exact), "--worklist can't be given with --all or --exact",
    results is none or not (all or exact), "--results can't be given with --all or --exact"

Options is cli.Cli {
  samples as "--samples N",
  frequency as "--frequency RATE",
  rates as "--rates FILE",
  material as "--material AMOUNT",
  portion as "--portion AMOUNT",
  max_miss_rate as "--max-miss-rate RATE",
  max_missed as "--max-missed NUMBER",
  results as "--results FILE"
}

// What the command prints.
pub type Job = plan | worklist | report

pub fn Options.job(self) -> Job {
  if @worklist { :worklist } else if @results is not none { :report } else { :plan }
}

pub fn read() -> Options {
  cli.read<Options>("poolplan", reject_repeats: true) catch refusal {
    fail refusal_for_range(refusal) else refusal
  }
}

// cli blames the decimal places for any amount that it can't read, so this gives the true reason
// for one that's out of range. cli's refusal has the argument's position, but not its text.
fn refusal_for_range(refusal: cli.Error) -> cli.Error? {
  name = refusal.name
  if refusal.reason is not :invalid or (name != "--material" and name != "--portion") {
    return none
  }

  amount = Env.args()[try refusal.position].trim_prefix("{name}=")
  match try amounts.out_of_range(amount) {
    :above => cli.invalid("poolplan", "{name} is too large")
    :below => cli.invalid("poolplan", "{name}: must be more than 0")
  }
}
