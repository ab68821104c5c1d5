// Reads the command line and the error rates, and prints the plan or how far it has been followed.
import cli
import io
import system
import ./assay { Assay, Count }
import ./batch { Batch, is_within_share }
import ./comparison
import ./exact { Exact, at_most, whole }
import ./material { Amount }
import ./pipetting
import ./plan { Plan, Request }
import ./probability { Probability }
import ./progress
import ./schedule { Test }
import ./screening { Screening }
import ./screening_rules { are_in_order, fit_material, is_own, pools_are_awaited }
import ./worklist

// Compares simple, nested and grid pooling, and prints a pipetting sheet for the layout with the
// fewest expected tests that meets the limit on misses.
data Options {
  samples: Count,               // how many samples there are
  frequency: Probability,       // the share that's expected to carry the marker, as 0.02 or 2%
  rates: cli.File,              // CSV with the columns pool_size, false_negative and false_positive
  material: Amount,             // how much there is of each sample, in any unit
  portion: Amount = 1,          // how much of a sample one test takes, in that unit
  max_miss_rate: Probability?,  // the largest acceptable share of carriers missed, as 0.05 or 5%
  max_missed: Exact?,           // the largest acceptable expected number of carriers missed
  all: Bool,                    // list every candidate, and not just the best of each kind
  exact: Bool,                  // print every digit of the chosen layout's figures
  worklist: Bool,               // print just the tests that are called for, as CSV to fill in
  results: cli.File?,           // read that CSV filled in, and print the calls or the next worklist
}
  where max_miss_rate is not none or max_missed is not none,
    "--max-miss-rate or --max-missed is needed",
    // Any share of no carriers is none, so every layout would meet the limit.
    max_miss_rate is none or not frequency.value.equals(whole(0)),
    "--max-miss-rate needs a --frequency above 0, however small",
    not worklist or not (all or exact), "--worklist can't be given with --all or --exact",
    results is none or not (all or exact), "--results can't be given with --all or --exact"

Options is cli.Cli {
  samples as "--samples N",
  frequency as "--frequency RATE",
  rates as "--rates FILE",
  material as "--material AMOUNT",
  portion as "--portion AMOUNT",
  max_miss_rate as "--max-miss-rate RATE",
  max_missed as "--max-missed NUMBER",
  results as "--results FILE"
}

type Failure { exit_code: u8, message: Text }

fn read_text(file: cli.File) -> Text {
  io.read_text(file.path()) catch e { fail Failure { exit_code: 2, message: "{e.unquoted()}" } }
}

fn read_assay(file: cli.File) -> Assay {
  text = read_text(file)
  assay.parse(text) catch e { fail Failure { exit_code: 2, message: "{file.text()}: {e}" } }
}

fn read_screening(results: cli.File?, take tests: List<Test>, portions: Int) -> Screening {
  proved require are_in_order(tests), fit_material(tests, portions)
  claim if succeeds { result.logbook.is_for(old tests, portions) }

  file = results else return Screening.start(tests, portions)
  text = read_text(file)
  worklist.parse(text, tests, portions) catch e {
    fail Failure { exit_code: 2, message: "{file.text()}: {e}" }
  }
}

// Whether this many expected misses meet every limit on the command line.
spec fn meets_limits(missed: Exact, options: Options) -> Bool {
  (if options.max_missed is some(most) { at_most(missed, most) })
    and if options.max_miss_rate is some(rate) {
      is_within_share(missed, rate.value, options.frequency.value, options.samples)
    }
}

// The request is for the batch, the material and the limits on the command line. Its own limit
// lets through all that those do, and nothing else.
spec fn is_as_asked(request: Request, options: Options) -> Bool {
  request.batch.samples == options.samples
    and request.batch.frequency == options.frequency
    and request.portions * options.portion.units <= options.material.units
    and options.material.units < (request.portions + 1) * options.portion.units
    and every missed: Exact {
      at_most(missed, request.max_missed) == meets_limits(missed, options)
    }
}

// The stricter of the limits that were given, as an expected number of carriers.
fn max_missed(options: Options, batch: Batch) -> Exact {
  proved require batch.samples == options.samples, batch.frequency == options.frequency
  claim every missed: Exact { at_most(missed, result) == meets_limits(missed, options) }

  by_rate = options.max_miss_rate.map(rate => batch.share_of_carriers(rate.value))
  match (by_rate, options.max_missed) {
    (some(a), some(b)) => if a.is_at_most(b) { a } else { b }
    (some(only), none) | (none, some(only)) => only
    (none, none) => panic("Options requires a limit")
  }
}

fn request_for(options: Options, take assay: Assay) -> Request {
  claim is_as_asked(result, options) and result.batch.assay == old assay

  // A layout that misses a larger share of the carriers than was allowed never gets through.
  claim every share: Exact {
    if options.max_miss_rate is some(rate)
        and result.batch.share_of_carriers(share) returns missed {
      if at_most(missed, result.max_missed) { at_most(share, rate.value) }
    }
  }

  batch = Batch { samples: options.samples, frequency: options.frequency, assay }
  portions = material.portions_in(options.material, options.portion)
  Request { batch, portions, max_missed: max_missed(options, batch) }
}

fn plan_text(options: Options, request: Request, plan: Plan) -> Text {
  var sections: List<Text> = [
    comparison.introduction(request),
    comparison.table_of(request, plan, options.all),
  ]
  if plan.chosen is some(chosen) {
    sections.push(comparison.summary(chosen, options.exact))
    sections.push(pipetting.sheet_text(plan.steps))
  }

  sections.join("\n")
}

fn print(text: Str) {
  io.with_stdout(add => add(text)) catch e {
    fail Failure { exit_code: 3, message: "the output is incomplete: {e}" }
  }
}

fn execute(options: Options) {
  // The plan is made for what was asked, with the rates that were read.
  claim before plan.make(request) {
    is_as_asked(request, options)
      and last read_assay returned assay
      and request.batch.assay == assay
  }

  // The figures and the sheet that get worded are that plan's.
  claim before comparison.summary(chosen, _) {
    last plan.make returned made and made.chosen == chosen
  }

  claim before pipetting.sheet_text(steps) { last plan.make returned made and made.steps == steps }

  // The calls are made by that plan's steps, whose tests are as screening.stet's lemmas require.
  claim before schedule.tests_in(steps) { last plan.make returned made and made.steps == steps }
  claim before progress.report(_, reported) {
    pools_are_awaited(reported.logbook.tests) and every sample: Int {
      reported.logbook.tests.count(test => is_own(test, sample))
        == Int(1 <= sample <= options.samples)
    }
  }

  // Repeats are limited by the material on the command line.
  claim before progress.report(_, reported) {
    reported.logbook.portions == material.portions_in(options.material, options.portion)
  }

  claim before worklist.csv_for(listed) {
    listed.logbook.portions == material.portions_in(options.material, options.portion)
  }

  request = request_for(options, read_assay(options.rates))
  if request.portions == 0 {
    fail Failure { exit_code: 1, message: "--material isn't enough for one --portion" }
  }

  made = plan.make(request)
  if not options.worklist and options.results is none {
    print(plan_text(options, request, made))
  } else if made.chosen is some(chosen) {
    so_far = read_screening(options.results, schedule.tests_in(made.steps), request.portions)
    if options.worklist {
      print(worklist.csv_for(so_far))
    } else {
      print(progress.report(chosen.layout, so_far))
    }
  }

  if made.chosen is none {
    fail Failure { exit_code: 1, message: "no layout meets the limit on misses" }
  }
}

// cli blames the decimal places for any amount that it can't read, even one that's out of range.
fn with_true_reason(take refusal: cli.Error) -> cli.Error {
  name = refusal.name
  if refusal.reason is not :invalid or (name != "--material" and name != "--portion") {
    return refusal
  }

  position = refusal.position else return refusal
  match material.out_of_range(Env.args()[position].trim_prefix("{name}=")) {
    some(:above) => cli.invalid("poolplan", "{name} is too large")
    some(:below) => cli.invalid("poolplan", "{name}: must be more than 0")
    none => refusal
  }
}

fn main() -> u8 {
  options = cli.read<Options>("poolplan", reject_repeats: true) catch e {
    return cli.report(with_true_reason(e))
  }

  execute(options) catch failure {
    return io.report(failure.exit_code, "poolplan: {system.unquoted_line(failure.message)}")
  }

  0
}
