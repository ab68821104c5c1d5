// Reads the files that the options name, and prints the plan or how far it has been followed.
import cli
import io
import system
import ./assay { Assay }
import ./command_line { Options }
import ./comparison
import ./material
import ./pipetting
import ./plan { Plan, Rated, Request }
import ./progress
import ./requests { is_as_asked, request_for }
import ./schedule { Test }
import ./screening { Screening }
import ./screening_rules { are_in_order, fit_material, is_own, pools_are_awaited }
import ./worklist

type Failure { exit_code: u8, message: Text }

fn read_text(file: cli.File) -> Text {
  io.read_text(file.path()) catch e { fail Failure { exit_code: 2, message: "{e.unquoted()}" } }
}

fn read_assay(file: cli.File) -> Assay {
  text = read_text(file)
  assay.parse(text) catch e { fail Failure { exit_code: 2, message: "{file.text()}: {e}" } }
}

fn read_screening(results: cli.File?, take tests: List<Test>, portions: Int) -> Screening {
  proved require are_in_order(tests), fit_material(tests, portions)
  claim if succeeds { result.logbook.is_for(old tests, portions) }

  file = results else return Screening.start(tests, portions)
  text = read_text(file)
  worklist.parse(text, tests, portions) catch e {
    fail Failure { exit_code: 2, message: "{file.text()}: {e}" }
  }
}

fn comparison_text(options: Options, request: Request, plan: Plan) -> Text {
  comparison.introduction(request) + "\n" + comparison.table_of(request, plan, options.all)
}

fn plan_text(options: Options, request: Request, plan: Plan, chosen: Rated) -> Text {
  sections = [
    comparison_text(options, request, plan),
    comparison.summary(chosen, options.exact),
    pipetting.sheet_text(plan.steps),
  ]
  sections.join("\n")
}

fn print(text: Str) {
  io.with_stdout(add => add(text)) catch e {
    fail Failure { exit_code: 3, message: "the output is incomplete: {e}" }
  }
}

fn execute(options: Options) {
  // The plan is made for what was asked, with the rates that were read.
  claim before plan.make(request) {
    is_as_asked(request, options)
      and last read_assay returned assay
      and request.batch.assay == assay
  }

  // The figures and the sheet that get worded are that plan's.
  claim before comparison.summary(chosen, _) {
    last plan.make returned made and made.chosen == chosen
  }

  claim before pipetting.sheet_text(steps) { last plan.make returned made and made.steps == steps }

  // The calls are made by that plan's steps, whose tests are as screening.stet's lemmas require.
  claim before schedule.tests_in(steps) { last plan.make returned made and made.steps == steps }
  claim before progress.report(_, reported) {
    pools_are_awaited(reported.logbook.tests) and every sample: Int {
      reported.logbook.tests.count(test => is_own(test, sample))
        == Int(1 <= sample <= options.samples)
    }
  }

  // Repeats are limited by the material on the command line.
  claim before progress.report(_, reported) {
    reported.logbook.portions == material.portions_in(options.material, options.portion)
  }

  claim before worklist.csv_for(listed) {
    listed.logbook.portions == material.portions_in(options.material, options.portion)
  }

  request = request_for(options, read_assay(options.rates))
  if request.portions == 0 {
    fail Failure { exit_code: 1, message: "--material isn't enough for one --portion" }
  }

  made = plan.make(request)
  chosen = made.chosen else {
    // The table still shows how close each kind of layout came.
    if options.job() is :plan { print(comparison_text(options, request, made)) }
    fail Failure { exit_code: 1, message: "no layout meets the limit on misses" }
  }

  match options.job() {
    :plan => print(plan_text(options, request, made, chosen))
    :worklist => {
      so_far = read_screening(options.results, schedule.tests_in(made.steps), request.portions)
      print(worklist.csv_for(so_far))
    }
    :report => {
      so_far = read_screening(options.results, schedule.tests_in(made.steps), request.portions)
      print(progress.report(chosen.layout, so_far))
    }
  }
}

fn main() -> u8 {
  options = command_line.read() catch e { return cli.report(e) }
  execute(options) catch failure {
    return io.report(failure.exit_code, "poolplan: {system.unquoted_line(failure.message)}")
  }

  0
}
