// The command. It reads the arguments and files, and leaves all the deciding to the library.
import cli
import io
import system
import ./aligner
import ./anchors { Anchor, Contradictions, Limits, NoAnchors }
import ./changes { Threshold }
import ./demo
import ./inputs
import ./made_up { Survey }
import ./outputs
import ./report
import ./runs { Run }
import ./units { Reading }
import ./work { Days, Forecast }

// Aligns repeated railway track measurements despite odometer drift.
type Command =
  // compare two runs' CSV files
  | align(earlier: cli.File, new: cli.File, anchors: cli.File, Settings)
  | demo(Demo, Settings)  // make up two runs with a known drift, and compare them

Command is cli.Cli

data Demo {
  seed: Int = 1,                // which made-up track to use
  kilometers: Kilometers = 3,   // how long it is
  true_drift: TrueDrift = 0.3,  // how fast its odometers really drift, in percent
}

Demo is cli.Cli { true_drift as "--true-drift PERCENT" }

// These keep both made-up odometers rising, and within the range of a position.
type Kilometers = Int where demo.shortest_kilometers <= it <= 500_000
type TrueDrift = Decimal(4) where 0 <= it <= 50, "must be from 0 to 50"

type Percent = Decimal(4) where 0 <= it <= 100, "must be from 0 to 100"
type Length = Decimal(3) where 0 <= it <= 1_000_000_000, "must be from 0 to a billion meters"
type MarginLength = Decimal(3) where 0 <= it <= 1000, "must be from 0 to 1,000 meters"

data Settings {
  out: cli.File?,  // also write the results as CSV files in this folder
  drift: Percent = 0.5,  // how far the odometers may drift apart, in percent of the distance
  anchor_tolerance: Length = 1.0,  // how far an anchor may be off
  max_uncertainty: Length?,  // flag a stretch if its match could be off by more than this
  threshold: Threshold = 2.0,  // the least change that counts, in a channel's own unit
  threshold_for: List<(Text, Threshold)>,  // the same, for one channel
  nominal: List<(Text, Reading)>,  // what perfect track reads (default: the earlier run's median)
  design: cli.File?,  // a CSV file of sections, each with its own nominal and limit
  days: Days?,  // the days between the runs, to forecast what will reach its limit
  ahead: Days?,  // how many days to look ahead (default: the same as --days)
  margin: MarginLength = 0.0,  // widen each change and site by this at each end, where there's room
}
  where days is none or design is not none, "--days needs --design",
    ahead is none or days is not none, "--ahead needs --days"

Settings is cli.Cli {
  out as "--out FOLDER"
  drift as "--drift PERCENT"
  anchor_tolerance as "--anchor-tolerance METERS"
  max_uncertainty as "--max-uncertainty METERS"
  threshold as "--threshold AMOUNT"
  threshold_for as "--threshold-for CHANNEL=AMOUNT"
  nominal as "--nominal CHANNEL=AMOUNT"
  design as "--design FILE"
  days as "--days N"
  ahead as "--ahead DAYS"
  margin as "--margin METERS"
}

const anchors_contradict: u8 = 1
const bad_input: u8 = 2
const output_lost: u8 = 3

// Ends the run with a message on standard error.
data Stop { exit_code: u8, message: Text }

fn Settings.options(self) -> aligner.Options {
  aligner.Options {
    limits: Limits { drift: @drift.units, anchor_tolerance: @anchor_tolerance.units },
    max_uncertainty: @max_uncertainty?.units,
    threshold: @threshold,
    thresholds: Map.of_pairs(@threshold_for),
    nominals: Map.of_pairs(@nominal),
    forecast: @days.map(days => Forecast { days, ahead: @ahead else days }),
    margin: @margin.units,
  }
}

fn read_input<T: Owned>(file: cli.File, parse: fn(Str) -> T fails inputs.InvalidInput) -> T {
  text = io.read_text(file.path()) catch e { fail Stop { exit_code: bad_input, message: "{e}" } }
  parse(text) catch e {
    fail Stop { exit_code: bad_input, message: "{file.text()}: {e}" }
  }
}

fn print(text: Str) {
  io.with_stdout(add => add(text)) catch e { fail lost(e) }
}

fn lost(e: io.Error) -> Stop {
  Stop { exit_code: output_lost, message: "the output is incomplete: {e}" }
}

// The files that --out gets.
type Output = mapping | resampled | changes | possible | ambiguous | work

fn Settings.outputs(self) -> List<Output> {
  Output.all.filter(output => output != :work or @design is not none)
}

fn save_outputs(folder: Path, files: [Output], earlier: Run, alignment: aligner.Alignment) {
  io.make_folders(folder)
  for output in files {
    text = match output {
      :mapping => outputs.mapping_text(earlier, alignment)
      :resampled => outputs.resampled_text(earlier, alignment)
      :changes => outputs.changes_text(alignment)
      :possible => outputs.possible_text(alignment)
      :ambiguous => outputs.ambiguous_text(alignment)
      :work => outputs.work_text(alignment)
    }

    io.save("{folder}/{output.name}.csv", text)
  }
}

// The files that the demo adds to those.
type MadeUp = made_up_earlier | made_up_new | made_up_anchors

fn save_made_up(folder: Path, survey: Survey) {
  for file in MadeUp.all {
    text = match file {
      :made_up_earlier => outputs.run_text(survey.earlier)
      :made_up_new => outputs.run_text(survey.new)
      :made_up_anchors => outputs.anchors_text(survey.anchors)
    }

    io.save("{folder}/{file.name}.csv", text)
  }
}

fn refuse_to_overwrite(input: cli.File, folder: Path, names: [Str]) {
  for name in names {
    if io.is_same_file(input.path(), "{folder}/{name}.csv") catch e { fail lost(e) } {
      fail Stop { exit_code: bad_input, message: "--out would overwrite {input.text()}" }
    }
  }
}

fn align(earlier: Run, new: Run, anchors: [Anchor], settings: Settings) -> aligner.Alignment {
  var options = settings.options()
  if settings.design is some(file) {
    options.design = read_input(file, text => inputs.read_design(text, earlier, new))
  }

  aligner.align(earlier, new, anchors, options) catch e {
    fail match e {
      Contradictions(found) => {
        print(report.contradictions(anchors, found.pairs))
        Stop {
          exit_code: anchors_contradict,
          message: "mend or remove the wrong anchors, or raise --drift or --anchor-tolerance",
        }
      }
      NoAnchors(_) => Stop { exit_code: bad_input, message: "at least one anchor is needed" }
      aligner.NoCommonChannel(_) => Stop {
        exit_code: bad_input,
        message: "the runs have no channel of the same name",
      }
      aligner.UnknownChannel(unknown) => Stop {
        exit_code: bad_input,
        message: "the runs don't both have a channel named {unknown.name}",
      }
    }
  }
}

fn report_text(earlier: Run, new: Run, alignment: aligner.Alignment, settings: Settings) -> Text {
  summary = report.summary(earlier, new, alignment)
  if settings.design is none { return summary }
  summary + report.work_list(alignment.work) + report.missing_limits(earlier, alignment.channels)
}

fn compare_files(
  earlier_file: cli.File,
  new_file: cli.File,
  anchors_file: cli.File,
  settings: Settings,
) {
  earlier = read_input(earlier_file, text => inputs.read_run(text))
  new = read_input(new_file, text => inputs.read_run(text))
  anchors = read_input(anchors_file, text => inputs.read_anchors(text))
  alignment = align(earlier, new, anchors, settings)
  if settings.out?.path() is some(folder) {
    names = settings.outputs().map(output => output.name)
    for input in [earlier_file, new_file, anchors_file] {
      refuse_to_overwrite(input, folder, names)
    }

    if settings.design is some(design) { refuse_to_overwrite(design, folder, names) }
    save_outputs(folder, settings.outputs(), earlier, alignment) catch e { fail lost(e) }
  }

  print(report_text(earlier, new, alignment, settings))
}

fn compare_made_up(choice: Demo, settings: Settings) {
  scenario = demo.scenario(choice.seed, choice.kilometers * 1_000_000, choice.true_drift.units)
  survey = scenario.survey()
  alignment = align(survey.earlier, survey.new, survey.anchors, settings)
  if settings.out?.path() is some(folder) {
    names = settings.outputs().map(output => output.name) + MadeUp.all.map(file => file.name)
    if settings.design is some(design) { refuse_to_overwrite(design, folder, names) }
    save_outputs(folder, settings.outputs(), survey.earlier, alignment) catch e { fail lost(e) }
    save_made_up(folder, survey) catch e { fail lost(e) }
  }

  text = report_text(survey.earlier, survey.new, alignment, settings)
  print(text + demo.truth(scenario, alignment))
}

fn run(command: Command) {
  match command {
    :align(earlier, new, anchors, settings) => compare_files(earlier, new, anchors, settings)
    :demo(choice, settings) => compare_made_up(choice, settings)
  }
}

fn main() -> u8 {
  command = cli.read<Command>("railalign") catch e { return cli.report(e) }
  run(command) catch stop {
    return io.report(stop.exit_code, "railalign: {system.unquoted_line(stop.message)}")
  }

  0
}
