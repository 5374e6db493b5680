// The command line, and all reading and writing of files.
import cli
import io
import json
import system
import ./entry
import ./lab_time { Time }
import ./report
import ./sheets { BadInput, Batch }
import ./study { Study }
import ./working_hours { WorkingHours, all_hours }

// A run changes no file but by one update, which saves all or nothing.
claim never uses files except [files.read, io.update]
claim before io.update(_, _, _, _) { io.update never called }

// Tracks plastic strips through heat aging, and says which to pull next.
data Options {
  study: cli.File,
  now: Time?,  // use this time, such as "2027-01-08 09:30", in place of the clock's
  working_hours: WorkingHours = all_hours,  // plan within these, such as "Sun-Thu 08:00-16:00"
  command: Command,
}

type Command =
  | add(files: Files)       // add the rows of these CSV files to the study, and print the report
  | withdraw(files: Files)  // take back the rows of these CSV files, which were added by mistake
  | report                  // print which strips to pull next, and each material's lifetime
  | strips                  // list every strip, with the exposure that it has earned

type Files = List<cli.File> where it.size > 0

Options is cli.Cli {
  study as "STUDY",
  now as "--now TIME",
  working_hours as "--working-hours HOURS",
  command as "COMMAND"
}

data DamagedStudy { reason: Text }

data ClockIsBehind { now: Time, latest: Time }

fn decode(saved: [u8], now: Time) -> Study {
  study = json.decode_saved<Study>(saved) catch e { fail DamagedStudy { reason: "{e}" } }
  if study.latest_time() is some(latest) and latest > now { fail ClockIsBehind { now, latest } }
  study
}

fn read_batch(files: [cli.File]) -> Batch {
  var batch = Batch {}
  for file in files { batch.add_file(file.text(), io.read_text(file.path())) }
  batch
}

type Change = add(Batch) | withdraw(Batch)

// Returns a line that says what was done.
fn apply(edit study: Study, change: Change, now: Time) -> Text {
  match change {
    :add(batch) => {
      added = entry.add(edit study, batch, now)
      "Added {added.with_noun("row", "rows")}, and already had {batch.row_count() - added}."
    }
    :withdraw(batch) => "Withdrew {entry.withdraw(edit study, batch).with_noun("row", "rows")}."
  }
}

// Every change is saved here, in one piece, while other runs wait their turn.
fn save_and_report(path: Path, change: Change, now: Time, hours: WorkingHours) -> Text {
  var study = Study.new(), summary = ""
  io.update(path, contents => {
    study = if contents is some(saved) { decode(saved, now) } else { Study.new() }
    summary = apply(edit study, change, now)
    json.encode(study).into_bytes()
  })

  "{summary}\n\n{report.report(study, now, hours)}"
}

fn run(options: Options) -> Text {
  path = options.study.path()
  now = options.now else Time.at(Clock.now()) else panic("the clock is between 1970 and 9999")
  hours = options.working_hours
  match options.command {
    :add(files) => save_and_report(path, :add(read_batch(files)), now, hours)
    :withdraw(files) => save_and_report(path, :withdraw(read_batch(files)), now, hours)
    :report => report.report(decode(io.read(path), now), now, hours)
    :strips => report.strip_list(decode(io.read(path), now), now)
  }
}

fn report_error(exit_code: u8, message: Str) -> u8 {
  io.report(exit_code, "ovens: {system.unquoted_line(message)}")
}

fn main() -> u8 {
  options = cli.read<Options>("ovens") catch e { return cli.report(e) }
  output = run(options) catch e {
    return match e {
      BadInput(bad) => report_error(1, "{bad.message}. Nothing was saved.")
      DamagedStudy(damage) => report_error(2, "{options.study} isn't a study: {damage.reason}")
      ClockIsBehind(clock) =>
        report_error(2, "it's {clock.now}, but the study runs to {clock.latest}")
      io.Error(problem) => report_error(2, problem.unquoted())
    }
  }

  io.with_stdout(print => print(output)) catch e {
    return report_error(3, "the output is incomplete: {e}")
  }

  0
}
