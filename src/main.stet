// closures FOLDER
//
// Lets the supervisor edit the opening hours of the county whose lists are in FOLDER.
import cli
import io
import screen_io { ScreenIo }
import system
import terminal
import time
import zone
import extra/term_ui as ui
import ./app { App }
import ./exports
import ./folder
import ./plan_file
import ./sample
import ./saving
import ./view

// Only --sample may create the folder. If it has gone, a new one would hide what's saved in it.
claim never uses io.make_folders except [sample.write]

// `saving.export` checks for changed files first, so nothing may go around it.
claim never uses exports.write except [saving.export]

// Previews how library closures move due dates and pickup deadlines.
data Options {
  folder: cli.File,
  date: time.Date?,  // start at this date, in place of today
  sample: Bool,      // first fill a new FOLDER with a made-up county
}

Options is cli.Cli { folder as "FOLDER", date as "--date YYYY-MM-DD" }

// How long the program has to finish after a signal such as SIGTERM.
const time_to_stop = 5s

// Takes over the terminal, runs the view until it ends, and then puts the terminal back.
fn run_on_screen(edit app: App, path: Path) -> ui.Ending {
  (ending, received) = terminal.full_screen(time_to_stop, screen => with ScreenIo = screen.io() {
    ui.run(edit app, (edit draft, edit provider) => with ui.View = edit provider {
      view.show(edit draft, path)
    })
  })

  // If a signal stopped the program, it exits by that signal once main has returned.
  if received is some(signal) { Signals.exit_with_signal(signal) }
  ending
}

fn today() -> time.Date { zone.local(system.time_zone()).to_local(Clock.now()).date }

fn report(code: u8, message: Str) -> u8 {
  io.report(code, "closures: {system.unquoted_line(message)}")
}

fn main() -> u8 {
  options = cli.read<Options>("closures") catch e { return cli.report(e) }
  start = (options.date else today()) catch e { return report(2, "{e}, so give a --date") }
  path = options.folder.path()

  if options.sample {
    day = sample.Today.of(start.day_number()) else return report(2, "no sample fits around {start}")
    sample.write(path, day) catch e { return report(1, "can't write the sample: {e.unquoted()}") }
  }

  // Two copies would overwrite each other's exceptions.
  _lock = io.lock("{path}/", wait: 0s) catch e {
    return report(
      1,
      if e.reason is :busy { "another copy has that folder open" } else { "{e.unquoted()}" },
    )
  }

  county = folder.load(path) catch e { return report(1, e.message) }
  var app = App.new(county, start.day_number())
  saving.save_count(path, edit app)  // The last run may have stopped just after an export.
  ending = run_on_screen(edit app, path) catch e { return report(1, "can't use the terminal: {e}") }

  saving.save_exceptions(path, edit app)
  if app.saving is :failed(reason) {
    Console.print(plan_file.encode(app.branches))
    return report(1, "can't save the exceptions, so they're printed above: {reason}")
  }

  match ending {
    :quit => 0
    :interrupted => 130  // as a shell reports Ctrl-C
  }
}
