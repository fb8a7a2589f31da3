// benchplan [FILE] [--jobs]
//
// Plans a greenhouse's sowings and bench space on the terminal, or prints the plan's jobs.
import cli
import io
import screen_io { ScreenIo }
import system
import terminal
import zone { Zone }
import extra/term_ui as ui
import ./app { App }
import ./jobs
import ./sheet { Sheet }
import ./storage
import ./view

// Only plans and printouts are written, and a plan only as part of a change.
claim never uses files except [files.read, storage.save, App.print]
claim never uses storage.save except [App.replace_plan]

// Plans sowings and bench space. The plan is kept in FILE, or else in greenhouse.json.
data Options {
  file: cli.File?,
  jobs: Bool,  // print every week's jobs and exit
}

Options is cli.Cli { file as "FILE" }

// How long the program has to finish after a signal such as SIGTERM.
const time_to_stop = 5s

// Takes over the terminal, runs the view until it ends, and then puts the terminal back.
fn run_on_screen(edit app: App, local: Zone) -> ui.Ending {
  (ending, received) = terminal.full_screen(time_to_stop, screen => with ScreenIo = screen.io() {
    ui.run(edit app, (edit draft, edit provider) => with ui.View = edit provider {
      draft.today = local.to_local(Clock.now()).date  // It may be left open for days.
      view.show(edit draft)
    })
  })

  // If a signal stopped the program, it exits by that signal once main has returned.
  if received is some(signal) { Signals.exit_with_signal(signal) }
  ending
}

fn main() -> u8 {
  options = cli.read<Options>("benchplan") catch e { return cli.report(e) }
  path: Path = options.file?.path() else "greenhouse.json"
  saved = storage.load(path) catch e { return io.report(1, "benchplan: can't read the plan: {e}") }
  if options.jobs {
    sheet = saved else return io.report(1, "benchplan: there's no plan in {path.display()}")
    Console.print(jobs.all_pages(sheet).trim_end())
    return 0
  }

  local = zone.local(system.time_zone()) catch e { return io.report(1, "benchplan: {e}") }
  var app = App.new(path, saved else Sheet.empty(), local.to_local(Clock.now()).date)
  ending = run_on_screen(edit app, local) catch e {
    return io.report(1, "benchplan: can't use the terminal: {e}")
  }

  match ending {
    :quit => 0
    :interrupted => 130  // as a shell reports Ctrl-C
  }
}
