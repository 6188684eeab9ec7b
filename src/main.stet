// villa [PARISH]
//
// Plays one summer of The Villa in the Barley on the terminal.
import cli
import io
import screen_io { ScreenIo }
import terminal
import extra/term_ui as ui
import ./app { App }
import ./view
import ./score

// Spot a buried villa from high ground, and peg out its corners before the harvest.
data Options {
  parish: Int?,  // the number of the parish to play, which is otherwise chosen at random
}

Options is cli.Cli { parish as "PARISH" }

// A parish that's chosen at random has a number that's easy to pass on.
const random_parishes = 99_999

// How long the program has to finish after a signal such as SIGTERM.
const time_to_stop = 5s

// Takes over the terminal, runs the view until it ends, and then puts the terminal back.
fn run_on_screen(edit app: App) -> ui.Ending {
  (ending, received) = terminal.full_screen(time_to_stop, screen => with ScreenIo = screen.io() {
    app.scheme = match ScreenIo.palette() {
      :true_color => :true_color
      :ansi256 => :flat
      else => :letters
    }

    options = ui.Options { uses_mouse: false, uses_alt: false }
    ui.run(edit app, options, (edit draft, edit provider) => with ui.View = edit provider {
      view.show(edit draft)
    })
  })

  // If a signal stopped the program, it exits by that signal once main has returned.
  if received is some(signal) { Signals.exit_with_signal(signal) }
  ending
}

fn main() -> u8 {
  options = cli.read<Options>("villa") catch e { return cli.report(e) }
  var app = App.new(options.parish else (1 + Random.below(random_parishes)))
  ending = run_on_screen(edit app) catch e {
    return io.report(1, "villa: can't use the terminal: {e}")
  }

  if app.game.score() is some(earned) {
    Console.print("Parish {app.game.number}: {earned.total()} of {score.best_total} points")
  }

  match ending {
    :quit => 0
    :interrupted => 130  // as a shell reports Ctrl-C
  }
}
