// Typing keys into a game. A Session runs the view with no terminal.
import extra/term_ui as ui
import extra/tui { Frame }
import ../app { App }
import ../view

pub fn type_keys(edit state: App, keys: Str, size: (Int, Int) = (80, 24)) -> Frame {
  var session = ui.Session.new(size)
  session.send_keys(keys, uses_alt: false)
  session.render((edit provider) => with ui.View = edit provider { view.show(edit state) })
}
