// How the screen is laid out, and what each key does.
import extra/term_ui as ui
import extra/tui { Frame, Key, Style }
import ./app { App, Command }
import ./board_view
import ./crops
import ./game { Game }
import ./gauge_view
import ./grid { Heading }
import ./ground_view
import ./help_view
import ./lookout_view
import ./map_view
import ./palette
import ./results_view
import ./sketch_view

const min_columns = 80
const min_rows = 24

// How far Shift makes one key go.
const stride = 5

// On a screen that's too small, no key reaches the game, since nobody could see what it did.
pub fn show(edit state: App) {
  ui.with_size((columns, rows) => {
    if columns < min_columns or rows < min_rows {
      ui.canvas((edit frame) => ask_for_room(edit frame))
    } else {
      take_keys(edit state)
      ui.canvas((edit frame) => draw(edit frame, state))
    }
  })
}

fn take_keys(edit state: App) {
  ui.intercept_keys(event => {
    // Ctrl-C, Ctrl-L and Ctrl-Z keep their usual meanings.
    :key(key, mods) = event else return false
    if mods.has_ctrl and key is :char('c' | 'l' | 'z') { return false }
    state.handle(if mods.has_ctrl { :other } else { command_for(key, mods.has_shift) })
    if state.has_quit { ui.quit() }
    true
  })
}

table heading_for(key: Key) -> Heading? {
  :up or :char('k') or :char('K')    => :north
  :right or :char('l') or :char('L') => :east
  :down or :char('j') or :char('J')  => :south
  :left or :char('h') or :char('H')  => :west
  else                               => none
}

fn command_for(key: Key, has_shift: Bool) -> Command {
  if heading_for(key) is some(heading) {
    return :move(heading, if has_shift or key is :char('A'..='Z') { stride } else { 1 })
  }

  match key {
    :char('1') => :climb(:beacon)
    :char('2') => :climb(:windmill)
    :char('3') => :climb(:church)
    :char('4') => :climb(:knoll)
    :char('d') => :descend
    :char('z') => :zoom
    :tab => :next
    :char('n') => :pencil_to_mark
    :char(' ') | :enter => :note_or_draw
    :char('x') => :rub_out
    :char('g') => :go
    :char('p') => :peg
    :char('t') => :dig
    :char('m') => :open(:map)
    :char('s') => :open(:sketch)
    :char('b') => :open(:board)
    :char('?') => :open(:help)
    :char('w') => :wait
    :char('q') => :quit
    :char('y') => :yes
    else => :other
  }
}

fn ask_for_room(edit frame: Frame) {
  frame.put(0, 0, "Enlarge the terminal to {min_columns} by {min_rows}.", palette.plain)
  frame.put(0, 1, "To quit, press Ctrl-C.", palette.plain)
}

fn draw(edit frame: Frame, state: App) {
  draw_header(edit frame, state.game)
  var body = Frame.new((frame.columns, frame.rows - 3))
  draw_body(edit body, state)

  frame.put_frame(0, 1, body)
  draw_footer(edit frame, state)
}

fn draw_body(edit frame: Frame, state: App) {
  if state.game.revealed() is some(site) and state.game.score() is some(earned) {
    return results_view.draw(edit frame, state.game, site, earned, state.scheme)
  }

  match (state.page, state.game.lookout) {
    (some(:help), _) => help_view.draw(edit frame)
    (some(:map), _) => map_view.draw(edit frame, state.game, state.scheme)
    (some(:sketch), _) => sketch_view.draw(edit frame, state)
    (some(:board), _) => board_view.draw(edit frame, state.game, state.board, state.scheme)
    (none, some(viewpoint)) => lookout_view.draw(edit frame, state, viewpoint)
    (none, none) => draw_on_foot(edit frame, state)
  }
}

fn draw_on_foot(edit frame: Frame, state: App) {
  split = Size(frame.columns - gauge_view.columns)
  var fields = Frame.new((split, frame.rows)), panel = Frame.new((gauge_view.columns, frame.rows))
  ground_view.draw(edit fields, state.game, state.selected_note(), state.scheme)
  gauge_view.draw(edit panel, state)
  frame.put_frame(0, 0, fields)
  frame.put_frame(split, 0, panel)
}

fn draw_header(edit frame: Frame, current: Game) {
  style = Style { reverse: true }
  now = game.day_start + game.day_minutes - current.minutes_left
  time = "Week {current.week} of {crops.last_week}   {clock(now)}, dusk in {duration(current.minutes_left)} "
  frame.put(0, 0, " ".repeat(frame.columns), style)
  frame.put(1, 0, "Parish {current.number}   {ground_view.whereabouts(current)}", style)
  frame.put(frame.columns - time.size, 0, time, style)
}

fn clock(minutes: Int) -> Text { "{minutes / 60}:{(minutes % 60).zero_pad(2)}" }

fn duration(minutes: Int) -> Text { "{minutes / 60}h{(minutes % 60).zero_pad(2)}" }

fn draw_footer(edit frame: Frame, state: App) {
  if state.question is some(question) {
    prompt = " {question.prompt(state.game)} (y/n) "
    frame.put(0, frame.rows - 2, prompt, Style { ..palette.heading, reverse: true })
  } else {
    frame.put(1, frame.rows - 2, state.message, palette.heading)
  }

  draw_keys(edit frame, frame.rows - 1, key_help(state))
}

// A line that's too long closes up its gaps, and then the keys are bold to set them apart.
fn draw_keys(edit frame: Frame, row: Int, keys: Str) {
  if keys.size < frame.columns { return frame.put(1, row, keys, palette.faint) }
  var column = 1
  for entry in keys.split_text("  ") {
    frame.put(column, row, entry, palette.faint)
    frame.put(column, row, entry.cut(' ').0, Style { bold: true })
    column += entry.size + 1
  }
}

fn key_help(state: App) -> Str {
  if state.game.ending is not none { return "q quit" }
  match (state.page, state.game.lookout) {
    (some(:sketch), _) => "Tab next mark  1-4 climb a viewpoint  any other key closes this page"
    (some(:board), _) => "1-4 climb a viewpoint  m map  s sketch  any other key closes the board"
    (some(_), _) => "1-4 climb a viewpoint  any other key closes this page"
    (none, some(_)) => "arrows aim  z zoom  Space note  Tab line  d down  1-4 climb  w week  ? help"
    (none, none) =>
      "arrows walk  Tab mark  g go  p peg  t trench  m map  s sketch  b board  w week  ? help"
  }
}
