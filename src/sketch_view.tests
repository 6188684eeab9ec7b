import random
import ./land { Viewpoint }
import ./palette { Scheme }
import ./parish { Parish }
import ./testing/cells { Cells }
import ./testing/games {
  aim_at_corner, playing, with_a_full_notebook, with_first_corner_noted, with_forty_marks,
  with_mark_fixed,
}
import ./testing/lettering { Lettering }
import ./testing/screen { type_keys }
import ./testing/seen { after }

test "the sketch draws each wall dark and each ditch green, north up, around the mark's letter" {
  var state = with_first_corner_noted()
  cells = Cells.of(type_keys(edit state, "s"))
  (column, row) = cells.find('A')

  // The letter covers two pixels, and the mark is in one of them.
  expect [0, 1].any(half => {
    corner = state.crosshair.minus(Point { x: column, y: 2 * (row - 1) + half })
    Rect { left: 0, top: 0, right: 57, bottom: 41 }.squares().all(pixel => {
      color = cells.pixel(pixel.x, pixel.y) else return pixel.x == column and 1 + pixel.y / 2 == row
      match state.game.sketch.get(corner.plus(pixel)) {
        some(:pale) => color is :rgb(0..100, 0..100, 0..100)
        some(:green) => color is :rgb(0..150, 150..=255, 0..150)
        none => color is :rgb(180..=255, 180..=255, 180..=255)
      }
    })
  })

  expect Set.of(state.game.sketch.values()).size == 2
}

// Notes a line through this mark, from the first viewpoint that offers one.
fn note_mark(edit state: App, mark: Point) {
  state.crosshair = mark
  for viewpoint in Viewpoint.all {
    if state.game.find_note(mark) is not none { return }
    state.handle(:climb(viewpoint))
    state.handle(:note_or_draw)
  }
}

// The marks that show in this week and have a line through them.
fn marks_with_lines(site: Parish, week: Int) -> List<Point> {
  grid.all_squares().filter(square => {
    site.week_showing(square) == week
      and Viewpoint.all.any(viewpoint => not site.lines_from(viewpoint, square).is_empty())
  })
}

test "a ring ditch that's noted far from the villa is on the sketch" {
  var state = App { ..with_first_corner_noted(), scheme: :letters }
  corner = state.crosshair
  marks = marks_with_lines(Parish.generate(1), 1)
  note_mark(edit state, marks.max_by(mark => mark.squares_to(corner)) else panic("no marks"))
  expect state.selected == 1

  // It's in the list, and on the drawing.
  page = type_keys(edit state, "s").text().lines()[1..22].join("\n")
  expect page.count("B") == 2
}

test "the chosen letter isn't hidden by a mark that shares its cell" {
  var state = App { ..playing(4), scheme: :letters }
  _ = type_keys(edit state, "wywywy")
  for y in [29, 28] { note_mark(edit state, Point { x: 17, y }) }

  // Both are in the list, but the drawing has room for one.
  page = type_keys(edit state, "s\t").text().lines()[1..22].join("\n")
  expect page.count("A") == 2 and page.count("B") == 1
}

test "with 40 marks, the ditch's row of the sketch has U, V, W and N2, and only whole names" {
  var state = with_forty_marks()
  row = copy type_keys(edit state, "s").text().lines()[15]
  expect row.contains("▀F2H2UJ2V▀W▀N2▀")
}

test "whichever mark is chosen, each name on the sketch is whole and in its place, or left out" {
  set_time_limit(120s)
  var state = App {
    ..with_a_full_notebook(each(1..=3)),
    scheme: each(Scheme.true_color, Scheme.letters),
    page: :sketch,
  }

  walls = state.game.sketch.keys().filter(square => state.game.sketch.get(square) == :pale)
  for _ in 0..state.game.notes.size {
    cells = Cells.of(type_keys(edit state, "\t"))
    corner = sketch_scale.corner_of_page(walls, state.game.notes[state.selected].mark(), 58, 42)
    var wanted = Map<Lettering, Int>()
    for index, note in state.game.notes {
      pixel = note.mark().minus(corner)
      if pixel.x >= 58 { continue }
      name = Lettering {
        text: name_of(index),
        at: Point { x: pixel.x, y: 1 + pixel.y.floor_div(2) },
      }

      group = if index == state.selected { 0 } else if index < 26 { 1 } else { 2 }
      wanted[name] = group * state.game.notes.size - index
    }

    // A name at the paper's edge may run into the margin.
    lettering.check_names(cells, Rect { left: 0, top: 1, right: 59, bottom: 21 }, wanted)
  }
}

test "whichever mark is chosen, all that was sketched around it is on the page" {
  number = each(1..=10)
  site = Parish.generate(number)
  var state = playing(number), rng = random.new(number)
  for week in 1..=5 {
    for mark in rng.sample(marks_with_lines(site, week), 2) { note_mark(edit state, mark) }
    _ = type_keys(edit state, "wy")
  }

  expect state.game.notes.size >= 6
  _ = type_keys(edit state, "s")
  for _ in 0..state.game.notes.size {
    cells = Cells.of(type_keys(edit state, "\t"))
    mark = state.game.notes[state.selected].mark()
    page = Rect { left: 0, top: 0, right: 57, bottom: 41 }

    // The chosen letter covers two pixels, and the mark is in one of them.
    places = page.squares().filter(pixel => {
      cells.at(pixel.x, 1 + pixel.y / 2).style.background == palette.sighted.color()
    })

    expect places.any(place => state.game.sketch.all((square, _) => {
      pixel = place.plus(square.minus(mark))
      square.squares_to(mark) > 7
        or (page.has(pixel) and cells.pixel(pixel.x, pixel.y) != paper_color.color())
    }))
  }
}

test "the sketch fills in as lines are noted, and doesn't show where the player is" {
  expect after("s", :true_color).text.contains("The page is blank")
  var state = App { ..with_mark_fixed(), scheme: :letters }
  screen = type_keys(edit state, "gs").text()
  expect screen.contains("####") and screen.contains("A  two lines") and not screen.contains("@")
}

test "the sketch's line of keys says that 1 to 4 climb, and they do" {
  var state = playing()
  keys = copy type_keys(edit state, aim_at_corner + " s").text().lines()[23]
  expect keys.contains("Tab") and keys.contains("1-4 climb a viewpoint")

  screen = type_keys(edit state, "4").text()
  expect screen.contains("Up Hare Knoll") and screen.contains(" 10:38,")
}
