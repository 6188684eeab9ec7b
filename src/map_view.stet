// The parish map, with a legend of when each crop shows and how far each viewpoint is.
import extra/tui { Frame, Style }
import ./crops { Crop }
import ./game { Game }
import ./grid { Point }
import ./land { Viewpoint }
import ./map_names
import ./palette { Rgb, Scheme }
import ./picture { Picture, Pixel }
import ./wording

// This includes the margins on both sides of the map.
const legend_columns = 37

pub fn draw(edit frame: Frame, current: Game, scheme: Scheme) {
  is_roomy = frame.columns >= grid.width + legend_columns and frame.rows > grid.height / 2
  shrink = if is_roomy { 1 } else { 2 }
  land = current.land()
  var canvas = Picture.new(grid.width / shrink, grid.height / shrink / 2, palette.black)
  for square in grid.all_squares().sorted_by(each => land.cover_at(each) is not :crop(_)) {
    cover = land.cover_at(square)
    color = palette.ground_color(current, square, scheme)
    ink = if cover is :crop(_) { picture.Ink.blank } else { picture.cover_ink(cover) }
    canvas.set(square.x / shrink, square.y / shrink, Pixel { color, ink })
  }

  canvas.paint(edit frame, 1, 1, scheme)
  pins = pins_for(current)
  for name in map_names.lay_out(land, shrink, pins.map(pin => map_names.cell_of(pin.at, shrink))) {
    paper = palette.crop_color(name.crop, current.week, scheme)
    frame.put(1 + name.start.x, 1 + name.start.y, name.crop.title, palette.black_on(paper))
  }

  for pin in pins {
    cell = map_names.cell_of(pin.at, shrink)
    frame.put(1 + cell.x, 1 + cell.y, pin.letter, palette.black_on(pin.paper))
  }

  draw_legend(edit frame, canvas.width + 3, current, scheme)
}

data Pin { at: Point, letter: Text, paper: Rgb }

// Where two share a cell, the later one shows.
fn pins_for(current: Game) -> List<Pin> {
  var pins = current.pegs.map(peg => Pin { at: peg, letter: "P", paper: palette.peg })
  for i, viewpoint in Viewpoint.all {
    pins.push(Pin {
      at: current.land().foot_of(viewpoint),
      letter: "{i + 1}",
      paper: palette.sighted,
    })
  }

  pins.push(Pin { at: current.at, letter: "@", paper: palette.white })
  pins
}

fn draw_legend(edit frame: Frame, column: Int, current: Game, scheme: Scheme) {
  frame.put(column, 1, "When marks show", palette.heading)
  for i, crop in Crop.all {
    when = if crop.week is some(week) { "week {week}" } else { "never" }
    style = if crop.week == current.week { palette.good } else { palette.plain }
    frame.put(column, 2 + i, "  ", palette.black_on(palette.crop_color(crop, current.week, scheme)))
    frame.put(column + 3, 2 + i, "{crop.title.pad_end(9)}{when}", style)
  }

  frame.put(column, 8, "Damp ground near ponds hides them.", palette.faint)
  frame.put(column, 10, "Viewpoints", palette.heading)
  for i, viewpoint in Viewpoint.all {
    frame.put(column, 11 + i, wording.viewpoint_line(current, viewpoint), palette.plain)
  }
}
