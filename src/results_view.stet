// The end of the summer: the real plan under the player's pegs, what the trench found, and the
// score.
import extra/tui { Frame, Style }
import ./game { Game }
import ./grid { Point, Rect }
import ./palette { Rgb, Scheme, hex }
import ./parish { Parish }
import ./picture { Picture, Pixel, cell_of }
import ./score { Score }
import ./villa { Remains }

const plan_columns = 38

// The trench is drawn with this many pixels to a pace.
const detail = 6

// A dolphin in a border, three paces square.
const mosaic = [
  "kkkkkkkkkkkkkkkkkk",
  "kryryryryryryryryk",
  "ky..............rk",
  "kr......b.......yk",
  "ky.....bb.......rk",
  "kr...bbbbbb.....yk",
  "ky..bbbbbbbbb...rk",
  "kr.bb.bbbbbbbb..yk",
  "kybbbbssssbbbb..rk",
  "kr..ssb....sbbb.yk",
  "ky.....b....sbb.rk",
  "kr...........bb.yk",
  "ky..........bbbbrk",
  "kr.........bb..byk",
  "ky..s...s.......rk",
  "kr.s.s.s.s.s.s..yk",
  "kyryryryryryryryrk",
  "kkkkkkkkkkkkkkkkkk",
]

table tessera(letter: u8) -> Pixel {
  'k'  => Pixel { color: hex(0x2a2622), ink: :pale_mark }
  'r'  => Pixel { color: hex(0xb04228), ink: :line }
  'y'  => Pixel { color: hex(0xe0b040), ink: :line }
  'b'  => Pixel { color: hex(0x28588c), ink: :building }
  's'  => Pixel { color: hex(0x78aac8), ink: :water }
  else => Pixel { color: hex(0xf0e8d4), ink: :blank }
}

fn pixel_of(remains: Remains, scheme: Scheme) -> Pixel {
  match remains {
    :nothing => Pixel { color: scheme.color_of(:soil), ink: :blank }
    :wall => Pixel { color: hex(0xe0d8c0), ink: :pale_mark }
    :floor => Pixel { color: hex(0xa8745c), ink: :crop }
    :mosaic => Pixel { color: hex(0x28588c), ink: :building }
    :ditch => Pixel { color: hex(0x46331f), ink: :green_mark }
  }
}

pub fn draw(edit frame: Frame, current: Game, site: Parish, earned: Score, scheme: Scheme) {
  draw_plan(edit frame, current, site, earned, scheme)
  column = plan_columns + 3
  frame.put(column, 1, headline(earned), palette.heading)
  for i, line in tally(earned) { frame.put(column, 3 + i, line, palette.plain) }
  frame.put(
    column,
    7,
    "{earned.total()} of {score.best_total} points: {rank(earned.total())}",
    palette.good,
  )

  :dug(center) = current.ending else return
  frame.put(column, 9, "Your trench", palette.faint)
  trench_picture(site, center, scheme).paint(edit frame, column, 10, scheme)
}

fn headline(earned: Score) -> Str {
  if earned.finds.is_empty() { return "The combines came, and nothing was dug." }
  if earned.finds.all(found => found is :mosaic) { return "A dolphin, whole, after 1,700 years!" }
  if earned.finds.has(:mosaic) { return "Part of a mosaic runs under the edge!" }
  if earned.finds.has(:wall) { return "Roman walling, but no mosaic." }
  if earned.finds.has(:floor) { return "A plain Roman floor, but no mosaic." }
  if earned.finds.has(:ditch) { "Only the silt of an old ditch." } else { "Nothing but soil." }
}

fn tally(earned: Score) -> List<Text> {
  exact = earned.corners.count(points => points == score.exact_peg_points)
  missed = earned.corners.count(points => points == 0)
  [
    "{exact} exact (✓), {earned.corners.size - exact - missed} near (~), {missed} missed (?)",
    "Corners {"{earned.for_pegs()}".pad_start(4)}",
    "Trench  {"{earned.for_trench()}".pad_start(4)}",
  ]
}

table rank(total: Int) -> Str {
  ..100    => "Rambler"
  100..350 => "Field walker"
  350..650 => "Antiquary"
  650..900 => "Surveyor"
  else     => "County archaeologist"
}

fn draw_plan(edit frame: Frame, current: Game, site: Parish, earned: Score, scheme: Scheme) {
  var canvas = Picture.new(plan_columns, frame.rows, palette.black)
  corner = site.villa.yard().center().minus(Point { x: canvas.width / 2, y: canvas.height / 2 })
  for y in 0..canvas.height {
    for x in 0..canvas.width {
      square = corner.plus(Point { x, y })
      var pixel = pixel_of(site.remains_at(square), scheme)
      if current.ending is some(:dug(center)) and score.trench_at(center).has(square) {
        pixel = Pixel { color: pixel.color.toward(palette.sighted, 0.6), ink: :line }
      }

      // This shows only where the corner's sign has had to move.
      if site.villa.corners().find(square) is some(i) {
        pixel.color = corner_sign(earned.corners[i]).1
      }

      canvas.set(
        x,
        y,
        if current.pegs.has(square) { Pixel { color: palette.peg, ink: :post } } else { pixel },
      )
    }
  }

  canvas.paint(edit frame, 1, 0, scheme)
  pegs = current.pegs.map(peg => peg.minus(corner))
  corners = site.villa.corners().map(square => square.minus(corner))
  for i, cell in place_signs(corners, pegs, frame.rows) {
    (sign, paper) = corner_sign(earned.corners[i])
    frame.put(1 + cell.x, cell.y, sign, palette.black_on(paper))
  }
}

// The cell for each corner's sign. A cell is two pixels high, so where the other one has a peg, the
// sign moves to the nearest free cell, which is usually on the far side of the corner.
fn place_signs(corners: [Point], pegs: [Point], rows: Int) -> List<Point> {
  plan = Rect { left: 0, top: 0, right: plan_columns - 1, bottom: 2 * rows - 1 }
  peg_cells = pegs.map(peg => cell_of(peg))
  var cells = corners.map(corner => cell_of(corner))
  for i, corner in corners {
    if not pegs.any(peg => peg != corner and cell_of(peg) == cells[i]) { continue }
    nearest = plan.squares()
      .filter(pixel => not cells.has(cell_of(pixel)) and not peg_cells.has(cell_of(pixel)))
      .min_by(pixel => (pixel.squared_distance(corner), (pixel.x - corner.x).abs()))
    cells[i] = cell_of(nearest else panic("the plan is full"))
  }

  cells
}

fn corner_sign(points: Int) -> (Str, Rgb) {
  if points == score.exact_peg_points { return ("✓", hex(0x60d060)) }
  if points > 0 { ("~", hex(0xf0d040)) } else { ("?", palette.white) }
}

fn trench_picture(site: Parish, center: Point, scheme: Scheme) -> Picture {
  (trench, panel) = (score.trench_at(center), site.villa.mosaic())
  var canvas = Picture.new(3 * detail, 3 * detail / 2, palette.black)
  for y in 0..canvas.height {
    for x in 0..canvas.width {
      square = Point { x: trench.left + x / detail, y: trench.top + y / detail }
      found = site.remains_at(square)
      pixel = if found is :mosaic {
        row = mosaic[(square.y - panel.top) * detail + y % detail]
        tessera(row[(square.x - panel.left) * detail + x % detail])
      } else {
        bare = pixel_of(found, scheme)
        Pixel { ..bare, color: scheme.shade(bare.color, 0.25 * palette.speckle(Point { x, y })) }
      }

      canvas.set(x, y, pixel)
    }
  }

  canvas
}
