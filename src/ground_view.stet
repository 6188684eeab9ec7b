// The fields around the player, seen on foot. Nothing buried goes into it, so no mark can show.
import extra/tui { Frame, Style }
import ./alignment { Note }
import ./crops { Crop }
import ./game { Game }
import ./grid { Point }
import ./land { Cover, LandmarkKind }
import ./palette { Rgb, Scheme }
import ./parish

// A square is two columns wide, which makes it about as wide as it's tall.
data Tile { text: Str, ink: Rgb, paper: Rgb }

table stalks(crop: Crop) -> [Str; 2] {
  :barley  => ["' ", " '"]
  :peas    => [", ", " ,"]
  :wheat   => ["! ", " !"]
  :oats    => ["; ", " ;"]
  :beet    => ["v ", " v"]
  :pasture => ["  ", " ."]
}

table symbol(kind: LandmarkKind) -> Str {
  :tree     => "♣ "
  :poplar   => "♠ "
  :gatepost => "╥ "
}

pub fn draw(edit frame: Frame, current: Game, note: Note?, scheme: Scheme) {
  (across, down) = (frame.columns / 2, frame.rows)
  corner = current.at.minus(Point { x: across / 2, y: down / 2 })
  for y in 0..down {
    for x in 0..across {
      tile = tile_at(current, note, corner.plus(Point { x, y }), scheme)
      style = Style { color: tile.ink.color(), background: tile.paper.color() }
      frame.put(2 * x, y, tile.text, if scheme.has_color { style } else { palette.plain })
    }
  }
}

fn tile_at(current: Game, note: Note?, square: Point, scheme: Scheme) -> Tile {
  if not square.is_in_parish() {
    text = if palette.speckle(square) < 0.4 { "♣♣" } else { "::" }
    return Tile { text, ink: scheme.color_of(:thicket_leaves), paper: scheme.color_of(:thicket) }
  }

  land = current.land()
  paper = palette.ground_color(current, square, scheme)
  has_peg = current.pegs.has(square)
  if square == current.at {
    return Tile {
      text: if has_peg { "@P" } else { "@ " },
      ink: palette.black,
      paper: palette.white,
    }
  }

  if has_peg {
    return Tile { text: "P ", ink: palette.white, paper: palette.peg }
  }

  if land.viewpoint_at(square) is some(viewpoint) {
    text = if viewpoint.is_tower { "▐▌" } else { "▲ " }
    return Tile { text, ink: palette.black, paper }
  }

  if land.landmark_at(square) is some(landmark) {
    if note is some(sought)
        and sought.lines().any(line => line.near == landmark or line.far == landmark) {
      return Tile { text: symbol(landmark.kind), ink: palette.black, paper: palette.sighted }
    }

    backing = if landmark.kind is :gatepost { paper } else { scheme.color_of(:foliage) }
    return Tile {
      text: symbol(landmark.kind),
      ink: palette.white.toward(paper, 0.2),
      paper: backing,
    }
  }

  cover = land.cover_at(square)
  Tile { text: texture(cover, square), ink: palette.texture_color(cover, paper, scheme), paper }
}

fn texture(cover: Cover, square: Point) -> Str {
  match cover {
    :crop(crop) => stalks(crop)[if palette.speckle(square) < 0.5 { 0 } else { 1 }]
    :hedge => "▒▒"
    :gate => "  "
    :pond => "~~"
    :hill => "^ "
  }
}

// Where the player is, in words.
pub fn whereabouts(current: Game) -> Text {
  land = current.land()
  if current.lookout is some(viewpoint) { return "Up {viewpoint.title}" }
  if land.landmark_at(current.at) is some(landmark) { return "At the {landmark.name}" }
  if land.viewpoint_at(current.at) is some(viewpoint) { return "Below {viewpoint.title}" }
  match land.cover_at(current.at) {
    :crop(crop) => "In the {crop.title}"
    :hedge | :gate => "In a hedge"
    :pond => "Wading in a pond"
    :hill => "On rough grass"
  }
}

// A square looks the same on foot whatever is buried, whatever has been sketched, and whenever a
// storm is still to come.
pub proof fn tiles_hide_marks(a: Game, b: Game, note: Note?, square: Point, scheme: Scheme) {
  require identical(a.land(), b.land()), a.week == b.week, a.at == b.at, a.pegs == b.pegs
  require a.site().storm_by(a.week) == b.site().storm_by(b.week)

  claim if tile_at(a, note, square, scheme) returns one
      and tile_at(b, note, square, scheme) returns other {
    identical(one, other)
  }

  // The weather reaches a tile only through whether its square is damp.
  if square.is_in_parish() {
    parish.damp_hides_the_rest(a.site(), b.site(), square, a.week)
  }
}
