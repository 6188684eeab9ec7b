// The sketch's scale, which the board has too. A square is one pixel, and north is up.
import ./game
import ./grid { Point, Rect }

// The square at the top left of a page of this many pixels. The walls are in the middle, unless
// the page has to slide to take in what's around the chosen square.
pub fn corner_of_page(walls: [Point], chosen: Point, width: Int, height: Int) -> Point {
  center = Rect.enclosing(walls)?.center() else chosen
  needed = Rect.around(chosen, game.sketch_reach)
  Point {
    x: (center.x - width / 2).clamp(needed.right - width + 1, needed.left),
    y: (center.y - height / 2).clamp(needed.bottom - height + 1, needed.top),
  }
}
