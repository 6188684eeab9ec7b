// The buried villa. It's a long house with two wings in front and one room behind, inside a
// ditched yard. The dining room is the largest of the three that jut out, and has a mosaic.
//
//            ┌─────┐
//            │rear │
//     ┌────┬─┴─────┴┬─────┐
//     │    │ range  │     │
//     ├────┼────────┼─────┤
//     │left│        │right│
//     └────┘        │     │
//                   └─────┘
import random { Rng }
import ./grid { Heading, Point, Rect }

pub const corner_count = 12
pub const min_corner_gap = 5

const range_depth = 6
const yard_margin = 3

pub type Remains = nothing | wall | floor | mosaic | ditch

// A room's sides are an even number of paces, so that it has a middle square.
type Side = Int where it == 6 or it == 8

data Room { width: Side, length: Side }

const largest_room = Room { width: 8, length: 8 }

const lesser_rooms = [
  Room { width: 6, length: 6 },
  Room { width: 6, length: 8 },
  Room { width: 8, length: 6 },
]

type Jut = left_wing | right_wing | rear

pub type Villa {
  center: Point,
  front: Heading,
  length: Int,
  rear_offset: Int,
  left_wing: Room,
  right_wing: Room,
  rear: Room,
  dining: Jut,
} where 22 <= length <= 26 and min_corner_gap <= rear_offset <= length - rear.width - min_corner_gap

pub fn Villa.generate(edit rng: Rng, center: Point) -> Villa {
  dining = Jut.all[rng.below(Jut.all.size)]
  length = rng.between(22, 26)
  rear = choose_room(edit rng, dining is :rear)
  Villa {
    center,
    front: Heading.all[rng.below(Heading.all.size)],
    length,
    rear_offset: rng.between(min_corner_gap, length - rear.width - min_corner_gap),
    left_wing: choose_room(edit rng, dining is :left_wing),
    right_wing: choose_room(edit rng, dining is :right_wing),
    rear,
    dining,
  }
}

fn choose_room(edit rng: Rng, is_dining: Bool) -> Room {
  if is_dining { largest_room } else { lesser_rooms[rng.below(lesser_rooms.size)] }
}

// The villas that differ from this one only in the size or the place of one room that juts out.
pub fn Villa.near_misses(self) -> List<Villa> {
  var villas = List<Villa>()
  for room in lesser_rooms[..] + [largest_room] {
    villas.push(Villa { ..self, left_wing: room })
    villas.push(Villa { ..self, right_wing: room })
    for rear_offset in min_corner_gap..=@length - room.width - min_corner_gap {
      villas.push(Villa { ..self, rear: room, rear_offset })
    }
  }

  villas.filter(other => other != self)
}

// Finds a square by its paces along the range from the left end, and out from the back wall.
fn Villa.place(self, along: Int, out: Int) -> Point {
  @center
    .plus(@front.rightward().times(along - @length / 2))
    .plus(@front.forward().times(out - range_depth / 2))
}

// The corners of the outline, in order, so that an outside wall joins each to the next.
pub fn Villa.corners(self) -> [Point; corner_count] {
  claim every i in 0..corner_count {
    every j in 0..i { result[i].squares_to(result[j]) >= min_corner_gap }
  }

  rear_end = @rear_offset + @rear.width
  right_start = @length - @right_wing.width
  [
    @place(0, 0),
    @place(@rear_offset, 0),
    @place(@rear_offset, -@rear.length),
    @place(rear_end, -@rear.length),
    @place(rear_end, 0),
    @place(@length, 0),
    @place(@length, range_depth + @right_wing.length),
    @place(right_start, range_depth + @right_wing.length),
    @place(right_start, range_depth),
    @place(@left_wing.width, range_depth),
    @place(@left_wing.width, range_depth + @left_wing.length),
    @place(0, range_depth + @left_wing.length),
  ]
}

fn Villa.room(self, along: Int, out: Int, width: Int, length: Int) -> Rect {
  Rect.between(@place(along, out), @place(along + width, out + length))
}

fn Villa.jutting_room(self, jut: Jut) -> Rect {
  match jut {
    :left_wing => @room(0, range_depth, @left_wing.width, @left_wing.length)
    :right_wing =>
      @room(@length - @right_wing.width, range_depth, @right_wing.width, @right_wing.length)
    :rear => @room(@rear_offset, -@rear.length, @rear.width, @rear.length)
  }
}

// Each room's rectangle includes its walls. The range is divided into four.
fn Villa.rooms(self) -> List<Rect> {
  walls = [0, @left_wing.width, @length / 2, @length - @right_wing.width, @length]
  List.filled_by(4, i => @room(walls[i], 0, walls[i + 1] - walls[i], range_depth))
    + Jut.all.map(jut => @jutting_room(jut))
}

pub fn Villa.dining_room(self) -> Rect { @jutting_room(@dining) }

pub fn Villa.mosaic(self) -> Rect { Rect.around(@dining_room().center(), 1) }

// A ditch runs along the yard's edge.
pub fn Villa.yard(self) -> Rect {
  front_edge = range_depth + max(@left_wing.length, @right_wing.length)
  Rect.between(@place(0, -@rear.length), @place(@length, front_edge)).grown(yard_margin)
}

pub fn Villa.remains_at(self, square: Point) -> Remains {
  yard = @yard()
  if not yard.has(square) { return :nothing }
  if yard.has_on_edge(square) { return :ditch }
  if @mosaic().has(square) { return :mosaic }

  rooms = @rooms()
  if rooms.any(room => room.has_on_edge(square)) { return :wall }
  if rooms.any(room => room.has(square)) { :floor } else { :nothing }
}

// Pegs are scored against squares that really have a wall under them.
pub proof fn corners_are_walls(house: Villa, i: Int) {
  require 0 <= i < corner_count

  claim house.remains_at(house.corners()[i]) is :wall
}
