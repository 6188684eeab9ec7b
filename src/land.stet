// The surface of the parish: all that can be seen from the ground. It holds nothing buried.
import random { Rng }
import ./crops { Crop }
import ./grid { Heading, Point, Rect }

const field_columns = 5
const field_rows = 4
const hedgerow_trees = 46
const pond_count = 3
const pond_dampness = 50

// Beyond this many paces, marks are lost in the haze.
pub const sight_range = 50

pub type Cover = crop(Crop) | hedge | gate | pond | hill

pub data Field { center: Point, crop: Crop }

pub type LandmarkKind = tree | poplar | gatepost

pub data Landmark { name: Text, kind: LandmarkKind, at: Point }

// Each viewpoint is at one side of the parish, and faces across it.
pub table Viewpoint | title: Str     | facing: Heading | is_tower: Bool {
  beacon            | "Beacon Hill"  | :south          | false
  windmill          | "Windmill"     | :west           | true
  church            | "Church Tower" | :north          | true
  knoll             | "Hare Knoll"   | :east           | false
}

pub type Land {
  pub readonly fields: List<Field>,
  pub readonly landmarks: List<Landmark> = [],
  ponds: List<Point>,
  // In the order of `Viewpoint.all`.
  viewpoints: List<Point>,
  // For each square.
  covers: List<Cover> = [],
}

pub fn Land.cover_at(self, square: Point) -> Cover { @covers[square.index()] }

pub fn Land.foot_of(self, viewpoint: Viewpoint) -> Point { @viewpoints[Int(viewpoint)] }

pub fn Land.viewpoint_at(self, square: Point) -> Viewpoint? {
  Viewpoint.all.first_where(viewpoint => @foot_of(viewpoint) == square)
}

pub fn Land.landmark_at(self, square: Point) -> read Landmark? {
  @landmarks.first_where(landmark => landmark.at == square)
}

pub fn Land.is_in_sight(self, viewpoint: Viewpoint, square: Point) -> Bool {
  spec east = square.x - @foot_of(viewpoint).x
  spec south = square.y - @foot_of(viewpoint).y
  claim result == (square.is_in_parish() and east * east + south * south <= 50 * 50)

  square.is_in_parish() and @foot_of(viewpoint).is_within(sight_range, square)
}

// The moisture that the nearest pond adds to the soil.
pub fn Land.dampness_at(self, square: Point) -> Int {
  var dampness = 0
  for pond in @ponds {
    dampness = max(dampness, pond_dampness - pond.squared_distance(square) * 3 / 5)
  }

  dampness
}

// The fields nearest to `heart` get one of each crop, starting with barley.
pub fn Land.generate(edit rng: Rng, heart: Point) -> Land {
  viewpoints = place_viewpoints(edit rng)
  var land = Land {
    fields: sow_fields(edit rng, heart),
    ponds: dig_ponds(edit rng, heart),
    viewpoints,
  }

  land.lay_covers(edit rng)
  hedges = grid.all_squares().filter(square => land.cover_at(square) is :hedge)
  for square in rng.sample(hedges, hedgerow_trees) {
    if land.landmarks.all(other => other.at.squares_to(square) > 2) { land.plant_tree(square) }
  }

  land
}

pub fn random_square(edit rng: Rng, margin: Int) -> Point {
  Point {
    x: rng.between(margin, grid.width - 1 - margin),
    y: rng.between(margin, grid.height - 1 - margin),
  }
}

fn place_viewpoints(edit rng: Rng) -> List<Point> {
  Viewpoint.all.map(viewpoint => {
    x = grid.width / 2 + rng.between(-10, 10)
    y = grid.height / 2 + rng.between(-8, 8)
    match viewpoint.facing {
      :south => Point { x, y: 2 }
      :west => Point { x: grid.width - 3, y }
      :north => Point { x, y: grid.height - 3 }
      :east => Point { x: 2, y }
    }
  })
}

fn dig_ponds(edit rng: Rng, heart: Point) -> List<Point> {
  var ponds = List<Point>()
  while ponds.size < pond_count {
    pond = random_square(edit rng, 8)
    if not pond.is_within(12, heart) { ponds.push(pond) }
  }

  ponds
}

fn sow_fields(edit rng: Rng, heart: Point) -> List<Field> {
  centers = List.filled_by(field_columns * field_rows, i => Point {
    x: (2 * (i % field_columns) + 1) * grid.width / (2 * field_columns) + rng.between(-5, 5),
    y: (2 * (i / field_columns) + 1) * grid.height / (2 * field_rows) + rng.between(-5, 5),
  })

  var fields = List<Field>(), rotation = copy Crop.all
  rng.shuffle(edit rotation[1..])
  for i, center in centers.sorted_by(point => point.squared_distance(heart)) {
    if i > 0 and i % rotation.size == 0 { rng.shuffle(edit rotation) }
    fields.push(Field { center, crop: rotation[i % rotation.size] })
  }

  fields
}

// A square belongs to the field whose center is nearest, so hedges run at all angles, unlike walls.
pub fn Land.field_index(self, square: Point) -> Int {
  @fields.find_min_by(field => field.center.squared_distance(square)) else panic("no fields")
}

fn Land.lay_covers(edit self, edit rng: Rng) {
  squares = grid.all_squares()
  owners = squares.map(square => @field_index(square))
  var hedges = Map<(Int, Int), List<Point>>()
  for square in squares {
    owner = owners[square.index()]
    neighbor = [Heading.east, Heading.south]
      .map(heading => square.plus(heading.forward()))
      .filter(next => next.is_in_parish())
      .map(next => owners[next.index()])
      .first_where(other => other != owner)
    if @viewpoints.any(foot => foot.is_within(3, square)) {
      @covers.push(:hill)
    } else if @ponds.any(pond => pond.squared_distance(square) <= 2) {
      @covers.push(:pond)
    } else if neighbor is some(other) {
      @covers.push(:hedge)
      hedges.get_or_insert((min(owner, other), max(owner, other)), []).push(square)
    } else {
      @covers.push(:crop(@fields[owner].crop))
    }
  }

  for _, hedge in hedges {
    if hedge.size >= 9 { @hang_gate(hedge[rng.between(3, hedge.size - 4)]) }
  }
}

const epithets = [
  "white", "mossy", "leaning", "old", "split", "ivied", "crooked", "tall", "squat", "gray",
  "hollow", "burnt", "rook's", "owl's", "parson's", "miller's", "drover's", "witch's", "black",
  "knotty", "lone", "bent", "stout", "widow's", "king's", "tinker's", "scarred", "red", "lovers'",
  "monk's", "wren's", "squire's", "hare's", "bishop's", "fox's", "piper's", "giant's", "smith's",
  "thin", "carved", "beggar's", "abbot's", "badger's", "crow's", "reeve's", "great", "little",
]

// There are 47 epithets, a prime, so each pairing of an epithet and a species is used once before
// any comes round again.
const species = ["oak", "ash", "poplar", "elm", "thorn"]

fn Land.hang_gate(edit self, at: Point) {
  count = @landmarks.count(landmark => landmark.kind is :gatepost)
  @covers[at.index()] = :gate
  @landmarks.push(Landmark { name: "{epithets[count]} gatepost", kind: :gatepost, at })
}

// Does nothing if there's already a landmark there.
pub fn Land.plant_tree(edit self, at: Point) {
  if @landmark_at(at) is not none { return }
  count = @landmarks.count(landmark => landmark.kind is not :gatepost)
  tree = species[count % species.size]
  name = "{epithets[count * 10 % epithets.size]} {tree}"
  @landmarks.push(Landmark { name, kind: if tree == "poplar" { :poplar } else { :tree }, at })
}
