import random

const heart = Point { x: 40, y: 30 }

fn land_from(seed: Int) -> Land {
  var rng = random.new(seed)
  Land.generate(edit rng, heart)
}

test "the fields around the heart have one of each crop, with barley nearest" {
  fields = land_from(each(0..10)).fields.sorted_by(field => field.center.squared_distance(heart))
  expect fields[0].crop is :barley
  expect Set.of(fields[..Crop.all.size].map(field => field.crop)) == Set.of(Crop.all)
}

test "a hedge always parts two crops" {
  land = land_from(each(0..10))
  for square in Rect { left: 0, top: 0, right: grid.width - 2, bottom: grid.height - 2 }.squares() {
    :crop(crop) = land.cover_at(square) else continue
    for heading in [Heading.east, Heading.south] {
      if land.cover_at(square.plus(heading.forward())) is :crop(next) { expect next == crop }
    }
  }
}

test "no two landmarks share a name or a square, even with many more trees" {
  var land = land_from(each(0..10))
  for square in Rect.around(heart, 4).squares() { land.plant_tree(square) }
  land.plant_tree(heart)

  expect Set.of(land.landmarks.map(landmark => landmark.name)).size == land.landmarks.size
  expect Set.of(land.landmarks.map(landmark => landmark.at)).size == land.landmarks.size
}

test "the ground is damp beside a pond, and dry away from them all" {
  land = land_from(1)
  expect land.dampness_at(land.ponds[0]) == pond_dampness
  for square in grid.all_squares() {
    if land.ponds.all(pond => not pond.is_within(10, square)) {
      expect land.dampness_at(square) == 0
    }
  }
}
