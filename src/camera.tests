import ./land { Viewpoint }
import ./parish { Parish }

test "wherever the crosshair goes, it's in the picture and on its own square" {
  viewpoint = each(Viewpoint.all)
  zoom = each(Zoom.all)
  foot = Parish.generate(1).land.foot_of(viewpoint)
  for target in grid.all_squares() {
    camera = Camera.aim(foot, viewpoint.facing, target, zoom, 80.0, 38.0)
    (x, y) = camera.project(target)
    expect 0.0 <= x < 80.0 and 0.0 <= y < 38.0
    expect camera.square_at(x, y) == target
  }
}

test "squares in line on the ground are in line in the picture" {
  mark = Point { x: 30, y: 30 }
  camera = Camera.aim(Point { x: 40, y: 61 }, :north, mark, each(Zoom.all), 80.0, 38.0)
  (x0, y0) = camera.project(mark)
  (x1, y1) = camera.project(Point { x: 32, y: 27 })
  (x2, y2) = camera.project(Point { x: 40, y: 15 })
  expect ((x1 - x0) * (y2 - y0) - (y1 - y0) * (x2 - x0)).abs() < 0.000001
}
