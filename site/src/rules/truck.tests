fn run(
  edit truck: Truck,
  seconds: F64,
  handling: Handling = Handling {},
  road: Road = :bazaar,
) -> List<Pose> {
  var poses = List<Pose>()
  while F64(poses.size) * tick < seconds {
    truck.step(handling, road)
    poses.push(truck.body())
  }

  poses
}

test "a truck that's left alone stands level on every road" {
  var truck = Truck()
  expect run(edit truck, 1.0, road: each(Road.all)).all(pose => pose == Pose {})
}

test "a pressed truck sinks, bounces when it's let go, and comes to an exact stop" {
  var truck = Truck()
  _ = run(edit truck, 3.0, Handling { press: 40.0 })
  expect truck.body() == Pose { shift: point(0.0, 40.0) }

  heights = run(edit truck, 10.0).map(pose => pose.shift.y)
  expect (heights.min() else 0.0) < -25.0
  rises = List.filled_by(heights.size - 1, i => heights[i] >= -5.0 and heights[i + 1] < -5.0)
  expect rises.count(it => it) >= 3
  expect truck.body() == Pose {}
}

test "the side that's pressed sinks further" {
  var truck = Truck()
  _ = run(edit truck, 3.0, Handling { press: 40.0, press_x: half_track })
  expect (truck.body().place(point(half_track, ground_y)).y - ground_y).is_near(56.0, 0.1)
  expect (truck.body().place(point(-half_track, ground_y)).y - ground_y).is_near(24.0, 0.1)
}

test "a wheel that's dragged into a rut leans the truck that way" {
  var truck = Truck()

  // This puts the right wheel at 464, in the middle of the second rut.
  _ = run(edit truck, 12.0, Handling { toward: 174.0 }, :track)
  expect truck.axle(:track).lean.is_near(34.0 / 580.0, 1e-9)
  expect truck.body().lean.is_near(34.0 / 580.0, 1e-9)
}

test "the truck can't be dragged off the road or pressed through it" {
  var truck = Truck()
  _ = run(edit truck, 5.0, Handling { press: 1e6, toward: -1e6 }, :highway)
  expect truck.x() == -farthest and truck.body().shift.y <= deepest_press + Road.highway.depth
}
