const pivot = Vector { y: 10 * meter }

test "a dropped body is falling at 9.81 m/s after a second" {
  var body = Body { at: pivot }
  for _ in 0..50 { body = body.stepped(Vector {}) }
  expect body.velocity.scaled(50, 1) == Vector { y: -9_810_000 }
}

// A 6 m pendulum let go at 60° has a period of 2π √(6 / 9.81) × 1.0732, which is 5.27 s.
test "a flyer on a bar swings as a pendulum does, and comes back as high" {
  start = Vector { x: -5_196_152, y: 7 * meter }
  var body = Body { at: start }
  var path: List<Vector> = [start]
  for _ in 0..300 {
    body = body.stepped(grip_push(body, pivot, 6 * meter))
    expect (body.at.minus(pivot).length() - 6 * meter).abs() < centimeter / 10
    path.push(body.at)
  }

  back = path[100..].min_by(at => at.x) else panic("there's no path")
  expect path.find(back) == 263
  expect back.minus(start).length() < centimeter
}

test "an empty bar stays on its circle" {
  var bar = Body { at: Vector { x: 4 * meter, y: 7 * meter } }
  for _ in 0..300 {
    bar = bar.stepped(trapeze_push(bar, pivot, 5 * meter))
    expect (bar.at.minus(pivot).length() - 5 * meter).abs() < centimeter / 10
  }
}

test "the net stops a fall from any height well above the floor, at under 10 g" {
  var body = Body { at: Vector { y: each(21..=100) * 10 * centimeter } }
  for _ in 0..250 {
    push = net_push(body)
    body = body.stepped(push)
    expect push.length() < 10 * gravity and body.at.y > 50 * centimeter
  }

  expect (body.at.y - 175 * centimeter).abs() < centimeter
}

// No perch is as high as 10 m, so nobody can be going faster than a swing from there makes them.
test "the net stops a flyer who is flung sideways from any height, at under 10 g" {
  height = each(21..=100) * 10 * centimeter
  speed = (2 * gravity * (10 * meter - height)).isqrt()
  var body = Body { at: Vector { y: height }, velocity: Vector { x: each(-1, 1) * speed } }
  for _ in 0..250 {
    push = net_push(body)
    body = body.stepped(push)
    expect push.length() < 10 * gravity and body.at.y > 50 * centimeter
  }

  expect (body.at.y - 175 * centimeter).abs() < centimeter
  expect body.velocity.length() * instants_per_second < centimeter
}
