const at_crest = Figure { side: :east, steps_back: 0, planted: balance.all_planted }

test "open sand gets hotter all morning, and never leaves its range" {
  point = Point { x: each(-66, -1, 0, 1, 22, 66), y: each(-8..8) }
  var heat = at_start(point)
  for minute in 1..=noon {
    next = after_minute(heat, point, minute, [])
    expect next > heat
    heat = next
  }
}

test "a footprint is cool, and fades once the foot has gone" {
  point = at_crest.on_dune(Foot.far_front.point())
  var trodden = at_start(point), open = at_start(point)
  for minute in 1..=60 {
    trodden = after_minute(trodden, point, minute, [at_crest])
    open = after_minute(open, point, minute, [])
  }

  expect open - trodden > 1000
  for minute in 61..=100 {
    difference = open - trodden
    trodden = after_minute(trodden, point, minute, [])
    open = after_minute(open, point, minute, [])
    expect open - trodden <= difference
  }

  expect open - trodden < 10
}

test "a lifted foot leaves no print" {
  point = at_crest.on_dune(Foot.far_front.point())
  tiptoe = Figure { ..at_crest, planted: [false, true, false, true] }
  expect after_minute(6000, point, 60, [tiptoe]) == after_minute(6000, point, 60, [])
}

test "a shadow falls west, cools the sand, and shrinks toward noon" {
  across = Point { x: -6, y: 14 }
  expect at_crest.shades(across, 0) and at_crest.shades(across, 70)
  expect not at_crest.shades(across, 90)
  expect not at_crest.shades(Point { x: 22, y: 14 }, each(0, 60, noon))
  expect after_minute(6000, across, 60, [at_crest]) < after_minute(6000, across, 60, [])
}

test "the two sides mirror each other" {
  west = Figure { ..at_crest, side: :west }
  expect at_crest.on_dune(Foot.near_back.point()) == Point { x: 6, y: -14 }
  expect west.on_dune(Foot.near_back.point()) == Point { x: -6, y: -14 }
}
