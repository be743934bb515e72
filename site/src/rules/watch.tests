fn Watch.shine(edit self, lit_count: Int, steps: Int) {
  for _ in 0..steps { @advance(lit_count, false) }
}

// A watch that has reached dawn with this much light.
pub fn finished_with(score: Score) -> Watch {
  Watch { steps: steps_until_dawn, light: 120 * score }
}

test "ten cottages for 3 seconds and four for 2.6 make 40.4, which is shown as 40" {
  var watch = Watch()
  watch.shine(10, 360)
  watch.shine(4, 312)
  expect F64(watch.light) / 120.0 == 40.4 and watch.score() == 40

  // The fraction isn't lost.
  watch.shine(1, 72)
  expect watch.score() == 41
}

test "a village that's lit all night earns 1,200" {
  var watch = Watch()
  expect watch.seconds_left() == 120
  watch.shine(10, 14399)
  expect watch.seconds_left() == 1 and watch.score() == 1199 and not watch.is_over()
  watch.shine(10, 1)
  expect watch.seconds_left() == 0 and watch.score() == 1200 and watch.is_over()
}

test "a watch has just begun for its first five seconds, and never again" {
  var watch = Watch()
  for step in 0..14400 {
    expect watch.has_just_begun() == (step < 600)
    watch.shine(0, 1)
  }
}

test "a total is ranked rounded down" {
  (tenths, title) = each(
    (0, "A dark night"),
    (2999, "A dark night"),
    (3000, "Candle bearer"),
    (5999, "Candle bearer"),
    (6000, "Lamplighter"),
    (7999, "Lamplighter"),
    (8000, "Warden of the Wind"),
    (12000, "Warden of the Wind"),
  )

  expect rank(Watch { steps: steps_until_dawn, light: 12 * tenths }.score()) == title
}

test "the wind changes three times, and each change is announced just five seconds ahead" {
  var watch = Watch(), news = List<(F64, Int, Int?)>()
  while not watch.is_over() {
    (wind, coming) = (watch.wind(), watch.coming_wind())
    watch.shine(0, 1)
    if (watch.wind(), watch.coming_wind()) == (wind, coming) { continue }
    news.push((F64(watch.steps) / 120.0, watch.wind(), watch.coming_wind().map(it => Int(it))))
  }

  expect Watch().wind() == 8 and Watch().coming_wind() is none
  expect news == [
    (25.0, 8, some(12)),
    (30.0, 12, none),
    (55.0, 12, some(4)),
    (60.0, 4, none),
    (85.0, 4, some(15)),
    (90.0, 15, none),
  ]
}
