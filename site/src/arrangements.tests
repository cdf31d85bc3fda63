test "a glide moves smoothly, and ends with just the magnets that were asked for" {
  (from, to, end) = (each(Arrangement.all), each(Arrangement.all), vector(40.0, 0.0))
  var glide = Glide(from.magnets(), to.magnets())
  var before = glide.step()
  while not glide.is_over() {
    now = glide.step()
    for k, one in now {
      expect (one.to_paper(end) - before[k].to_paper(end)).length() < 6.0
    }

    before = now
  }

  expect before == to.magnets()
}

// Whether each of these is well clear of the paper, or has one of the others like it close by.
fn have_matches(magnets: [Magnet], others: [Magnet]) -> Bool {
  magnets.all(one => {
    one.at.y > 290.0
      or others.any(other => other.shape == one.shape and (other.at - one.at).length() < 12.0)
  })
}

test "from a crowded bench, no magnet appears or vanishes near the paper" {
  (bars, to) = (each(0..=6), each(Arrangement.all))
  var before = List.filled_by(6, k => {
    if k < bars { bar(F64(k) * 20.0, -90.0, 0.0) } else { horseshoe(F64(k) * 20.0, -90.0, 0.0) }
  })

  var glide = Glide(before, to.magnets())
  while not glide.is_over() {
    now = glide.step()
    expect have_matches(before, now) and have_matches(now, before)
    before = now
  }

  expect before == to.magnets()
}
