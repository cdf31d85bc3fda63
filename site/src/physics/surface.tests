import ../rules/filing { filing_at }

test "the trembling reaches near places first, and has died everywhere before the tap is dropped" {
  (near, far) = (paper.vector(10.0, 0.0), paper.vector(280.0, 200.0))
  var surface = Surface()
  surface.tap(Vector.zero())
  surface.age(0.1)
  expect surface.tremble_at(near) > 0.9 and surface.tremble_at(far) == 0.0
  surface.age(0.9)
  expect surface.tremble_at(near) == 0.0 and surface.tremble_at(far) > 0.9
  surface.age(0.715)
  expect surface.taps.size == 1 and surface.tremble_at(far) < 0.02
  surface.age(0.01)
  expect surface.taps.is_empty()
}

test "a tap disturbs the paper for one step, and two at once count as one" {
  var surface = Surface()
  surface.age(4.0)
  expect not surface.is_disturbed
  surface.tap(paper.center)
  surface.tap(paper.center)
  expect surface.is_disturbed and surface.taps.size == 1
  surface.age(step_seconds)
  expect not surface.is_disturbed
}

test "a tap frees a filing in the farthest corner before friction begins to grow" {
  var far = filing_at(paper.vector(280.0, 200.0))
  var surface = Surface(), free_steps = 0
  usual = surface.friction_on(far)
  surface.tap(Vector.zero())
  while not far.has_settled() {
    if surface.friction_on(far) < usual / 2.0 { free_steps += 1 }
    surface.age(1.0 / 60.0)
    far.age()
  }

  expect 42 <= free_steps <= 54 and surface.friction_on(far) > usual * 10.0
}
