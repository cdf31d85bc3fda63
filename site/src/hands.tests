import math { pi }
import ./rules/paper { vector }

// A new lesson has one bar, in the middle of the paper at (140, 100).
fn after_dragging(from: Vector, to: Vector) -> Lesson {
  var lesson = Lesson(), hands = Hands()
  hands.press(edit lesson, 1, from)
  hands.move(edit lesson, 1, to)
  hands.lift(edit lesson, 1)
  hands.move(edit lesson, 1, vector(5.0, 5.0))
  lesson
}

test "a magnet that's held by its middle slides without turning, and the paper isn't tapped" {
  lesson = after_dragging(vector(145.0, 102.0), vector(65.0, 52.0))
  expect lesson.magnets == [Magnet { shape: :bar, at: vector(60.0, 50.0) }]
  expect lesson.surface.taps.is_empty()
}

test "a magnet that's held by its end swings round" {
  held = after_dragging(vector(175.0, 100.0), vector(140.0, 135.0)).magnets[0]
  expect held.angle.is_near(pi / 2.0, 1e-9) and (held.at - paper.center).length() < 1e-9
}

test "a press on bare paper taps it there, and one on the bench does nothing" {
  expect after_dragging(vector(9.0, 8.0), paper.center).surface.taps.map(tap => tap.at)
    == [vector(9.0, 8.0)]
  expect after_dragging(vector(-9.0, 8.0), paper.center).surface.taps.is_empty()
}

test "the keys take a tool from under the pointer, carry it as it works, and keep it on the paper" {
  var lesson = Lesson(), hands = Hands()
  hands.move(edit lesson, 1, vector(20.0, 190.0))
  hands.press_tool()
  expect hands.held() == []

  hands.tool = :spray
  for _ in 0..2 { hands.press_tool() }
  hands.aim(vector(-4.0, 30.0))
  expect hands.held() == [Held { tool: :spray, at: vector(16.0, 200.0), ink: :indigo }]
  hands.lift(edit lesson, keyboard)
  expect hands.held().map(held => held.is_working) == [false]
}

test "one pupil keeps hold of a magnet while a second puts another away and a third grabs at it" {
  var lesson = Lesson(), hands = Hands()
  lesson.magnets.push(Magnet { shape: :bar, at: vector(140.0, 30.0) })
  hands.press(edit lesson, 1, vector(140.0, 30.0))
  hands.press(edit lesson, 2, paper.center)
  hands.press(edit lesson, 3, paper.center)
  hands.move(edit lesson, 2, vector(-5.0, 100.0))
  hands.lift(edit lesson, 2)
  hands.move(edit lesson, 1, vector(100.0, 40.0))
  hands.move(edit lesson, 3, vector(9.0, 9.0))
  expect lesson.magnets == [Magnet { shape: :bar, at: vector(100.0, 40.0) }]
}
