// Everything on the bench, and what can be done with it.
import math { tau }
import random { Rng }
import ./physics/field { Field }
import ./physics/magnet { Magnet }
import ./physics/motion { step_seconds }
import ./physics/surface { Surface }
import ./rules/filing { Filing }
import ./rules/paper { Vector, vector }
import ./rules/stock { Stock }

pub const starting_count = 300_000

pub type Lesson {
  pub magnets: List<Magnet>,
  pub readonly stock: Stock,
  pub readonly field: Field,
  pub readonly surface: Surface = Surface(),
  pub readonly time: F64 = 0.0,
  chance: Rng,
}

pub fn Lesson.new() -> Lesson {
  magnets: List<Magnet> = [Magnet { shape: :bar, at: paper.center }]
  Lesson { magnets, stock: Stock(starting_count), field: Field(magnets), chance: random.new(1) }
}

// Sprinkles filings evenly over the whole sheet.
pub fn Lesson.scatter(edit self, count: Int) {
  for _ in 0..count {
    @drop(vector(@chance.float() * paper.width, @chance.float() * paper.height))
  }
}

// A filing that would miss the paper stays in the shaker.
fn Lesson.drop(edit self, at: Vector) {
  filing = Filing.lying_at(at, paper.direction(@chance.float() * tau), @chance.float()) else return
  @stock.sprinkle(filing)
  @surface.disturb()
}

pub fn Lesson.tap(edit self, at: Vector) { @surface.tap(at) }

pub fn Lesson.turn_magnet(edit self, near: Vector, angle: F64) {
  distances = @magnets.map(one => one.distance_to(near))
  nearest = distances.find_where(distance => distances.all(other => distance <= other)) else return
  @magnets[nearest].angle += angle
}

pub fn Lesson.step(edit self) {
  @time += step_seconds
  if @field.magnets != @magnets {
    @field = Field(@magnets)
    @surface.disturb()
  }

  if @surface.has_settled() { return }
  motion.step(edit @stock, @field, @surface)
  @surface.age(step_seconds)
}
