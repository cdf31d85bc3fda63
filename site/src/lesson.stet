// Everything on the bench.
import ./physics/magnet { Magnet }
import ./rules/paper

pub type Lesson { pub magnets: List<Magnet> }

pub fn Lesson.new() -> Lesson {
  Lesson { magnets: [Magnet { shape: :bar, at: paper.center }] }
}
