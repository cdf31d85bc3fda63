// What the page needs to know about a lesson in order to draw one frame.
import shading { Vec2, vec2 }
import ./lesson { Lesson }
import ./physics/magnet { Magnet }
import ./rules/filing { Filing }

pub data Snapshot { magnets: List<Magnet>, slivers: List<Sliver> }

// A filing as the GPU takes it. The record is flat because thousands are copied for each frame.
pub data Sliver { x: F32, y: F32, tip_x: F32, tip_y: F32, grain: F32 }

pub fn Snapshot.of(lesson: Lesson) -> Snapshot {
  Snapshot { magnets: lesson.magnets, slivers: lesson.stock.loose.map(sliver_of) }
}

fn sliver_of(filing: Filing) -> Sliver {
  (at, tip) = (filing.at.to_f32(), (filing.north_tip() - filing.at).to_f32())
  Sliver { x: at.x, y: at.y, tip_x: tip.x, tip_y: tip.y, grain: F32(filing.grain) }
}

pub fn Sliver.middle(self) -> Vec2 { vec2(@x, @y) }

// The way from its middle to its north tip.
pub fn Sliver.to_tip(self) -> Vec2 { vec2(@tip_x, @tip_y) }
