// Everything on the bench, and what can be done with it.
import math { tau }
import random { Rng }
import ./physics/field { Field }
import ./physics/lattice
import ./physics/magnet { Magnet }
import ./physics/motion { step_seconds }
import ./physics/surface { Surface }
import ./physics/waking { is_near_fresh }
import ./rules/filing { Filing, settles }
import ./rules/paper { Vector, vector }
import ./rules/pencil { adds_only }
import ./rules/print { Ink }
import ./rules/stock {
  Stock, all_obey_friction, all_settle, is_among, leaves_prints_untouched, moves_none, only_draws,
  only_wakes, pictures_stay_owed, prints_only_grow, works_in_place,
}
import ./tools { Held, Tool }

pub const starting_count = 300_000

// More loose filings than this would hide the pattern, and slow the page.
const paper_capacity = 18_000

// In a step, the shaker drops this many filings for each millimeter of its radius.
const sprinkling_rate = 1.5

// Which print was hung, and at what time.
pub data Hanging { number: Int, time: F64 }

pub type Lesson {
  pub magnets: List<Magnet>,
  pub readonly stock: Stock,
  pub readonly field: Field,
  pub readonly surface: Surface = Surface(),
  pub readonly time: F64 = 0.0,
  pub readonly first_hung_at: F64? = none,
  pub readonly last_hung: Hanging? = none,
  chance: Rng,
}
  // The figures are written out, so that a slip in a constant can't carry the claim with it.
  claim @stock.starting_count == 300_000
  claim @stock.loose.size <= 18_000
  claim every method except [finish_picture] {
    prints_only_grow(old @stock, @stock) and pictures_stay_owed(old @stock, @stock)
  }
  claim every method except [take_home, save, finish_picture] {
    identical(@stock.owed, old @stock.owed)
  }
  claim every pub method except [step] { moves_none(old @stock, @stock) }
  // No tool wakes the whole sheet, or takes back the waking of a tap.
  claim every pub method except [step, tap, pour_back] {
    identical(@surface, old @surface) and identical(@field, old @field)
  }
  // While the paper is tipped, a filing can leave it only for the shaker.
  claim every pub method {
    if old @surface.is_tipped() {
      @stock.in_shaker + @stock.loose.size == old @stock.in_shaker + old @stock.loose.size
    }
  }

pub fn Lesson.new() -> Lesson {
  magnets: List<Magnet> = [Magnet { shape: :bar, at: paper.center }]
  Lesson { magnets, stock: Stock(starting_count), field: Field(magnets), chance: random.new(1) }
}

// ## The shaker and the spray

// Sprinkles filings evenly over the whole sheet.
pub fn Lesson.scatter(edit self, count: Int) {
  for _ in 0..count {
    at = vector(@chance.float() * paper.width, @chance.float() * paper.height)
    if @random_filing(at) is some(filing) { @drop(filing) }
  }
}

// How many more filings can fall before the paper is full or the shaker is empty.
pub fn Lesson.sprinkling_limit(self) -> Int {
  min(@stock.in_shaker, paper_capacity - @stock.loose.size)
}

pub fn Lesson.can_sprinkle(self) -> Bool { @sprinkling_limit() > 0 }

// During a pour, the spray would catch filings on their way back to the shaker.
pub fn Lesson.can_use(self, tool: Tool) -> Bool {
  match tool {
    :shaker => @can_sprinkle()
    :spray => not @surface.is_tipped()
    else => true
  }
}

// Uses a tool for one step.
pub fn Lesson.use_tool(edit self, held: Held) {
  claim works_in_place(old @stock, @stock)

  if not held.is_working { return }
  if held.tool == :spray and @can_use(:spray) { @spray_over(held.at, held.radius, held.ink) }
  if held.tool == :shaker {
    for filing in @shakeful(held.at, held.radius) { @drop(filing) }
  }
}

// The filings that one step's shake would land on the paper. They're thickest under the shaker, and
// thin out toward the edge of its reach. Any that would miss the paper stay in the shaker.
pub fn Lesson.shakeful(edit self, at: Vector, radius: F64) -> List<Filing> {
  var filings = List<Filing>()
  for _ in 0..(radius * sprinkling_rate).to_int_clamped() {
    distance = (1.0 - @chance.float().sqrt()).sqrt() * radius
    landing = at + paper.direction(@chance.float() * tau) * distance
    if @random_filing(landing) is some(filing) { filings.push(filing) }
  }

  filings
}

fn Lesson.random_filing(edit self, at: Vector) -> Filing? {
  Filing.lying_at(at, paper.direction(@chance.float() * tau), @chance.float())
}

pub fn Lesson.drop(edit self, filing: Filing) {
  claim if old @stock.in_shaker > 0 and old @stock.loose.size < 18_000 {
    identical(@stock.loose, old @stock.loose + [filing])
  } else {
    identical(self, old self)
  }

  if not @can_sprinkle() { return }
  @stock.sprinkle(filing)
}

// The spray fixes all that's near its middle at once, and takes longer toward its edge.
fn Lesson.spray_over(edit self, at: Vector, radius: F64, ink: Ink) {
  for index in reverse 0..@stock.loose.size {
    nearness = 1.0 - (@stock.loose[index].at - at).length_squared() / (radius * radius)
    if nearness > 0.0 and @chance.float() < nearness * nearness * 2.0 {
      @stock.fix(index, ink, @wetness_at(@stock.loose[index].at))
    }
  }
}

// Filings bristle up in a strong field and catch more ink, so a print fades as the field does.
fn Lesson.wetness_at(self, at: Vector) -> F64 {
  strength = @field.strength_at(lattice.spot_at(at))
  strength / (strength + 0.2)
}

// ## The sheet

pub fn Lesson.tap(edit self, at: Vector) {
  claim @surface.is_disturbed

  @surface.tap(at)
}

pub fn Lesson.pour_back(edit self) {
  claim @surface.is_disturbed

  @surface.tip()
}

// Draws round the magnets, and along their field through each spot. Returns false if that won't
// fit.
pub fn Lesson.trace(edit self, spots: [Vector], ink: Ink) -> Bool {
  claim only_draws(old @stock, @stock) and identical(@magnets, old @magnets)
  claim adds_only(old @stock.sheet.pencil, @stock.sheet.pencil, @magnets, spots, ink)

  @stock.trace(@magnets, spots, ink)
}

pub fn Lesson.hang_sheet(edit self) {
  claim if not old @stock.sheet.is_blank() and old @stock.hung.size < 20 {
    identical(@stock.hung, old @stock.hung + [old @stock.sheet]) and @stock.sheet.is_blank()
  } else {
    identical(self, old self)
  }

  if not @stock.can_hang() { return }
  if @first_hung_at is none { @first_hung_at = @time }
  @last_hung = Hanging { number: @stock.sheet.number, time: @time }
  @stock.hang_sheet()
}

pub fn Lesson.fetch_print(edit self, index: Int) { @stock.fetch_print(index) }

pub fn Lesson.take_home(edit self) { @stock.take_home() }

pub fn Lesson.save(edit self) { @stock.save() }

pub fn Lesson.finish_picture(edit self) { @stock.finish_picture() }

// ## Time

pub fn Lesson.step(edit self) {
  spec begun = (old self).with_step_begun()
  spec wakes_sheet = old @surface.is_disturbed or not (old @field).is_of(old @magnets)

  claim if begun.stock.has_settled() {
    identical(@stock, begun.stock)
  } else {
    forces = motion.forces_on(begun.stock, begun.field, begun.surface)
    all_obey_friction(begun.stock.loose, @stock.loose, forces)
  }

  claim all_settle(begun.stock.loose, @stock.loose) and leaves_prints_untouched(old @stock, @stock)

  // A tap, a pour or a change of the magnets wakes every filing. Otherwise each goes on settling,
  // or lies as it has settled, unless a fresh one has landed near it.
  claim if wakes_sheet {
    every filing in @stock.loose { filing.calm == 1 }
  }

  claim if not wakes_sheet {
    @stock.loose.size == old @stock.loose.size and every i, filing in old @stock.loose {
      is_near_fresh(filing, old @stock.loose) or settles(filing, @stock.loose[i])
    }
  }

  // Nothing that woke them lingers into the next step, unless the paper is still tipped.
  claim @surface.is_disturbed == @surface.is_tipped() and @field.is_of(@magnets)
  claim every filing in @stock.loose { not filing.is_fresh() }

  // A pour lasts until its time is up.
  claim if old @surface.is_tipped() and old @surface.pour_left > step_seconds {
    @surface.slope >= old @surface.slope
      and @surface.pour_left == old @surface.pour_left - step_seconds
  }

  @begin_step()
  @wake_filings()
  if not @stock.has_settled() { motion.step(edit @stock, @field, @surface) }
  @surface.age(step_seconds)
}

spec fn Lesson.with_step_begun(self) -> Lesson {
  var begun = self
  begun.begin_step()
  begun.wake_filings()
  begun
}

// Does the part of a step that comes before any filing moves.
fn Lesson.begin_step(edit self) {
  claim every filing in @stock.loose { is_among(filing, old @stock.loose) }
  claim old @surface.is_tipped() or identical(@stock, old @stock)
  claim if (old @field).is_of(old @magnets) { identical(@surface, old @surface) }

  @time += step_seconds
  if not @field.is_of(@magnets) {
    @field = Field(@magnets)
    @surface.disturb()
  }

  if @surface.is_tipped() { @catch_at_edge() }
}

fn Lesson.wake_filings(edit self) {
  claim only_wakes(old @stock, @stock) and identical(self, Lesson { ..old self, stock: @stock })
  claim if @surface.is_disturbed {
    every filing in @stock.loose { filing.calm == 0 }
  }

  if @surface.is_disturbed { @stock.wake_all() } else { waking.around_fresh(edit @stock) }
}

// The shaker catches each filing that could reach the paper's low edge in this step.
fn Lesson.catch_at_edge(edit self) {
  brink = paper.width - @surface.slope * 2.0 - 1.0
  for index in reverse 0..@stock.loose.size {
    if @stock.loose[index].at.x > brink { @stock.put_back(index) }
  }
}
