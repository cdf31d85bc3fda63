// The lesson and the people around it. Everything that they do arrives as a Command.
import ./arrangements { Glide }
import ./compasses { Compasses }
import ./hands { Hands }
import ./lesson { Lesson }
import ./physics/magnet { Shape }
import ./placing { Layout }
import ./refusals { Refusal }
import ./rules/paper { Vector }
import ./rules/pencil { adds_only }
import ./rules/print { Ink }
import ./rules/stock {
  Stock, moves_none, only_draws, only_moves_prints, only_saves, only_takes_home, pictures_stay_owed,
  prints_only_grow, works_in_place,
}
import ./shelf
import ./sweep { Sweep }
import ./teacher { Teacher }
import ./tools { Held, Tool }

part command_rules

pub type Command =
  | press(pointer: Int, at: Vector)
  | move(pointer: Int, at: Vector)
  | lift(pointer: Int)
  | leave
  | aim(offset: Vector)
  | press_tool
  | repeat_tool
  | pick_up(Tool)
  | choose_ink(Ink)
  | pick_up_ink(Ink)
  | turn_magnet(near: Vector, angle: F64)
  | nudge(offset: Vector, angle: F64)
  | next_magnet
  | tap(at: Vector)
  | sweep(Tool)
  | pour_back
  | new_sheet
  | take_home
  | save
  | fetch_print(index: Size)
  | arrange(Layout)
  | add_magnet(Shape)
  | use_compass
  | take_away_compass
  | put_away_compasses
  | trace
  | demonstrate

// The first of `sweeps` is at work, and any other is waiting for it to finish. `refusal` is the
// latest that the page hasn't yet been told of. `is_key_fresh` says that the key that works the
// tools has been pressed afresh since spraying was last stopped, whichever tool was in hand then.
pub type Classroom {
  pub readonly lesson: Lesson = Lesson(),
  pub readonly hands: Hands = Hands(),
  pub readonly compasses: Compasses = Compasses(),
  pub readonly refusal: Refusal? = none,
  pub readonly teacher: Teacher? = none,
  sweeps: List<Sweep> = [],
  glide: Glide? = none,
  is_key_fresh: Bool = false,
}
  claim @lesson.magnets.size <= 6
  // Prints are permanent, and a picture stays in line until the page says that it has come.
  claim every method except [finish_picture] {
    prints_only_grow(old @lesson.stock, @lesson.stock)
      and pictures_stay_owed(old @lesson.stock, @lesson.stock)
  }
  // Ink is for good, so a spray that was meant for one sheet never runs on over another.
  claim every pub method {
    @lesson.stock.sheet.number == old @lesson.stock.sheet.number or @has_stopped_spraying()
  }

spec fn Classroom.is_spraying(self) -> Bool {
  @hands.is_spraying() or any sweep in @sweeps { sweep.tool == :spray }
}

// No spray is at work or waiting, and a key that's still held down can't start one.
spec fn Classroom.has_stopped_spraying(self) -> Bool { not @is_spraying() and not @is_key_fresh }

// A bare sheet, over one bar.
pub fn Classroom.new() -> Classroom { Classroom {} }

// The first screen, on which the filings have already found their pattern.
pub fn Classroom.prepared(has_teacher: Bool) -> Classroom {
  var room = Classroom {}
  room.lesson.scatter(15_000)
  room.lesson.tap(paper.center)
  for _ in 0..64 { room.step() }
  if has_teacher { room.teacher = Teacher.opening() }
  room
}

// Does what a pupil asks. The teacher stands back for anything but a passing pointer or Save.
pub fn Classroom.obey(edit self, command: Command) {
  claim does_only_its_own_job(command, old @lesson.stock, @lesson.stock)
  claim pictures_disturb_nothing(command, old self, self)
  claim plotting_disturbs_nothing(command, old self, self)
  claim traces_only_what_is_there(command, old self, self)
  claim traces_only_still_magnets(command, old self, self)
  claim sprays_only_when_asked(command, old self, self)
  claim spares_the_sweeps(command, old self, self)
  claim lifting_lets_go(command, self)
  claim gives_a_pour_its_time(command, old self, self)

  is_passing = command is :move(_, _) | :lift(_) | :leave | :save
  if not is_passing and @teacher is not none {
    @teacher = none
    @stop_spraying()
  }

  @carry_out(command)
}

fn Classroom.carry_out(edit self, command: Command) {
  // The teacher's commands come here without passing through `obey`. So the rules about prints,
  // sprays and sweeps are claimed again, and bind the teacher too.
  claim does_only_its_own_job(command, old @lesson.stock, @lesson.stock)
  claim @lesson.stock.sheet.number == old @lesson.stock.sheet.number or @has_stopped_spraying()
  claim sprays_only_when_asked(command, old self, self)
  claim every sweep in old @sweeps { is_spared(sweep, command, old self, self) }

  sheet_number = @lesson.stock.sheet.number
  match command {
    :press(pointer, at) => @press(pointer, at)
    :move(pointer, at) => {
      @hands.move(edit @lesson, pointer, at)
      @compasses.drag(pointer, at)
    }
    :lift(pointer) => @lift(pointer)
    :leave => @hands.hover = none
    :aim(offset) => @hands.aim(offset)
    :press_tool => {
      @is_key_fresh = true
      @press_tool()
    }
    :repeat_tool => if @hands.tool != :spray or @is_key_fresh { @press_tool() }
    :pick_up(tool) => @hands.tool = tool
    :choose_ink(ink) => @hands.ink = ink
    // The ink is the pencil's too, so someone who's plotting keeps the Compass.
    :pick_up_ink(ink) => {
      @hands.ink = ink
      if @hands.tool != :compass { @hands.tool = :spray }
    }
    :turn_magnet(near, angle) => placing.turn_nearest(edit @lesson.magnets, near, angle)
    :nudge(offset, angle) => placing.nudge_top(edit @lesson.magnets, offset, angle)
    :next_magnet => {
      @hands.let_go_of_magnets(edit @lesson)
      placing.bring_up_next(edit @lesson.magnets)
    }
    :tap(at) => @lesson.tap(at)
    :sweep(tool) => if @sweeps.all(sweep => sweep.tool != tool) {
      @sweeps.push(Sweep(tool, @hands.ink))
    }
    :use_compass => {
      @hands.tool = :compass
      @press_tool()
    }
    :take_away_compass => @compasses.take_away(@hands.aimed_at())
    :put_away_compasses => @compasses.put_away()
    :trace => if @trace() is some(refusal) { @refusal = refusal }
    :demonstrate => (@teacher, @hands.tool) = (Teacher.taking_over(), :hand)
    :new_sheet => @lesson.hang_sheet()
    :take_home => @lesson.take_home()
    :save => @lesson.save()
    // The row may have closed up since the page last showed it.
    :fetch_print(index) => if index < @lesson.stock.hung.size { @lesson.fetch_print(index) }
    :arrange(magnets) => @glide_to(magnets)
    :add_magnet(shape) => {
      while @glide is not none { @step_glide() }
      placing.add(edit @lesson.magnets, shape)
    }
    :pour_back => {
      @sweeps.clear()
      @lesson.pour_back()
    }
  }

  if command is :demonstrate or @lesson.stock.sheet.number != sheet_number { @stop_spraying() }
}

fn Classroom.stop_spraying(edit self) {
  @sweeps.retain(sweep => sweep.tool != :spray)
  @hands.stop_spraying()
  @is_key_fresh = false
}

pub fn Classroom.forget_refusal(edit self) { @refusal = none }

pub fn Classroom.finish_picture(edit self) { @lesson.finish_picture() }

// Whether a press here is meant for a compass that's already down.
pub fn Classroom.reaches_compass(self, at: Vector) -> Bool {
  @hands.tool is :hand | :compass and @compasses.covers(at)
}

// A compass lies over everything else, so a press goes to that first.
fn Classroom.press(edit self, pointer: Int, at: Vector) {
  claim only_moves_prints(old @lesson.stock, @lesson.stock)

  @lift(pointer)
  if @reaches_compass(at) {
    @compasses.take_hold(pointer, at)
  } else if shelf.print_at(at, @lesson.stock.hung.size) is some(index) {
    @lesson.fetch_print(index)
  } else if @hands.tool == :compass {
    @set_down_compass(at)
    @compasses.take_hold(pointer, at)
  } else {
    @press_bench(pointer, at)
  }
}

fn Classroom.lift(edit self, pointer: Int) {
  @hands.lift(edit @lesson, pointer)
  @compasses.let_go(pointer)
}

// The keys set a compass down where they're aimed, and don't keep hold of it.
fn Classroom.press_tool(edit self) {
  if @hands.tool == :compass { @set_down_compass(@hands.take_aim()) } else { @hands.press_tool() }
}

fn Classroom.set_down_compass(edit self, at: Vector) {
  if not paper.holds(at) or @compasses.covers(at) { return }
  if not @compasses.set_down(at) { @refusal = :no_compass_left }
}

// Returns the reason, if it draws nothing.
fn Classroom.trace(edit self) -> Refusal? {
  if @glide is not none { return :magnets_gliding }
  if @lesson.magnets.is_empty() { return :no_magnets }
  drawn = @lesson.stock.sheet.pencil.drawings.size
  if not @lesson.trace(@compasses.places(), @hands.ink) { return :sheet_full }
  if @lesson.stock.sheet.pencil.drawings.size == drawn { :nothing_new } else { none }
}

// Catching a magnet in mid-glide stops them all, and others that are off the paper are put away.
fn Classroom.press_bench(edit self, pointer: Int, at: Vector) {
  proved require @hands.tool != :compass
  claim only_moves_prints(old @lesson.stock, @lesson.stock)

  @hands.press(edit @lesson, pointer, at)
  if @glide is not none and @hands.has_magnet() {
    @glide = none
    @hands.put_away_strays(edit @lesson)
  }
}

fn Classroom.glide_to(edit self, goal: Layout) {
  @hands.let_go_of_magnets(edit @lesson)
  @glide = Glide(@lesson.magnets.filter(one => paper.holds(one.at)), goal)
}

fn Classroom.step_glide(edit self) {
  if edit @glide is some(glide) { @lesson.magnets = glide.step() }
  if @glide?.is_over() == true { @glide = none }
}

// Every tool that's over the paper.
pub fn Classroom.held(self) -> List<Held> {
  @hands.held() + [@sweeps.first()?.held(), @teacher?.held()].filter_map(held => held)
}

pub fn Classroom.step(edit self) {
  // The teacher and the tools move no filing. One step of the lesson does, and nothing follows it.
  claim before Lesson.step(lesson) { moves_none(old @lesson.stock, lesson.stock) }
  claim Lesson.step.calls.size == 1
  claim every Lesson.step(lesson) returned _ { identical(@lesson, lesson) }

  // With no teacher, no spray starts by itself. Nor does a held key ever become fresh again.
  claim (old self).is_spraying() or old @teacher is not none or not @is_spraying()
  claim old @is_key_fresh or not @is_key_fresh

  // The teacher never traces, saves or takes a print home, and leaves the compasses where they are.
  claim Lesson.trace never called
  claim identical(@lesson.stock.owed, old @lesson.stock.owed)
  claim identical(@compasses.places(), old @compasses.places())

  cued = if edit @teacher is some(teacher) { teacher.step(@lesson) } else { none }
  if cued is some(command) { @carry_out(command) }
  @step_glide()
  @compasses.swing(@lesson.magnets)
  @use_tools()
  @lesson.step()
}

fn Classroom.use_tools(edit self) {
  claim works_in_place(old @lesson.stock, @lesson.stock)
  claim (old self).is_spraying() or not @is_spraying()
  claim @is_key_fresh == old @is_key_fresh
  claim identical(@hands, old @hands) and every sweep in @sweeps {
    any earlier in old @sweeps { earlier.tool == sweep.tool }
  }

  for held in @hands.held() { @lesson.use_tool(held) }
  if @sweeps.is_empty() { return }
  @sweeps[0].step(edit @lesson)
  if @sweeps[0].is_over() { _ = @sweeps.remove(0) }
}
