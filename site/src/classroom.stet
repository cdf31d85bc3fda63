// The lesson and the people around it. Everything that they do arrives as a Command.
import ./hands { Hands }
import ./lesson { Lesson }
import ./rules/paper { Vector }
import ./rules/print { Ink }
import ./sweep { Sweep }
import ./tools { Held, Tool }

pub type Command =
  | press(pointer: Int, at: Vector)
  | move(pointer: Int, at: Vector)
  | lift(pointer: Int)
  | leave
  | pick_up(Tool)
  | choose_ink(Ink)
  | turn_magnet(near: Vector, angle: F64)
  | tap(at: Vector)
  | sweep(Tool)
  | pour_back

pub type Classroom {
  pub readonly lesson: Lesson = Lesson(),
  pub readonly hands: Hands = Hands(),
  sweep: Sweep? = none,
}

pub fn Classroom.new(scattered: Int = 0) -> Classroom {
  var room = Classroom {}
  room.lesson.scatter(scattered)
  room
}

pub fn Classroom.obey(edit self, command: Command) {
  match command {
    :press(pointer, at) => @hands.press(edit @lesson, pointer, at)
    :move(pointer, at) => @hands.move(edit @lesson, pointer, at)
    :lift(pointer) => @hands.lift(edit @lesson, pointer)
    :leave => @hands.hover = none
    :pick_up(tool) => @hands.tool = tool
    :choose_ink(ink) => (@hands.tool, @hands.ink) = (:spray, ink)
    :turn_magnet(near, angle) => @lesson.turn_magnet(near, angle)
    :tap(at) => @lesson.tap(at)
    :sweep(tool) => @sweep = Sweep { tool, ink: @hands.ink }
    :pour_back => {
      @sweep = none
      @lesson.pour_back()
    }
  }
}

// Every tool that's over the paper.
pub fn Classroom.held(self) -> List<Held> {
  if @sweep?.held() is some(swept) { @hands.held() + [swept] } else { @hands.held() }
}

pub fn Classroom.step(edit self) {
  if edit @sweep is some(sweep) { sweep.step() }
  for held in @held() { @lesson.use_tool(held) }
  @lesson.step()
}
