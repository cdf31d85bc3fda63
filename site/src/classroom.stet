// The lesson and the people around it. Everything that they do arrives as a Command.
import ./hands { Hands }
import ./lesson { Lesson }
import ./rules/paper { Vector }
import ./rules/print { Ink }
import ./tools { Tool }

pub type Command =
  | press(pointer: Int, at: Vector)
  | move(pointer: Int, at: Vector)
  | lift(pointer: Int)
  | leave
  | pick_up(Tool)
  | choose_ink(Ink)
  | turn_magnet(near: Vector, angle: F64)

pub type Classroom { pub readonly lesson: Lesson = Lesson(), pub readonly hands: Hands = Hands() }

pub fn Classroom.new(scattered: Int = 0) -> Classroom {
  var room = Classroom {}
  room.lesson.scatter(scattered)
  room
}

pub fn Classroom.obey(edit self, command: Command) {
  match command {
    :press(pointer, at) => @hands.press(edit @lesson, pointer, at)
    :move(pointer, at) => @hands.move(edit @lesson, pointer, at)
    :lift(pointer) => @hands.lift(edit @lesson, pointer)
    :leave => @hands.hover = none
    :pick_up(tool) => @hands.tool = tool
    :choose_ink(ink) => (@hands.tool, @hands.ink) = (:spray, ink)
    :turn_magnet(near, angle) => @lesson.turn_magnet(near, angle)
  }
}

pub fn Classroom.step(edit self) {
  for held in @hands.held() { @lesson.use_tool(held) }
  @lesson.step()
}
