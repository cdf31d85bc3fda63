// What drawn lessons are made of. A test that needs some things to happen often has a kind of
// action of its own, beside it.
import ../../arrangements { Arrangement }
import ../../classroom { Classroom, Command, press_print }
import ../../physics/magnet { Magnet }
import ../../rules/paper { Vector, vector }
import ../../tools { Tool }

pub data Place { x: u8, y: u8 }

pub fn Place.on_paper(self) -> Vector { vector(F64(@x) * 1.09, F64(@y) * 0.78) }

pub fn two_shakers(one: Place, other: Place) -> List<Command> {
  [:pick_up(:shaker), :press(0, one.on_paper()), :press(1, other.on_paper())]
}

// The longer pauses outlast a tap, a pour and a sweep.
pub table Pause | steps: Int {
  instant       | 0
  blink         | 1
  moment        | 12
  short         | 42
  long          | 125
  longest       | 300
}

pub const buttons: [Command] = [
  :sweep(:shaker), :sweep(:spray), :pour_back, :new_sheet, :add_magnet(:horseshoe), :next_magnet,
  :demonstrate, :trace, :take_home,
]

// One command, from any of three pupils. They press and drag at places on or near the paper, and
// push the buttons too.
pub type PupilCommand =
  | press(pupil: u8, x: u8, y: u8)
  | grab(pupil: u8, magnet: u8)
  | move(pupil: u8, x: u8, y: u8)
  | lift(pupil: u8)
  | pick_up(Tool)
  | arrange(Arrangement)
  | button(u8)

pub fn command_for(drawn: PupilCommand, magnets: [Magnet]) -> Command {
  match drawn {
    :press(pupil, x, y) => :press(pupil % 3, vector(F64(x), F64(y)) * 1.2 - 10.0)
    :grab(pupil, index) => :press(pupil % 3, magnets.get(index % 4)?.at else paper.center)
    :move(pupil, x, y) => :move(pupil % 3, vector(F64(x), F64(y)) * 1.2 - 10.0)
    :lift(pupil) => :lift(pupil % 3)
    :pick_up(tool) => :pick_up(tool)
    :arrange(arrangement) => :arrange(arrangement.magnets())
    :button(index) => buttons[Int(index) % buttons.size]
  }
}

// Anything that a pupil may do in a long lesson. Most take several commands, which would seldom be
// drawn in a row.
pub type PupilAction =
  | command(PupilCommand)
  | use_tool(pupil: u8, tool: Tool)
  | drag(pupil: u8, magnet: u8, x: i8, y: i8)
  | press_print(u8)
  | nudge(x: i8, y: i8)
  | use_keys(x: i8, y: i8)
  | repeat_key
  | wheel(x: u8, clicks: i8)
  | tap

pub fn button_for(command: Command) -> PupilAction {
  :command(:button(u8(buttons.find(command) else panic("there's no such button"))))
}

pub fn perform(edit room: Classroom, action: PupilAction) {
  hung = room.lesson.stock.hung.size
  match action {
    :command(drawn) => room.obey(command_for(drawn, room.lesson.magnets))
    :use_tool(pupil, tool) => {
      room.obey(:pick_up(tool))
      room.obey(:press(pupil % 3, vector(90.0 + F64(pupil % 3) * 20.0, 80.0)))
    }
    :drag(pupil, index, x, y) => {
      magnets = room.lesson.magnets
      if magnets.is_empty() { return }
      grip = magnets[Int(index) % magnets.size].poles()[0].at
      room.obey(:pick_up(:hand))
      room.obey(:press(pupil % 3, grip))
      room.obey(:move(pupil % 3, paper.center + vector(F64(x), F64(y)) * 2.0))
    }
    :press_print(index) => if hung > 0 { press_print(edit room, Int(index) % hung) }
    :nudge(x, y) => room.obey(:nudge(vector(F64(x), F64(y)), 0.0))
    :use_keys(x, y) => {
      room.obey(:aim(vector(F64(x), F64(y))))
      room.obey(:press_tool)
    }
    :repeat_key => room.obey(:repeat_tool)
    :wheel(x, clicks) => room.obey(:turn_magnet(vector(F64(x), 100.0), F64(clicks) * 0.25))
    :tap => room.obey(:tap(paper.center))
  }
}
