// The door between the page and the lesson. All that's behind it runs as Wasm, which moves the
// filings several times faster than JavaScript does.
import ./classroom { Classroom, Command }
import ./snapshot { Snapshot }

// It's unique so that the classroom stays in the Wasm, and isn't copied at each call.
pub unique type Engine { room: Classroom }

export fn start() -> Engine { Engine { room: Classroom(scattered: 15_000) } }

export fn advance(edit engine: Engine, commands: List<Command>, steps: Int) -> Snapshot {
  for command in commands { engine.room.obey(command) }
  for _ in 0..steps { engine.room.step() }
  Snapshot.of(engine.room)
}
