// The door between the page and the lesson. All that's behind it runs as Wasm, which moves the
// filings several times faster than JavaScript does.
import ./classroom { Classroom, Command }
import ./snapshot { Snapshot }
import ./stains { Stains }

// It's unique so that the classroom stays in the Wasm, and isn't copied at each call.
pub unique type Engine { room: Classroom }

export fn start() -> Engine { Engine { room: Classroom(scattered: 15_000) } }

export fn advance(edit engine: Engine, commands: List<Command>, steps: Int) -> Snapshot {
  for command in commands { engine.room.obey(command) }
  for _ in 0..steps { engine.room.step() }
  Snapshot.of(engine.room)
}

// The marks of the print that has this number, leaving out the first `skipped`.
export fn stains_of(engine: Engine, number: Int, skipped: Int) -> Stains {
  Stains.of(engine.room.lesson.stock.print(number).marks[skipped..])
}
