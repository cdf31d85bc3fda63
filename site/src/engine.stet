// The door between the page and the lesson. All that's behind it runs as Wasm, which moves the
// filings several times faster than JavaScript does.
import ./classroom { Classroom, Command }
import ./rules/stock { only_finishes_picture, pictures_stay_owed, prints_only_grow }
import ./snapshot { Sliver, Snapshot }
import ./stains { Stains }
import ./strokes { Strokes }

// It's unique so that the classroom stays in the Wasm, and isn't copied at each call.
pub unique type Engine { room: Classroom }

export fn start(has_teacher: Bool) -> Engine { Engine { room: Classroom.prepared(has_teacher) } }

export fn start_bare() -> Engine { Engine { room: Classroom() } }

export fn advance(edit engine: Engine, commands: List<Command>, steps: Int) -> Snapshot {
  // The page is given figures that add up, and a sliver to draw for each filing on the paper.
  claim result.status.tally.in_shaker + result.slivers.size + result.status.tally.in_prints
    == 300_000
  claim result.slivers.size == result.status.tally.on_paper <= 18_000
  claim prints_only_grow(old engine.room.lesson.stock, engine.room.lesson.stock)
  claim pictures_stay_owed(old engine.room.lesson.stock, engine.room.lesson.stock)

  obey(edit engine, commands)
  for _ in 0..steps { engine.room.step() }
  seen = Snapshot.of(engine.room)
  engine.room.forget_refusal()
  seen
}

export fn obey(edit engine: Engine, commands: List<Command>) {
  claim prints_only_grow(old engine.room.lesson.stock, engine.room.lesson.stock)
  claim pictures_stay_owed(old engine.room.lesson.stock, engine.room.lesson.stock)

  for command in commands { engine.room.obey(command) }
}

// A range of the marks in the print that has this number.
export fn stains_of(engine: Engine, number: Int, from: Int, to: Int) -> Stains {
  Stains.of(engine.room.lesson.stock.print(number).marks[from..to])
}

// All the pencil on the print that has this number.
export fn strokes_of(engine: Engine, number: Int) -> Strokes {
  Strokes.of(engine.room.lesson.stock.print(number).pencil.drawings)
}

// The loose filings for the next picture.
export fn next_picture_slivers(engine: Engine) -> List<Sliver> {
  spec loose = engine.room.lesson.stock.owed[0].loose

  require engine.room.lesson.stock.owed.size > 0
  claim result.size == loose.size and every i, filing in loose {
    identical(result[i].x, F32(filing.at.x)) and identical(result[i].y, F32(filing.at.y))
  }

  lesson = engine.room.lesson
  lesson.stock.owed[0].loose.map(filing => snapshot.loose_sliver(filing, lesson))
}

export fn finish_picture(edit engine: Engine) {
  claim only_finishes_picture(old engine.room.lesson.stock, engine.room.lesson.stock)

  engine.room.finish_picture()
}
