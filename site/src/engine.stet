// The door between the page and the lesson. All that's behind it runs as Wasm, which moves the
// filings several times faster than JavaScript does.
import ./lesson { Lesson }
import ./rules/paper
import ./snapshot { Snapshot }

// It's unique so that the lesson stays in the Wasm, and isn't copied at each call.
pub unique type Engine { lesson: Lesson }

export fn start() -> Engine {
  var lesson = Lesson()
  lesson.scatter(16_000)
  Engine { lesson }
}

export fn tap(edit engine: Engine) { engine.lesson.tap(paper.center) }

export fn advance(edit engine: Engine, steps: Int) -> Snapshot {
  for _ in 0..steps { engine.lesson.step() }
  Snapshot.of(engine.lesson)
}
