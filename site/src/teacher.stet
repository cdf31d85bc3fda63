// A teacher, who demonstrates one arrangement after another until a pupil joins in.
import ./arrangements { Arrangement }
import ./classroom { Command }
import ./lesson { Lesson }
import ./physics/motion { step_seconds }
import ./placing { Layout }
import ./rules/paper { vector }
import ./rules/print { Ink }
import ./rules/stock { shelf_capacity }
import ./tools { Held }

// With fewer filings than this in the shaker, the teacher stops printing and leaves the rest.
const left_for_pupils = 160_000

data Round { arrangement: Arrangement, angle: F64, ink: Ink }

// Each two rounds share a sheet, so their patterns and colors are chosen to go well together.
const rounds: [Round] = [
  Round { arrangement: :attract, angle: 0.5, ink: :rose },
  Round { arrangement: :repel, angle: -0.5, ink: :indigo },
  Round { arrangement: :cross, angle: 0.0, ink: :saffron },
  Round { arrangement: :horseshoe, angle: 0.0, ink: :jade },
  Round { arrangement: :repel, angle: 0.0, ink: :jade },
  Round { arrangement: :ring, angle: 1.57, ink: :violet },
  Round { arrangement: :attract, angle: -0.45, ink: :saffron },
  Round { arrangement: :bar, angle: 1.12, ink: :rose },
  Round { arrangement: :cross, angle: 0.3, ink: :indigo },
  Round { arrangement: :horseshoe, angle: 1.87, ink: :rose },
]

// Something to do, how long to wait afterward, and what to say meanwhile.
type Cue {
  command: Command? = none,
  seconds: F64 = 0.0,
  words: Text? = none,
  uses_lens: Bool = false,
}
  claim if @command is some(command) { is_teachers(command) }

// The teacher leaves the compasses alone, and never traces.
pub spec fn is_teachers(command: Command) -> Bool {
  command is :arrange(_) | :tap(_) | :sweep(_) | :choose_ink(_) | :pour_back | :new_sheet
}

// `waited` is the seconds since the `current` cue began.
pub type Teacher {
  pub readonly words: Text = "",
  current: Cue = Cue {},
  waited: F64 = 0.0,
  coming: List<Cue>,
  round: Int = 0,
}

// Starts from the first screen, where filings already lie around one bar.
pub fn Teacher.opening() -> Teacher {
  Teacher {
    coming: tapping(
      "Each tap frees the filings to turn along the field. Join in whenever you like."
    )
      + [
        Cue {
          seconds: 5.5,
          words: "Each filing becomes a tiny magnet, and joins its neighbors tip to tail.",
          uses_lens: true,
        },
      ],
  }
}

// Takes over from the pupils, and hangs up their print so as not to spoil it.
pub fn Teacher.taking_over() -> Teacher { Teacher { coming: [Cue { command: :new_sheet }] } }

// Returns what the teacher does in this step, if anything.
pub fn Teacher.step(edit self, lesson: Lesson) -> Command? {
  claim if result is some(command) { is_teachers(command) }

  @waited += step_seconds
  if @waited < @current.seconds { return none }
  if @coming.is_empty() {
    @coming = plan_round(@round, lesson)
    @round = (@round + 1) % rounds.size
  }

  (@current, @waited) = (@coming.remove(0), 0.0)
  if @current.words is some(words) { @words = words }
  @current.command
}

// The lens drifts along an arch of whiskers above the bar.
pub fn Teacher.held(self) -> Held? {
  if not @current.uses_lens { return none }
  Held { tool: :lens, at: paper.center + paper.direction(@waited * 0.1 - 1.9) * 52.0, ink: :indigo }
}

fn plan_round(round: Int, lesson: Lesson) -> List<Cue> {
  Round { arrangement, angle, ink } = rounds[round]
  is_top_layer = round % 2 == 1
  may_print = lesson.stock.in_shaker > left_for_pupils and lesson.stock.hung.size < shelf_capacity
  var cues = setting_up(arrangement.turned(angle), is_bare: lesson.stock.loose.size < 8000)
  cues += tapping(arrangement.moral)
  cues += if may_print { printing(ink, is_top_layer) } else { pouring() }
  if is_top_layer and (may_print or lesson.stock.can_hang()) { cues += hanging() }
  cues
}

fn setting_up(magnets: Layout, is_bare: Bool) -> List<Cue> {
  if not is_bare {
    words = "Only the filings near a pole follow it. Friction holds the rest until the next tap."
    return [Cue { command: :arrange(magnets), seconds: 5.0, words }]
  }

  [
    Cue {
      command: :arrange(magnets),
      seconds: 1.5,
      words: "Fresh filings lie every which way, and friction holds them where they fall.",
    },
    Cue { command: :sweep(:shaker), seconds: 5.8 },
  ]
}

fn tapping(words: Str) -> List<Cue> {
  [
    Cue { command: :tap(vector(30.0, 175.0)), seconds: 1.4, words },
    Cue { command: :tap(vector(250.0, 175.0)), seconds: 1.4 },
    Cue { command: :tap(vector(140.0, 20.0)), seconds: 3.6 },
  ]
}

fn printing(ink: Ink, is_top_layer: Bool) -> List<Cue> {
  words = if is_top_layer {
    "A second color goes on top of the first."
  } else {
    "A spray of fixative prints the pattern for good."
  }

  [Cue { command: :choose_ink(ink), words }, Cue { command: :sweep(:spray), seconds: 6.5 }]
}

fn pouring() -> List<Cue> {
  [Cue { command: :pour_back, seconds: 2.5, words: "Loose filings can go back in the shaker." }]
}

fn hanging() -> List<Cue> {
  [
    Cue { command: :arrange([]), seconds: 4.5, words: "The magnets go, and the print stays." },
    Cue { command: :new_sheet, seconds: 1.0 },
  ]
}
