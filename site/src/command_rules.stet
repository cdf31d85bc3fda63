// The rules that Classroom.obey claims of every command. Each compares the room before and after.
part of classroom

// ## Prints and pictures

// Only Trace draws, only Take home takes a print, and only Save copies one. Any other command may
// move prints between the bench and the shelf, and does nothing else to them or to a filing.
spec fn does_only_its_own_job(command: Command, before: Stock, after: Stock) -> Bool {
  match command {
    :trace => only_draws(before, after)
    :take_home => only_takes_home(before, after)
    :save => only_saves(before, after)
    else => only_moves_prints(before, after)
  }
}

// Saving a print or taking it home gives the next step no reason to wake a filing.
spec fn pictures_disturb_nothing(command: Command, before: Classroom, after: Classroom) -> Bool {
  if command is not :take_home | :save { return true }
  identical(after.lesson.surface, before.lesson.surface)
    and identical(after.lesson.field, before.lesson.field)
    and identical(after.lesson.magnets, before.lesson.magnets)
    and identical(after.compasses, before.compasses)
    and identical(after.glide, before.glide)
}

// ## Compasses and pencil

// Plotting never taps or tips the paper, and moves no magnet. A press is let off the second, since
// it first makes its pointer let go of any magnet, which may put that away.
spec fn plotting_disturbs_nothing(command: Command, before: Classroom, after: Classroom) -> Bool {
  is_plotting = command is :trace | :use_compass | :take_away_compass | :put_away_compasses
    or (before.hands.tool == :compass and command is :press(_, _) | :press_tool | :repeat_tool)
  if not is_plotting { return true }
  identical(after.lesson.surface, before.lesson.surface)
    and (command is :press(_, _) or identical(after.lesson.magnets, before.lesson.magnets))
}

// Trace adds only the magnets' outlines and the compasses' lines, in the chosen ink.
spec fn traces_only_what_is_there(command: Command, before: Classroom, after: Classroom) -> Bool {
  command is not :trace
    or adds_only(
      before.lesson.stock.sheet.pencil,
      after.lesson.stock.sheet.pencil,
      before.lesson.magnets,
      before.compasses.places(),
      before.hands.ink,
    )
}

// With no magnets, or while they glide, Trace draws nothing and gives a reason.
spec fn traces_only_still_magnets(command: Command, before: Classroom, after: Classroom) -> Bool {
  is_refused = command is :trace and (before.glide is not none or before.lesson.magnets.is_empty())
  not is_refused or (identical(after.lesson, before.lesson) and after.refusal is not none)
}

// ## Sprays, sweeps and pours

// Only Spray all, or a press with the Spray in hand, starts a spray. A key's repeat counts as one
// only while the key is fresh, and nothing but pressing it makes it so.
spec fn sprays_only_when_asked(command: Command, before: Classroom, after: Classroom) -> Bool {
  is_press =
    command is :press(_, _) | :press_tool or (command is :repeat_tool and before.is_key_fresh)
  is_asked = command is :sweep(:spray) or (is_press and before.hands.tool == :spray)
  (before.is_spraying() or is_asked or not after.is_spraying())
    and (before.is_key_fresh or command is :press_tool or not after.is_key_fresh)
}

// A sweep goes on from where it was, unless a command gives it one of these reasons to stop.
spec fn is_spared(sweep: Sweep, command: Command, before: Classroom, after: Classroom) -> Bool {
  has_new_sheet = after.lesson.stock.sheet.number != before.lesson.stock.sheet.number
  command is :pour_back
    or (sweep.tool == :spray and (command is :demonstrate or has_new_sheet))
    or any kept in after.sweeps { identical(kept, sweep) }
}

// No pupil cuts a sweep off for any other reason, except that the teacher's spray is put down.
spec fn spares_the_sweeps(command: Command, before: Classroom, after: Classroom) -> Bool {
  every sweep in before.sweeps {
    (sweep.tool == :spray and before.teacher is not none)
      or is_spared(sweep, command, before, after)
  }
}

// A pointer or a key that's lifted holds no tool and no magnet.
spec fn lifting_lets_go(command: Command, after: Classroom) -> Bool {
  :lift(pointer) = command else return true
  not after.hands.is_down(pointer)
}

// Each Pour back has its full two seconds, and never sets back a pour that's under way.
spec fn gives_a_pour_its_time(command: Command, before: Classroom, after: Classroom) -> Bool {
  (was, now) = (before.lesson.surface, after.lesson.surface)
  command is not :pour_back
    or (now.pour_left == 2.0 and now.is_tipped() and not (now.slope < was.slope))
}
