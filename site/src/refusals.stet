// Why something that a pupil asked for wasn't done.
pub table Refusal | words: Str {
  no_compass_left | "All twelve compasses are out. Drag one to a new place, or put some away."
}
