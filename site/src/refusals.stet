// Why something that a pupil asked for wasn't done.
pub table Refusal | words: Str {
  no_compass_left | "All twelve compasses are out. Drag one to a new place, or put some away."
  magnets_gliding | "Nothing was traced, since the magnets were still moving."
  no_magnets      | "There are no magnets to trace. Lay some out first."
  sheet_full      | "That won't fit, since a sheet holds sixty lines and outlines. Take a new sheet."
  nothing_new     | "That's all on this sheet already. Move a compass or a magnet, and trace again."
}
