// All the iron in the classroom. Other modules can change it only through these methods, so the
// rules here hold whatever they do.
import ../physics/magnet { Magnet }
import ./filing { Calm, Filing, lies_as, obeys_friction, settles }
import ./links { Links, Tips, changes_only, joins_only, unlinks_only }
import ./paper { Vector }
import ./pencil { adds_only }
import ./print { Ink, Mark, Print }

pub const shelf_capacity = 20

// Take home hands over the print itself. Save makes a copy of the sheet that has this number.
pub type Origin = taken_home | saved(sheet: Int)

// A picture that has been asked for, and hasn't yet been downloaded. It's to show this print, under
// the loose filings that lay on it at the press.
pub data OwedPicture { print: Print, loose: List<Filing>, origin: Origin }

// `loose` has the filings that lie on the paper, and `links` knows them by their places in it.
// `sheet` is the print on the bench, and `hung` has those that were put aside to dry. `owed` is the
// line of pictures, oldest first. Its marks are counted elsewhere: in `marks_taken_home` for a
// print that's taken home, and on the sheet itself for one that's saved.
pub type Stock {
  pub readonly starting_count: Size,
  pub readonly in_shaker: Size,
  pub readonly loose: List<Filing> = [],
  pub readonly links: Links,
  pub readonly sheet: Print = Print { number: 0 },
  pub readonly hung: List<Print> = [],
  pub readonly owed: List<OwedPicture> = [],
  pub readonly marks_taken_home: Size = 0,
  newest_number: Int = 0,
}
  // No filing is ever made or lost.
  claim @in_shaker + @loose.size + @sheet.marks.size + @hung.sum(mark_count) + @marks_taken_home
    == @starting_count
  claim @links.tips.size == @loose.size
  // The shelf never has a blank sheet on it, or more than twenty prints.
  claim every print in @hung { not print.is_blank() }
  claim @hung.size <= 20
  // The page knows a print by its number, so no two sheets share one.
  claim @sheet.number <= @newest_number
  claim every i, print in @hung {
    print.number <= @newest_number
      and print.number != @sheet.number
      and every earlier in 0..i { @hung[earlier].number != print.number }
  }
  // Nor does an owed picture. So a print that's been taken is in just one of those, and is on
  // neither bench nor shelf.
  claim every i, picture in @owed {
    (picture.origin is :saved(_) or not picture.print.is_blank())
      and picture.print.number <= @newest_number
      and picture.print.number != @sheet.number
      and (every print in @hung { print.number != picture.print.number })
      and every earlier in 0..i { @owed[earlier].print.number != picture.print.number }
  }
  claim every method except [take_home, save, finish_picture] { identical(@owed, old @owed) }
  claim every method except [take_home] { @marks_taken_home == old @marks_taken_home }

fn mark_count(print: Print) -> Size { print.marks.size }

pub fn Stock.new(count: Size) -> Stock {
  claim result.starting_count == count and result.in_shaker == count

  Stock { starting_count: count, in_shaker: count, links: Links() }
}

// The figures that the page shows.
pub data Tally { in_shaker: Int, on_paper: Int, in_prints: Int }

pub fn Tally.total(self) -> Int { @in_shaker + @on_paper + @in_prints }

pub fn Stock.tally(self) -> Tally {
  claim result.in_shaker + result.on_paper + result.in_prints == @starting_count
  claim result.in_shaker == @in_shaker and result.on_paper == @loose.size

  in_prints = @sheet.marks.size + @hung.sum(mark_count) + @marks_taken_home
  Tally { in_shaker: @in_shaker, on_paper: @loose.size, in_prints }
}

pub fn Stock.print(self, number: Int) -> read Print {
  claim result.number == number
  claim identical(result, @sheet)
    or (any print in @hung { identical(result, print) })
    or any picture in @owed { identical(result, picture.print) }

  if @sheet.number == number { return @sheet }
  if @owed.find_where(picture => picture.print.number == number) is some(index) {
    return @owed[index].print
  }

  @hung[@hung.find_where(print => print.number == number) else panic("there's no such print")]
}

// ## Between the shaker, the paper and the prints

// Lays a filing from the shaker on the paper, unless the shaker is empty.
pub fn Stock.sprinkle(edit self, filing: Filing) {
  claim if old @in_shaker > 0 {
    identical(@loose, old @loose + [filing]) and @links.tips == old @links.tips + [Tips {}]
  } else {
    identical(self, old self)
  }

  claim leaves_prints_untouched(old self, self)

  if @in_shaker == 0 { return }
  @in_shaker -= 1
  @loose.push(filing)
  @links.add()
}

// Puts a loose filing back in the shaker. Here and in `fix`, the last one takes over its place.
pub fn Stock.put_back(edit self, index: Size) {
  require index < @loose.size
  claim has_lost_only(old @loose, @loose, index) and unlinks_only(old @links, @links, index)
  claim @in_shaker == old @in_shaker + 1 and leaves_prints_untouched(old self, self)

  _ = @loose.swap_remove(index)
  @links.swap_remove(index)
  @in_shaker += 1
}

// Turns a loose filing into a mark, just where it lies and on top of the marks already there.
pub fn Stock.fix(edit self, index: Size, ink: Ink, wetness: F64) {
  require index < @loose.size
  claim identical(
    @sheet.marks,
    old @sheet.marks + [Mark { filing: (old @loose)[index], ink, wetness }],
  )
  claim identical(@hung, old @hung) and @in_shaker == old @in_shaker
  claim @starting_count == old @starting_count and has_lost_only(old @loose, @loose, index)
  claim unlinks_only(old @links, @links, index) and identical(@sheet.pencil, old @sheet.pencil)

  @sheet.marks.push(Mark { filing: @loose.swap_remove(index), ink, wetness })
  @links.swap_remove(index)
}

// Traces on the sheet that's on the bench. Returns false if it has no room for that.
pub fn Stock.trace(edit self, magnets: [Magnet], spots: [Vector], ink: Ink) -> Bool {
  claim only_draws(old self, self)
  claim adds_only(old @sheet.pencil, @sheet.pencil, magnets, spots, ink)

  @sheet.pencil.trace(magnets, spots, ink)
}

// The sheet on the bench may have more pencil on it, and everything else is untouched.
pub spec fn only_draws(before: Stock, after: Stock) -> Bool {
  identical(after, Stock { ..before, sheet: Print { ..before.sheet, pencil: after.sheet.pencil } })
    and grew_from(after.sheet, before.sheet)
}

// ## Between the bench and the shelf

pub fn Stock.can_hang(self) -> Bool { not @sheet.is_blank() and @hung.size < shelf_capacity }

// Puts the print aside to dry, and lays a clean sheet under whatever is still loose.
pub fn Stock.hang_sheet(edit self) {
  proved require @can_hang()
  claim identical(@hung, old @hung + [old @sheet]) and @sheet.is_blank()
  claim only_moves_prints(old self, self)

  @newest_number += 1
  @hung.push(replace(edit @sheet, Print { number: @newest_number }))
}

// Brings a hung print back to the bench. A print that was there takes its place on the shelf, but
// a blank sheet is thrown away, and the other prints close up.
pub fn Stock.fetch_print(edit self, index: Size) {
  require index < @hung.size
  claim identical(@sheet, (old @hung)[index])
  claim if old @sheet.is_blank() {
    identical(@hung, (old @hung)[..index] + (old @hung)[index + 1..])
  } else {
    identical(@hung, (old @hung)[..index] + [old @sheet] + (old @hung)[index + 1..])
  }

  claim only_moves_prints(old self, self)

  if @sheet.is_blank() {
    @sheet = @hung.remove(index)
  } else {
    swap(edit @sheet, edit @hung[index])
  }
}

// No print is lost or copied, no mark or drawing changes, and the shaker and the loose filings are
// untouched.
pub spec fn only_moves_prints(before: Stock, after: Stock) -> Bool {
  is_permutation(prints_in(before), prints_in(after))
    and identical(before.owed, after.owed)
    and identical(before.loose, after.loose)
    and identical(before.links, after.links)
    and before.in_shaker == after.in_shaker
    and before.starting_count == after.starting_count
}

spec fn prints_in(stock: Stock) -> [Print] {
  if stock.sheet.is_blank() { stock.hung } else { stock.hung + [stock.sheet] }
}

// Every print is still there, on the bench, on the shelf or in line, with all of its marks and
// drawings. Any new ones are on top.
pub spec fn prints_only_grow(before: Stock, after: Stock) -> Bool {
  still_has(after, before.sheet) and every print in before.hung { still_has(after, print) }
}

// Each picture that was owed still is, unchanged and in its turn. Any new ones come after them.
pub spec fn pictures_stay_owed(before: Stock, after: Stock) -> Bool {
  after.owed.size >= before.owed.size
    and every i, picture in before.owed { identical(after.owed[i], picture) }
}

spec fn still_has(stock: Stock, print: Print) -> Bool {
  print.is_blank()
    or grew_from(stock.sheet, print)
    or (any hung in stock.hung { grew_from(hung, print) })
    or any picture in stock.owed { grew_from(picture.print, print) }
}

spec fn grew_from(later: Print, earlier: Print) -> Bool {
  later.number == earlier.number
    and later.marks.size >= earlier.marks.size
    and every i, mark in earlier.marks { identical(later.marks[i], mark) }
    and later.pencil.drawings.size >= earlier.pencil.drawings.size
    and every i, drawing in earlier.pencil.drawings { identical(later.pencil.drawings[i], drawing) }
}

// Each filing that was loose is just as it was, though it may have been fixed there.
pub spec fn moves_none(before: Stock, after: Stock) -> Bool {
  every filing in before.loose {
    is_among(filing, after.loose)
      or any mark in after.sheet.marks { identical(mark.filing, filing) }
  }
}

// This is all that a tool may do. The sheet stays on the bench, so it holds of several in a row
// too.
pub spec fn works_in_place(before: Stock, after: Stock) -> Bool {
  moves_none(before, after) and grew_from(after.sheet, before.sheet)
}

pub spec fn is_among(filing: Filing, filings: [Filing]) -> Bool {
  any other in filings { identical(other, filing) }
}

// One filing has gone, and the others lie just as they did.
spec fn has_lost_only(before: [Filing], after: [Filing], gone: Int) -> Bool {
  after.size == before.size - 1 and every i, filing in after {
    identical(filing, before[if i == gone { after.size } else { i }])
  }
}

// The sheet and the shelf are just as they were, with not a mark added.
pub spec fn leaves_prints_untouched(before: Stock, after: Stock) -> Bool {
  identical(before.sheet, after.sheet)
    and identical(before.hung, after.hung)
    and before.starting_count == after.starting_count
}

// ## Pictures

// Puts the print on the bench in line, if there is one, and lays a clean sheet under what's loose.
pub fn Stock.take_home(edit self) {
  claim only_takes_home(old self, self)

  if @sheet.is_blank() { return }
  @newest_number += 1
  @marks_taken_home += @sheet.marks.size
  print = replace(edit @sheet, Print { number: @newest_number })
  @owed.push(OwedPicture { print, loose: @loose, origin: :taken_home })
}

// A blank sheet stays. Any other goes to the end of the line, whole, and a different, blank sheet
// takes its place. The shelf, the shaker and the loose filings are untouched.
pub spec fn only_takes_home(before: Stock, after: Stock) -> Bool {
  if before.sheet.is_blank() { return identical(after, before) }
  picture = OwedPicture { print: before.sheet, loose: before.loose, origin: :taken_home }
  identical(after.owed, before.owed + [picture])
    and after.sheet.is_blank()
    and after.sheet.number != before.sheet.number
    and identical(after.hung, before.hung)
    and identical(after.loose, before.loose)
    and identical(after.links, before.links)
    and after.in_shaker == before.in_shaker
    and after.starting_count == before.starting_count
}

// Puts a copy of the sheet on the bench in line, unless one just like it is still owed. A print
// only grows, so it's enough to count what's on it.
pub fn Stock.save(edit self) {
  claim only_saves(old self, self)

  is_repeat = @owed.any(
    picture => picture.origin == :saved(@sheet.number)
      and picture.print.marks.size == @sheet.marks.size
      and picture.print.pencil.drawings.size == @sheet.pencil.drawings.size
  )
  if is_repeat { return }

  // The page asks for a print's marks by its number. The sheet may get more before the picture is
  // made, so the copy needs a number of its own.
  @newest_number += 1
  print = Print { ..@sheet, number: @newest_number }
  @owed.push(OwedPicture { print, loose: @loose, origin: :saved(@sheet.number) })
}

// If a Save of this sheet is owed, and no mark or pencil is new since, nothing changes. Otherwise
// one more picture is owed, of all that's on the sheet, and everything else is untouched.
pub spec fn only_saves(before: Stock, after: Stock) -> Bool {
  sheet = before.sheet
  is_owed = any picture in before.owed {
    picture.origin == :saved(sheet.number)
      and picture.print.marks.size == sheet.marks.size
      and picture.print.pencil.drawings.size == sheet.pencil.drawings.size
  }

  if is_owed { return identical(after, before) }
  print = Print { ..sheet, number: after.newest_number }
  picture = OwedPicture { print, loose: before.loose, origin: :saved(sheet.number) }
  identical(after.owed, before.owed + [picture])
    and identical(after, Stock { ..before, owed: after.owed, newest_number: print.number })
}

// Takes the first picture out of line, once it has been downloaded.
pub fn Stock.finish_picture(edit self) {
  require @owed.size > 0
  claim only_finishes_picture(old self, self)

  _ = @owed.remove(0)
}

pub spec fn only_finishes_picture(before: Stock, after: Stock) -> Bool {
  before.owed.size > 0
    and identical(after.owed[..], before.owed[1..])
    and identical(after, Stock { ..before, owed: after.owed })
}

// ## On the paper

// What acts on one filing during a step.
pub data Forces { pull: Vector, friction: F64 }

// This is the only way to move a loose filing from one place to another.
pub fn Stock.slide(edit self, forces: [Forces]) {
  require forces.size == @loose.size
  claim @loose.size == forces.size and identical(self, Stock { ..old self, loose: @loose })
  claim every i, before in old @loose {
    if before.is_resting and not (forces[i].pull.length() > forces[i].friction) {
      identical(@loose[i], before)
    }
  }

  claim all_obey_friction(old @loose, @loose, forces)

  for i, edit filing in @loose { filing.slide(forces[i].pull, forces[i].friction) }
}

// Each filing has stayed or slid, as its own forces say.
pub spec fn all_obey_friction(before: [Filing], after: [Filing], forces: [Forces]) -> Bool {
  after.size == before.size and forces.size == before.size and every i, filing in before {
    obeys_friction(filing, after[i], forces[i].pull, forces[i].friction)
  }
}

// Turns a filing about its middle.
pub fn Stock.turn(edit self, index: Size, heading: Vector) {
  require index < @loose.size
  claim @loose.size == old @loose.size and identical(self, Stock { ..old self, loose: @loose })
  claim every i, filing in @loose {
    identical(filing.at, (old @loose)[i].at) and filing.is_resting == (old @loose)[i].is_resting
  }

  claim identical(@loose[index].heading, heading)
  claim identical(@loose[index].grain, (old @loose)[index].grain)
  claim @loose[index].calm == (old @loose)[index].calm
  claim every i, filing in @loose { i == index or identical(filing, (old @loose)[i]) }

  @loose[index].heading = heading
}

pub fn Stock.has_settled(self) -> Bool { @loose.all(filing => filing.has_settled()) }

pub fn Stock.wake(edit self, index: Size, calm: Calm) {
  require index < @loose.size
  claim only_wakes(old self, self) and @loose[index].calm == min((old @loose)[index].calm, calm)
  claim every i, filing in @loose { i == index or identical(filing, (old @loose)[i]) }

  @loose[index].wake(calm)
}

pub fn Stock.wake_all(edit self) {
  claim only_wakes(old self, self) and every filing in @loose { filing.calm == 0 }

  for edit filing in @loose { filing.wake(0) }
}

// Every filing lies as it did, and none is any nearer to settling.
pub spec fn only_wakes(before: Stock, after: Stock) -> Bool {
  identical(after, Stock { ..before, loose: after.loose })
    and after.loose.size == before.loose.size
    and every i, filing in after.loose {
      lies_as(filing, before.loose[i]) and filing.calm <= before.loose[i].calm
    }
}

// Takes each loose filing a step nearer to settling.
pub fn Stock.age(edit self) {
  claim all_settle(old @loose, @loose) and identical(self, Stock { ..old self, loose: @loose })
  claim every i, before in old @loose {
    identical(@loose[i].at, before.at)
      and @loose[i].is_resting == (before.is_resting or @loose[i].has_settled())
  }

  for edit filing in @loose { filing.age() }
}

pub spec fn all_settle(before: [Filing], after: [Filing]) -> Bool {
  after.size == before.size and every i, filing in before { settles(filing, after[i]) }
}

pub fn Stock.join(edit self, behind: Size, ahead: Size) {
  require behind < @links.tips.size and ahead < @links.tips.size
  claim identical(self, Stock { ..old self, links: @links })
  claim joins_only(old @links, @links, behind, ahead)

  @links.join(behind, ahead)
}

pub fn Stock.snap(edit self, behind: Size) {
  claim identical(self, Stock { ..old self, links: @links })
  claim changes_only(old @links, @links, behind, none)

  @links.snap(behind)
}
