// Which filings are joined tip to tail. Filings are known here only by their numbers.

// The filing that's joined at each of one filing's tips.
pub data Tips { north: Size? = none, south: Size? = none }

pub type Links { pub readonly tips: List<Tips> }
  // A link runs from one filing's north tip to another's south tip, and both ends know of it.
  claim every i, own in @tips {
    if own.north is some(j) { j != i and j < @tips.size and @tips[j].south == i }
  }
  claim every i, own in @tips {
    if own.south is some(j) { j != i and j < @tips.size and @tips[j].north == i }
  }

// No two filings ever hang from the same tip.
pub proof fn each_tip_holds_one_link(links: Links, one: Size, other: Size) {
  require one < other < links.tips.size
  claim links.tips[one].north is none or links.tips[one].north != links.tips[other].north
  claim links.tips[one].south is none or links.tips[one].south != links.tips[other].south
}

pub fn Links.new() -> Links { Links { tips: [] } }

// Adds a filing, with both of its tips free.
pub fn Links.add(edit self) {
  claim @tips == old @tips + [Tips {}]

  @tips.push(Tips {})
}

// Joins the north tip of `behind` to the south tip of `ahead`, unless either is taken.
pub fn Links.join(edit self, behind: Size, ahead: Size) {
  require behind < @tips.size and ahead < @tips.size
  claim joins_only(old self, self, behind, ahead)

  if behind == ahead or @tips[behind].north is not none or @tips[ahead].south is not none { return }
  @tips[behind].north = ahead
  @tips[ahead].south = behind
}

// Breaks the link at a filing's north tip, if it has one.
pub fn Links.snap(edit self, behind: Size) {
  require behind < @tips.size
  claim changes_only(old self, self, behind, none)

  ahead = @tips[behind].north else return
  @tips[behind].north = none
  @tips[ahead].south = none
}

// Breaks the links at both of a filing's tips.
pub fn Links.release(edit self, filing: Size) {
  require filing < @tips.size
  claim @tips.size == old @tips.size and @tips[filing] == Tips {}
  claim every i, own in old @tips {
    i == filing or @tips[i].north == if own.north == filing { none } else { own.north }
  }

  @snap(filing)
  if @tips[filing].south is some(behind) { @snap(behind) }
}

// Takes a filing away. The last one takes over its number, and keeps its own links.
pub fn Links.swap_remove(edit self, filing: Size) {
  require filing < @tips.size
  claim unlinks_only(old self, self, filing)

  @release(filing)
  moved = @tips[@tips.size - 1]
  if moved.north is some(ahead) { @tips[ahead].south = filing }
  if moved.south is some(behind) { @tips[behind].north = filing }
  _ = @tips.swap_remove(filing)
}

// ## What each change does to the links
// These speak only of north tips, since every link has one and its south end has to agree.

// The north tip of `behind` now holds `ahead`, and every other link is as it was.
pub spec fn changes_only(before: Links, after: Links, behind: Int, ahead: Size?) -> Bool {
  after.tips.size == before.tips.size and every i, own in after.tips {
    own.north == if i == behind { ahead } else { before.tips[i].north }
  }
}

// Two filings are joined if both of those tips were free, and otherwise nothing changes.
pub spec fn joins_only(before: Links, after: Links, behind: Size, ahead: Size) -> Bool {
  require behind < before.tips.size and ahead < before.tips.size

  if behind != ahead and before.tips[behind].north is none and before.tips[ahead].south is none {
    changes_only(before, after, behind, ahead)
  } else {
    identical(after, before)
  }
}

// One filing has gone, and the last has its number. Every link between two of the others is still
// there, and there's no new one.
pub spec fn unlinks_only(before: Links, after: Links, gone: Size) -> Bool {
  last = before.tips.size - 1
  after.tips.size == last and every i, own in after.tips {
    held = before.tips[if i == gone { last } else { i }].north
    if held == gone {
      own.north is none
    } else if held == last {
      own.north == gone
    } else {
      own.north == held
    }
  }
}
