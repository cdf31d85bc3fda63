import ./filing { filing_at }
import ./paper { vector }

// A stock of ten, with a filing sprinkled at each of these distances from the left edge.
fn sprinkled_at(places: [F64], count: Size = 10) -> Stock {
  var stock = Stock(count)
  for x in places { stock.sprinkle(filing_at(vector(x, 9.0))) }
  stock
}

test "an empty shaker sprinkles nothing" {
  stock = sprinkled_at([1.0, 2.0, 3.0], count: 2)
  expect stock.tally() == Tally { in_shaker: 0, on_paper: 2, in_prints: 0 }
}

test "the tally counts the hung prints as well as the one on the bench" {
  var stock = sprinkled_at([1.0, 2.0, 3.0, 4.0, 5.0])
  stock.fix(0, :rose, 1.0)
  stock.fix(0, :rose, 1.0)
  stock.hang_sheet()
  stock.fix(0, :jade, 1.0)
  stock.put_back(0)
  expect stock.tally() == Tally { in_shaker: 6, on_paper: 1, in_prints: 3 }
}

test "a print comes back to the bench as it was hung, and each sheet has its own number" {
  var stock = sprinkled_at([1.0, 2.0])
  stock.fix(1, :rose, 1.0)
  stock.hang_sheet()
  stock.fetch_print(0)
  expect stock.sheet.marks.map(mark => (mark.filing.at.x, mark.ink)) == [(2.0, Ink.rose)]

  stock.hang_sheet()
  expect stock.hung.map(print => print.number) == [0] and stock.sheet.number == 2
}

test "links stay with their filings when another is taken away" {
  var stock = sprinkled_at([1.0, 2.0, 3.0])
  stock.join(1, 2)
  stock.fix(0, :jade, 1.0)
  ahead = stock.links.tips[1].north else panic("the link was lost")
  expect stock.loose[ahead].at.x == 3.0
}

test "filings that go home are still counted in prints, before and after their picture has come" {
  var stock = sprinkled_at([1.0, 2.0, 3.0])
  for _ in 0..2 {
    stock.fix(0, :rose, 1.0)
    stock.take_home()
  }

  for number in 0..2 {
    expect stock.tally() == Tally { in_shaker: 7, on_paper: 1, in_prints: 2 }
    expect stock.owed[0].print == stock.print(number)
    expect stock.owed[0].loose.size == 2 - number
    stock.finish_picture()
  }

  expect stock.owed == [] and stock.tally() == Tally { in_shaker: 7, on_paper: 1, in_prints: 2 }
}
