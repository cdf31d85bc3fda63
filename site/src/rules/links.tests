fn unlinked(count: Int) -> Links {
  var links = Links()
  for _ in 0..count { links.add() }
  links
}

// Each link, as the filing behind and then the one ahead.
fn pairs(links: Links) -> List<(Int, Int)> {
  var found = List<(Int, Int)>()
  for behind, own in links.tips {
    if own.north is some(ahead) { found.push((behind, ahead)) }
  }

  found
}

pub fn link_count(links: Links) -> Int { links.tips.count(own => own.north is not none) }

test "a tip that's taken refuses a second link, and a filing can't join itself" {
  var links = unlinked(3)
  links.join(0, 1)
  links.join(0, 2)
  links.join(2, 1)
  links.join(2, 2)
  expect pairs(links) == [(0, 1)] and link_count(links) == 1
}

test "taking a filing out of a whisker leaves the rest of it joined" {
  var links = unlinked(5)
  for k in 0..4 { links.join(k, k + 1) }
  links.swap_remove(1)
  expect pairs(links) == [(2, 3), (3, 1)]
}

type Change = add | join(u8, u8) | snap(u8) | release(u8) | remove(u8)

// The model gives each filing a name that never changes, and keeps a plain list of pairs of names.
test "the links match a plain list of pairs" (changes: List<Change>) {
  var links = unlinked(4), names: List<Int> = [0, 1, 2, 3], model = List<(Int, Int)>()
  for step, change in changes {
    count = names.size
    if count == 0 { return }
    match change {
      :add => {
        links.add()
        names.push(4 + step)
      }
      :join(a, b) => {
        links.join(Int(a) % count, Int(b) % count)
        (behind, ahead) = (names[Int(a) % count], names[Int(b) % count])
        is_taken = model.any(pair => pair.0 == behind or pair.1 == ahead)
        if behind != ahead and not is_taken { model.push((behind, ahead)) }
      }
      :snap(a) => {
        links.snap(Int(a) % count)
        model.retain(pair => pair.0 != names[Int(a) % count])
      }
      :release(a) => {
        links.release(Int(a) % count)
        name = names[Int(a) % count]
        model.retain(pair => pair.0 != name and pair.1 != name)
      }
      :remove(a) => {
        links.swap_remove(Int(a) % count)
        name = names.swap_remove(Int(a) % count)
        model.retain(pair => pair.0 != name and pair.1 != name)
      }
    }

    expect pairs(links).map(pair => (names[pair.0], names[pair.1])).sorted() == model.sorted()
  }
}
