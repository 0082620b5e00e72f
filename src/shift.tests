type Strip = List<Item> where 1 <= it.size <= 12
type Item = Int where 0 <= it <= 3  // 0 is a blank.

fn shifts_between(before: [Item], after: [Item]) -> List<Shift> {
  helpful(
    before.size,
    (to, from) => Int(after[to] != if from is some(at) { before[at] } else { 0 }),
  )
}

fn wrong_after(shift: Shift, take items: List<Item>, target: [Item]) -> Int {
  for change in shift.edits(items.size) {
    for _ in 0..shift.distance.abs() {
      if change.inserts {
        items.insert(change.at, 0)
        items.pop()
      } else {
        items.remove(change.at)
        items.push(0)
      }
    }
  }

  differences(items, target)
}

fn differences(a: [Item], b: [Item]) -> Int {
  List.filled_by(a.size, at => Int(a[at] != b[at])).sum()
}

test "each shift gains what it says, and the best of all is among them" (
  before: Strip,
  others: Strip,
) {
  after = others.repeat(12).first_items(before.size)
  wrong = differences(before, after)
  found = shifts_between(before, after)
  for shift in found {
    expect shift.gain == wrong - wrong_after(shift, before, after)
  }

  var best = 0
  for end in 0..=before.size {
    for start in 0..end {
      for distance in start - end + 1..end - start {
        best =
          max(best, wrong - wrong_after(Shift { start, end, distance, gain: 0 }, before, after))
      }
    }
  }

  expect (found.map(shift => shift.gain).max() else 0) == best
}
