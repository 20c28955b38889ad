test "a passage is found whole, and as late as it can be without removing more" {
  (passage, once) = (Span { from: 1, to: 3 }, ["x", "a", "b"])
  expect find(once, ["x", "a", "y", "a", "b", "b"], [passage], 0) == some([3])
  expect find(once, ["x", "a", "b", "a", "b"], [passage], 0) == some([3])
  expect find(once, ["x", "a", "y", "b"], [passage], 0) is none
  expect find(["x", "a", "b", "y", "z"], ["x", "y", "z", "a", "b"], [passage], 1) is none
}

type Word = a | b
type Words = List<Word> where it.size <= 7

// The most words that can be kept from here on, if `passage` is kept whole. It tries every way.
fn most_kept(before: [Word], after: [Word], passage: Span, i: Int, j: Int) -> Int? {
  if i == before.size { return 0 }
  size = if i == passage.from { passage.to - i } else { 1 }
  var ways = List<Int?>()
  if i != passage.from { ways.push(most_kept(before, after, passage, i + 1, j)) }
  if j < after.size { ways.push(most_kept(before, after, passage, i, j + 1)) }
  if j + size <= after.size and after[j..j + size] == before[i..i + size] {
    ways.push(most_kept(before, after, passage, i + size, j + size).map(it => it + size))
  }

  ways.filter_map(it => it).max()
}

test "a passage is found just when a plain search finds it" (
  head: Words,
  middle: Words,
  after: Words,
  spare: u8,
) {
  before = copy head.first_items(3) + [Word.a] + middle.first_items(3)
  passage = Span { from: min(head.size, 3), to: min(min(head.size, 3) + 2, before.size) }
  may_remove = max(Int(spare) % before.size, before.size - after.size)
  found = find(before.map(it => it.name), after.map(it => it.name), [passage], may_remove)
  expect (found is not none)
    == (most_kept(before, after, passage, 0, 0) is some(kept) and kept >= before.size - may_remove)
  if found is some([at]) {
    expect after[at..at + passage.to - passage.from] == before[passage.from..passage.to]
  }
}
