// Finds where a revised wording has the passages that it must keep whole. A plain diff can miss
// them, by matching some of their words with copies nearby.
import ./edits { Span }

// One way to match the start of each wording. `anchor` is the position of its last Anchor, or -1.
data Match { kept: Int, anchor: Int }

// A passage was found `at` this word of the revised wording.
data Anchor { at: Int, previous: Int }

// On a tie, the passages are found as late as they can be.
fn better(a: Match?, b: Match?) -> Match? {
  (some(first), some(second)) = (a, b) else return a else b
  if (first.kept, first.anchor) < (second.kept, second.anchor) { b } else { a }
}

// Where each passage begins in `new_words`, or none if keeping them all would remove more than
// `may_remove` of `old_words`. The passages count words and not bytes, and are apart and in order.
pub fn find(old_words: [Str], new_words: [Str], passages: [Span], may_remove: Int) -> List<Int>? {
  may_add = may_remove + new_words.size - old_words.size

  // This is the usual table for a longest common subsequence, a row at a time, and only as wide as
  // those limits. `row[i]` matches `old_words[..done]` with `new_words[..done + i - may_remove]`.
  var row = List<Match?>(), anchors = List<Anchor>(), done = 0, rest = passages
  for i in 0..=may_remove + may_add {
    row.push(if i < may_remove { none } else { Match { kept: 0, anchor: -1 } })
  }

  while done < old_words.size {
    is_passage = rest.first()?.from == done
    wanted = old_words[done..if is_passage { rest[0].to } else { done + 1 }]
    for i in 0..row.size {
      at = done + i - may_remove
      var best: Match? = if i > 0 { row[i - 1] } else { none }
      if not is_passage and i + 1 < row.size { best = better(best, row[i + 1]) }
      if row[i] is some(before) and has_at(new_words, at, wanted) {
        if is_passage { anchors.push(Anchor { at, previous: before.anchor }) }
        anchor = if is_passage { anchors.size - 1 } else { before.anchor }
        best = better(best, Match { kept: before.kept + wanted.size, anchor })
      }

      row[i] = best
    }

    done += wanted.size
    if is_passage { rest = rest[1..] }
  }

  whole = try row[may_add]
  if whole.kept < old_words.size - may_remove { return none }

  var found = List<Int>(), next = whole.anchor
  while next >= 0 {
    found.push(anchors[next].at)
    next = anchors[next].previous
  }

  found.reversed()
}

fn has_at(all: [Str], at: Int, wanted: [Str]) -> Bool {
  at + wanted.size <= all.size and all[at..at + wanted.size] == wanted
}

test "a passage is found whole, and as late as it can be without removing more" {
  (passage, once) = (Span { from: 1, to: 3 }, ["x", "a", "b"])
  expect find(once, ["x", "a", "y", "a", "b", "b"], [passage], 0) == some([3])
  expect find(once, ["x", "a", "b", "a", "b"], [passage], 0) == some([3])
  expect find(once, ["x", "a", "y", "b"], [passage], 0) is none
  expect find(["x", "a", "b", "y", "z"], ["x", "y", "z", "a", "b"], [passage], 1) is none
}
