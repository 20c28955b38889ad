// Finds where a revised wording has the passages that it must keep whole. A plain diff can miss
// them, by matching some of their words with copies nearby.
import ./edits { Span }

// One way to match the start of each wording. It's the number of words kept, in units of
// `per_word`, plus the position of its last Anchor. So the greater of two keeps more, or finds
// passages later.
type Match = Int

const per_word = 1 << 32
const impossible: Match = -1

// A passage was found `at` this word of the revised wording.
data Anchor { at: Int, previous: Int }

// Where each passage begins in `new_words`, or none if keeping them all would remove more than
// `may_remove` of `old_words`. The passages count words and not bytes, and are apart and in order.
pub fn find(old_words: [Str], new_words: [Str], passages: [Span], may_remove: Int) -> List<Int>? {
  may_add = may_remove + new_words.size - old_words.size

  // Numbers are quicker to compare.
  var numbers = Map<Text, Int>()
  before = old_words.map(word => numbers.get_or_insert(word, numbers.size))
  after = new_words.map(word => numbers.get_or_insert(word, numbers.size))

  // This is the usual table for a longest common subsequence, a row at a time, and only as wide as
  // those limits. `row[i]` matches `before[..done]` with `after[..done + i - may_remove]`. The
  // first anchor stands for the start.
  var row = List.filled(may_remove, impossible) + List.filled(may_add + 1, 0) + [impossible]
  var anchors: List<Anchor> = [Anchor { at: 0, previous: 0 }], done = 0
  for passage in passages + [Span { from: before.size, to: before.size }] {
    for word in before[done..passage.from] {
      var best = impossible
      for i in max(may_remove - done - 1, 0)..min(row.size - 1, after.size + may_remove - done) {
        if row[i] != impossible and after.get(done + i - may_remove) == word {
          best = max(best, row[i] + per_word)
        }

        best = max(best, row[i + 1])
        row[i] = best
      }

      done += 1
    }

    wanted = before[passage.from..passage.to]
    if wanted.is_empty() { break }
    var best = impossible
    for i in 0..row.size - 1 {
      at = done + i - may_remove
      if row[i] != impossible and has_at(after, at, wanted) {
        anchors.push(Anchor { at, previous: row[i] % per_word })
        best = max(best, (row[i] / per_word + wanted.size) * per_word + anchors.size - 1)
      }

      row[i] = best
    }

    done = passage.to
  }

  whole = row[may_add]
  if whole == impossible or whole / per_word < before.size - may_remove { return none }

  var found = List<Int>(), next = whole % per_word
  while next > 0 {
    found.push(anchors[next].at)
    next = anchors[next].previous
  }

  found.reversed()
}

fn has_at(all: [Int], at: Int, wanted: [Int]) -> Bool {
  at + wanted.size <= all.size and all[at..at + wanted.size] == wanted
}
