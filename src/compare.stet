// Finds the edits that turn one wording into another, word by word.
import diff
import unicode
import ./anchors
import ./edits { Edit, Span }
import ./words

// The words `from..to` of the original are replaced by `added`.
data Change { from: Int, to: Int, added: List<Str> }

// The edits are in order, with at least one unchanged word between each and the next. They stay out
// of the spans to `avoid`, which are in order, unless that would take changing more words.
pub fn edits_between(original: Str, revised: Str, avoid: [Span] = []) -> List<Edit> {
  (old_words, new_words) = (words.split(original), words.split(revised))
  var offsets: List<Int> = [0]
  for at, word in old_words { offsets.push(offsets[at] + word.size) }

  passages = passages_in(avoid, offsets)
  var changes = align(old_words, whole_changes(old_words, new_words), passages)
  if not changes.all(it => it.is_clear(passages))
      and anchors.find(old_words, new_words, passages, changes.sum(it => it.to - it.from))
        is some(starts) {
    changes = align(old_words, changes_around(old_words, new_words, passages, starts), passages)
  }

  changes.map(change => Edit { span: change.span(offsets), words: change.added.join("") })
}

fn Change.span(self, offsets: [Int]) -> Span { Span { from: offsets[@from], to: offsets[@to] } }

// The same spans, counted in words. Two that share a word become one.
fn passages_in(spans: [Span], offsets: [Int]) -> List<Span> {
  counted = spans.map(span => Span {
    from: offsets.partition_point(it => it <= span.from) - 1,
    to: offsets.partition_point(it => it < span.to),
  })

  edits.clusters(counted).map(it => it.span)
}

fn Change.is_clear(self, passages: [Span]) -> Bool {
  next = passages.get(passages.partition_point(it => it.to <= @from)) else return true
  @to <= next.from
}

// Compares each stretch between the passages by itself. `starts` are their places in `new_words`.
fn changes_around(
  old_words: [Str],
  new_words: [Str],
  passages: [Span],
  starts: [Int],
) -> List<Change> {
  var changes = List<Change>(), old_from = 0, new_from = 0
  for at in 0..=passages.size {
    old_to = passages.get(at)?.from else old_words.size
    new_to = starts.get(at) else new_words.size
    for change in whole_changes(old_words[old_from..old_to], new_words[new_from..new_to]) {
      changes.push(Change { ..change, from: old_from + change.from, to: old_from + change.to })
    }

    passage = passages.get(at) else break
    old_from = passage.to
    new_from = new_to + passage.to - passage.from
  }

  changes
}

fn whole_changes(old_words: [Str], new_words: [Str]) -> List<Change> {
  join_fragments(old_words, find_changes(old_words, new_words))
}

fn find_changes(old_words: [Str], new_words: [Str]) -> List<Change> {
  var changes = List<Change>(), open = Change { from: 0, to: 0, added: [] }
  for item in diff.items(old_words, new_words) {
    match item {
      :removed(_) => open.to += 1
      :added(at) => open.added.push(new_words[at])
      :same(at, _) => {
        if not open.is_nothing() { changes.push(open) }
        open = Change { from: at + 1, to: at + 1, added: [] }
      }
    }
  }

  if not open.is_nothing() { changes.push(open) }
  changes
}

fn Change.is_deletion(self) -> Bool { @added.is_empty() }

fn Change.is_insertion(self) -> Bool { @from == @to }

fn Change.is_nothing(self) -> Bool { @is_deletion() and @is_insertion() }

// The last word that a plain deletion removes, or a plain insertion adds.
fn Change.last_word(self, old_words: [Str]) -> Str? {
  if @is_deletion() { old_words[@to - 1] } else if @is_insertion() { @added.last() } else { none }
}

fn Change.first_word(self, old_words: [Str]) -> Str? {
  if @is_deletion() { old_words[@from] } else if @is_insertion() { @added.first() } else { none }
}

// Where words repeat, the same deletion or insertion can be made in several places. These move it
// by one word, and return false if that would change its effect.
fn Change.slide_left(edit self, old_words: [Str]) -> Bool {
  from old_words

  passed = old_words[@from - 1]
  if @last_word(old_words) != passed { return false }
  if @added.pop() is not none { @added.insert(0, passed) }
  @from -= 1
  @to -= 1
  true
}

fn Change.slide_right(edit self, old_words: [Str]) -> Bool {
  passed = old_words[@to]
  if @first_word(old_words) != passed { return false }
  if not @is_deletion() { @added.push(@added.remove(0)) }
  @from += 1
  @to += 1
  true
}

// Slides each change as far left as it goes. That rejoins a deleted or inserted passage which the
// diff cut in two, by matching one of its words with the same word just outside it.
fn join_fragments(old_words: [Str], take changes: List<Change>) -> List<Change> {
  var joined = List<Change>()
  for next in take changes {
    var change = next
    loop {
      limit = match joined.last() {
        none => 0
        some(it) => if is_same_kind(it, change) { it.to } else { it.to + 1 }
      }

      while change.from > limit and change.slide_left(old_words) {}
      if joined.last()?.to != change.from { break }
      earlier = joined.remove(joined.size - 1)
      change = Change { from: earlier.from, to: change.to, added: earlier.added + change.added }
    }

    joined.push(change)
  }

  joined
}

fn is_same_kind(a: Change, b: Change) -> Bool {
  (a.is_deletion() and b.is_deletion()) or (a.is_insertion() and b.is_insertion())
}

// Slides each change right until it ends a sentence or a clause, or can go no further. Delegations
// that make the same change then make it in the same place, whatever else they've changed.
fn align(old_words: [Str], take changes: List<Change>, passages: [Span]) -> List<Change> {
  var limit = old_words.size
  for at in reverse 0..changes.size {
    edit best = changes[at]
    var moved = copy best
    while not (best.is_clear(passages) and ends_clause(best.last_word(old_words))) {
      if moved.to >= limit or not moved.slide_right(old_words) { break }
      if moved.is_clear(passages) or not best.is_clear(passages) { best = copy moved }
    }

    limit = best.from - 1
  }

  changes
}

fn ends_clause(word: Str?) -> Bool { word.map(it => unicode.trim(it)) is some("." | ";" | "。") }
