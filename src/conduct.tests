// These forge changes that the routes never make. views.tests checks that fair ones are allowed.
import ./paragraph { forged, with_forged_version }
import ./paragraph_helpers { agree_on, both, chile, id_of, japan }

fn endorse_by_both(edit paragraph: Paragraph, words: Str) {
  for delegation in both { paragraph.endorse(delegation, id_of(paragraph, words)) }
}

// "[Vessels | Ships] [shall | may] report [in [30 | 60] days | ]."
fn four_brackets() -> Paragraph {
  var paragraph = Paragraph("Vessels shall report in 30 days.")
  paragraph.submit(chile, "Ships shall report in 60 days.")
  paragraph.submit(japan, "Vessels may report.")
  paragraph
}

fn agreement(paragraph: Paragraph, at: Int, words: Str) -> Agreement {
  Agreement { span: paragraph.brackets[at].span, words, accepted_by: both }
}

test "an agreement has to have the words that were accepted" {
  var before = four_brackets()
  endorse_by_both(edit before, " may")
  words = each(" may", " shall", " must", " may not", " m ay", "may", "")
  expect is_by_consensus(before, [agreement(before, 1, words)], both) == (words == " may")
}

test "an agreement needs a participant, and names exactly those that there are" {
  var before = four_brackets()
  endorse_by_both(edit before, " may")
  choices: List<List<DelegationId>> = [[], [japan], both, [chile, japan, 2]]
  (participants, named) = (choices[each(0..4)], choices[each(0..4)])
  new = Agreement { ..agreement(before, 1, " may"), accepted_by: named }
  expect is_by_consensus(before, [new], participants)
    == (named == participants and named.size is 1 | 2)
}

test "a passage is kept with the words that were agreed inside it, and not before" {
  var before = four_brackets()
  endorse_by_both(edit before, " in 30 days")
  words = each(" in 60 days", " in 30 days", "in 60 days", "")
  expect not is_by_consensus(before, [agreement(before, 2, words)], both)

  agree_on(edit before, "60")
  expect is_by_consensus(before, [agreement(before, 2, words)], both) == (words == " in 60 days")
}

test "earlier agreements stay as they are, and in order" {
  var before = four_brackets()
  for words in ["Ships", "60"] { agree_on(edit before, words) }
  endorse_by_both(edit before, " may")
  (ships, may, sixty) = (before.agreements[0], agreement(before, 1, " may"), before.agreements[1])
  expect is_by_consensus(before, [ships, may, sixty], both)

  forged: List<List<Agreement>> = [
    [ships, may],
    [sixty, ships],
    [may, ships, sixty],
    [ships, sixty, may],
    [ships, may, may, sixty],
    [ships, may, Agreement { ..sixty, words: " 30" }],
    [ships, Agreement { ..may, span: Span { from: 7, to: 20 } }, sixty],
    [ships, Agreement { ..ships, words: "Ships " }, sixty],
  ]
  for agreements in forged { expect not is_by_consensus(before, agreements, both) }
}

// Whether Chile, or the chair, may make this change to the brackets once Japan has endorsed every
// option.
fn is_fair(forge: fn(edit List<Bracket>)) -> Bool {
  var before = four_brackets()
  for id in before.brackets.flat_map(it => it.options).map(it => it.id) {
    before.endorse(japan, id)
  }

  speaks_only_for_self(each(Role.delegate(chile), :chair), before, forged(before, forge))
}

test "nobody clears another delegation's endorsement of unchanged words" {
  (at, position) = (each(0..4), each(0, 1))
  expect is_fair(_ => {})
  expect not is_fair(all => all[at].options[position].endorsers.clear())
}

test "nobody endorses for another delegation" {
  expect not is_fair(all => all[0].options[1].endorsers.push(2))
}

test "words can't change under an option's id, or take its endorsements to a new one" {
  var before = four_brackets()
  before.endorse(japan, id_of(before, " 60"))
  var after = copy before
  after.reword(chile, id_of(before, " 60"), "90")
  expect speaks_only_for_self(:delegate(chile), before, after)

  // The changed option, and the one for keeping the passage that it's in.
  (at, position) = each((3, 1), (2, 0))
  old_id = before.brackets[at].options[position].id
  for forgery in [
    forged(after, all => all[at].options[position].id = old_id),
    forged(after, all => all[at].options[position].endorsers.push(japan)),
    forged(after, all => all[at].options[position].id = after.first_unused_id()),
    forged(after, all => all[2].options[0].id = all[3].options[1].id),
    forged(after, all => all[0].options[1].id = all[3].options[1].id),
  ] {
    expect not speaks_only_for_self(:delegate(chile), before, forgery)
  }
}

test "nobody withdraws for another delegation" {
  before = four_brackets()
  var after = copy before
  after.withdraw(japan, id_of(before, " may"))
  actor = each(Role.delegate(chile), :delegate(japan), :chair, :observer)
  expect speaks_only_for_self(actor, before, after) == (actor == :delegate(japan))
}

test "pooling an insertion may cut another delegation's replacement, and do no more to its version" {
  var before = Paragraph("Ships shall discard cod.")
  before.submit(japan, "Ships shall not retain cod.")
  before.withdraw(japan, id_of(before, " not retain"))
  var after = copy before
  after.submit(chile, "Ships shall not discard cod.")
  expect speaks_only_for_self(:delegate(chile), before, after)

  ships = Span { from: 0, to: 5 }
  for forgery in [
    with_forged_version(after, it => it.text = "Ships shall retain cod."),
    with_forged_version(after, it => it.edits.insert(0, Edit { span: ships, words: "Ships" })),
    with_forged_version(after, it => _ = it.withdrawals.remove(0)),
    with_forged_version(after, it => it.withdrawals[1].span = ships),
  ] {
    expect not speaks_only_for_self(:delegate(chile), before, forgery)
  }
}

test "a paragraph that was saved with a proposer missing can be endorsed, and is then mended" {
  saved = forged(four_brackets(), all => all[3].options[1].proposers.clear())
  expect not reproduces_versions(four_brackets(), saved)

  var endorsed = copy saved
  endorsed.endorse(japan, id_of(saved, "Ships"))
  expect reproduces_versions(saved, endorsed)
  expect not reproduces_versions(saved, forged(saved, all => all[0].options[1].proposers.push(2)))

  endorsed.close(id_of(saved, "Ships"), both)
  expect joining.is_exact(Layout(endorsed), endorsed.versions)
}

test "a package's agreements have the words of all of its options, and there are no others" {
  var before = four_brackets()
  agree_on(edit before, "Ships")
  ids = [" in 30 days", " may", " 60"].map(words => id_of(before, words))
  (ships, may) = (before.agreements[0], agreement(before, 1, " may"))
  kept = agreement(before, 2, " in 60 days")
  expect is_by_package(before, [ships, may, kept], ids, both)

  forged: List<List<Agreement>> = [
    [ships],
    [ships, may],
    [may, kept],
    [may, ships, kept],
    [ships, may, may, kept],
    [ships, may, agreement(before, 3, " 60")],
    [ships, may, kept, agreement(before, 3, " 60")],
    [ships, Agreement { ..may, words: " shall" }, kept],
    [ships, Agreement { ..may, accepted_by: [chile] }, kept],
    [Agreement { ..ships, words: "Vessels" }, may, kept],
  ]
  for agreements in forged { expect not is_by_package(before, agreements, ids, both) }
  for words in [" in 30 days", "in 60 days", " in60 days", " in 6 0 days", " in 60 days."] {
    expect not is_by_package(before, [ships, may, Agreement { ..kept, words }], ids, both)
  }

  expect not is_by_package(before, [ships, may, kept], [ids[0], ids[2]], both)
}

test "a package can't close on options that clash, are closed or leave a bracket open inside" {
  var before = four_brackets()
  agree_on(edit before, "Ships")
  (ships, may) = (before.agreements[0], agreement(before, 1, " may"))
  cases: List<(List<Text>, List<Agreement>)> = [
    ([" may", " shall"], [ships, agreement(before, 1, each(" may", " shall"))]),
    ([" may", "Ships"], [ships, may]),
    (["", " 60"], [ships, agreement(before, 2, "")]),
    ([" may", " in 30 days"], [ships, may, agreement(before, 2, " in 30 days")]),
  ]
  for (options, agreements) in cases {
    expect not is_by_package(before, agreements, options.map(it => id_of(before, it)), both)
  }
}
