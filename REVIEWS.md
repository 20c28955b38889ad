# Reviews

## 2027-01-07, at 90b6d32

I read the code, and called the built server over HTTP. I tried:
- About 17,000 random negotiations of three delegations, in English and Chinese, with versions,
  rewordings, withdrawals, closings and packages. None got a 500.
- The edges of the rules on struck, agreed and withdrawn words, odd names, and two names traded.
- An observer, a stranger and no token on 20 requests, retries after a renaming and a change of
  seat, and eight delegations writing to one paragraph at once.
- 1,000 paragraphs with up to 30 versions each, 300 packages of 500 KB, a restart after `kill -9`,
  and a data file cut short. Nothing was lost or slow, and the short file was refused.

### Bugs, worst first
Each begins with a new paragraph. To "agree" an option, everyone endorses it and the chair closes.

**1. A delegation is recorded as accepting words that changed while it was away.**
- Input: The draft is `Vessels shall report. Logs are kept 2 years.` Ghana submits it unchanged, and
  the chair marks Ghana as not participating. Chile submits it with `5`, and Japan submits
  `Vessels shall report.` Japan endorses option 2 (`5`), and the chair closes on it and marks Ghana
  as participating again. Japan endorses option 3, which keeps the sentence, and the chair closes on
  that.
- Right: 409 `no_consensus` until Ghana endorses option 3. It has a say in that bracket, and all it
  ever supported was `2 years` (rule 3 in NOTES.md, and the last rule in SPEC.md).
- Got: The text prints `[Logs are kept 5 years. {Chile, Japan, Ghana} | {Japan}]`, and option 3 is
  ready. It closes for good on ` Logs are kept 5 years.`, with `accepted_by` of Chile, Japan and
  Ghana.

**2. `up_to_date` puts back words that the delegation deleted and everyone agreed to strike.**
- Input: The draft is `Vessels shall report catches to the Secretariat every month in writing.`
  Chile submits `Vessels shall report catches in writing.`, Ghana `Vessels shall report catches.`
  and Japan `Vessels shall report landings via the Secretariat in writing.` Agree option 2, Chile's
  deletion, and ask for Japan's version.
- Right: An `up_to_date` without `every month`, which is in neither Japan's version nor the agreed
  text.
- Got: `Vessels shall report landings via the Secretariat every month in writing.` Submitting that
  gets 200, so Japan proposes those words with no warning.
- A replacement is undone too. For `Large vessels may not transship at sea in May.`, the three
  submit `Large vessels shall land catches in May.`, `Large vessels are exempt.` and
  `Large seiners shall not transship at night in May.` Once option 2 is agreed, Japan's `up_to_date`
  has `at sea` for its `at night`.

**3. Identical versions aren't pooled after one rewording, and the words can go in twice.**
- Input: The draft is `Vessels shall report to the Secretariat.` Chile submits
  `Vessels shall report promptly to the Secretariat.` and rewords option 2 as
  `to the flag State and`. Japan submits exactly what Chile now has,
  `Vessels shall report to the flag State and to the Secretariat.` Japan may also submit before the
  rewording.
- Right: One bracket, with an option that both propose, on the ready list. SPEC.md pools identical
  proposals. README.md's limit is for two rewordings or agreed words, and this has neither.
- Got: Two brackets, with each delegation shown as against the other's, and an empty ready list:
  `report [{Japan} | to the flag State and {Chile}] to the [{Chile} | flag State and to the {Japan}]`.
  If each endorses the other's, both are ready, and closing them gives
  `Vessels shall report to the flag State and to the flag State and to the Secretariat.`

**4. Struck words can come back once the passage around them is kept.**
- Input: The draft is `Vessels shall report all catches daily.` Chile submits
  `Vessels shall report catches daily.` and Japan `Vessels shall report daily.` Agree option 2,
  which strikes `all`, and option 3, which keeps `catches`. Chile submits the draft.
- Right: 409 `changes_agreed`, as it gets before the second closing. By NOTES.md, a version mustn't
  put back words that were struck out.
- Got: 200, and `Vessels shall report [{Japan} | all {Chile}] catches daily.`

**5. `TÜRKİYE` isn't the same name as `Türkiye`.** That's how the ticket's own example is written in
capitals, with U+0130.
- Input: With `Türkiye` and `Japan` listed, rename `TÜRKİYE` as `Turkey`, or rename `Japan` as
  `TÜRKİYE`, or list `TÜRKİYE`.
- Right: 200, 409 `name_taken`, and no new delegation, since names match "whatever the case".
- Got: 404, 200 with both names in the list (against rule 12), and a second participating
  delegation, which can't be removed.

**6. An insertion that was turned down comes back by rewording the option beside it.**
- Input: The draft is `Vessels shall report catches.` Chile submits
  `Vessels shall report all catches.` Agree option 1, which inserts nothing. Chile submits
  `Vessels shall report landings.` and rewords option 4 as `all catches`.
- Right: 409 `changes_agreed`, as submitting the same text gets. By NOTES.md, nobody can put it back
  "by a version or by rewording an option".
- Got: 200, and `Vessels shall report [catches | all catches {Chile}].`

**7. Rewording an option as a negative number joins it to the word before.**
- Input: The draft is `Fish is kept at 0 degrees.` Chile submits it with `4`, and rewords option 2
  as `-18`.
- Right: `Fish is kept at -18 degrees.` By NOTES.md, new words that start with a sign get the space
  that was before the option.
- Got: Chile's version is `Fish is kept at-18 degrees.` The printed text does show `⁀-18`.

### For the owner to decide
These follow the rules as they're written, but could hurt someone. I saw each of them.
- **Should a renaming be on the roll?** The chair renames Japan as `Nauru`, seats its own account
  for it, endorses, closes, unseats the account and renames it back. The bracket is accepted by
  Japan, and the roll shows only a seat for `Nauru`. That defeats what the roll was added for.
- **Should a new version undo a withdrawal?** Chile and Japan both propose `should`, and Chile
  withdraws from it. Chile then changes another word of its version. It supports `should` again with
  no warning, and that's ready to close for good.
- **Should an absent delegation be shown as a supporter?** In bug 1, Ghana is printed beside options
  that arose after it left, and gets 403 for withdrawing. Marking it absent a second time gets 409
  `has_position`.
- **Should agreed words be open to change while the passage around them is?** In README.md's
  example, once `5` is agreed, Chile can submit `9 months`. `[5 years | 9 months {Chile}]` then
  stays even if Japan withdraws its deletion.
- **Should another kind of space let struck words back?** Once `all` is struck from
  `report all catches`, it makes a new bracket if it has two spaces, a no-break space or a line
  break before it. Pasting a rewrapped copy of the draft could do that by accident.
- **Should names that look alike be the same?** `Côte d'Ivoire` and `Côte d’Ivoire` list as two
  delegations, and so do `Japan` and `Japan` with a zero-width space. That space alone is a name
  too.
- **Should the 10,000-byte limit stand?** It's settled, but once closings take a paragraph past it,
  a delegation's own `up_to_date` gets 400.

## 2027-01-07, at b3b72e2

A second review of the same code, which looked where the first didn't. On the built server I tried:
- About 5,000 negotiations with a known result, in which delegations share some of their edits, and
  every bracket is closed, singly or in a package. 198 ended on another text. The five of those that
  I read were all bug 8, and none of the 198 differed only in its spaces.
- Data from four older builds, with 900 random negotiations each, carried on after the upgrade.
  No version, support or agreement changed, and nothing got a 500.
- Lists, numbers, odd account names, logging out, bad cursors and a reused `Idempotency-Key`.
- A data file that can't grow, which got 507 and lost nothing, and full memory.
- Eight of the largest paragraphs in one measure, 50 levels of nesting and 500 agreements in one
  paragraph. None of the requests that I timed took over 0.2 seconds.

I didn't try the 8-second package closing.

### Bugs, worst first
The numbers go on from the first review's, and "agree" means the same.

**8. An insertion that two delegations both make isn't pooled if one also changes the next word, so
it can go in twice.** Unlike bug 3, this takes no rewording.
- Input: The draft is `Vessels shall discard sharks.` Chile submits
  `Vessels shall not discard sharks.` and Japan `Vessels shall not retain sharks.` Agree option 2
  (`not`), ask for Japan's version, and agree option 4.
- Right: Japan isn't shown as against `not`, and the word is never doubled. Both proposed it at the
  same place, and SPEC.md pools identical proposals.
- Got: `Vessels shall [{Japan} | not {Chile}] [discard {Chile} | not retain {Japan}] sharks.` After
  the first closing, Japan's `up_to_date` is `Vessels shall not not retain sharks.`, the opposite of
  what it submitted. The second closing makes that the measure's text, for good. A whole new
  sentence is doubled in the same way.

**9. Deleting one item of a list can make the next one agreed, so that it can never be deleted.**
- Input: The draft is `This covers tuna, sharks, rays.` Chile submits `This covers tuna, rays.` and
  Japan `This covers tuna, sharks.` Agree option 4, Chile's. Japan submits `This covers tuna.`
- Right: Japan's deletion of `rays` stays open, or at least can be proposed again. The two deleted
  different words. If Japan submits nothing until Chile's deletion is agreed, the agreed text is the
  same, and its `This covers tuna.` gets 200.
- Got: The deletions are rivals, in `[sharks, rays | rays {Chile} | sharks {Japan}]`. After the
  closing, Japan's `up_to_date` has `rays` back, and its submission gets 409 `changes_agreed`. The
  last two items of a list on separate lines, `(b) sharks` and `(c) rays`, go the same way.

**10. An account that's named by an email address can never be seated.**
- Input: Join as `jun@mofa.example`, which gets 200 and can log in. The chair sends
  `PUT M/seats/jun@mofa.example` with `{"role":"observer"}`, with or without `%40` for the `@`.
- Right: 200, since by NOTES.md "a chair can seat any account by its name". Or else joining should
  refuse such a name.
- Got: 404, `Nobody has that name.`

**11. Changing one sentence can wipe the endorsements of unchanged words in another.**
- Input: The draft is `Vessels shall report catches. Logs are kept 2 years.` Chile submits it with
  `log landings` for `report catches`, and Japan with `must` for `shall`. Agree option 4 (`must`).
  Chile rewords option 2 as `promptly report all catches`, and Japan endorses that, option 5, which
  is then ready. Chile submits its `up_to_date` with only `2` changed to `5`.
- Right: Option 5 keeps its id and Japan's endorsement, and stays ready. By README.md, an option
  whose wording is unchanged keeps both.
- Got: `Vessels must [{Japan} | promptly {Chile}] report [{Japan} | all {Chile}] catches.` Japan is
  shown as against the words that it endorsed, nothing is ready, and closing option 5 gets 404.

**12. Rewording the next option can change an agreed number.**
- Input: The draft is `The limit is 60 tonnes.` Chile submits it with `70`, and that's agreed. Chile
  submits `The limit is 70 kg.` and rewords option 4 as `,000 tonnes`.
- Right: 409 `changes_agreed`, as submitting `The limit is 70,000 tonnes.` gets. By NOTES.md,
  `70,000` is one word, and by README.md a rewording never runs two words together.
- Got: 200, and Chile's version is `The limit is 70,000 tonnes.` The printed text does show
  `70 [tonnes | ⁀,000 tonnes {Chile}]`, and it closes on that if everyone endorses it.

### For the owner to decide
These follow the rules as they're written, but could hurt someone. I saw each of them.
- **Should a stranger be able to fill the store?** Anyone can join and chair a measure, and ended
  packages are kept without limit. With `STET_MEMORY=1G`, a stranger offered and took back 1,394
  packages of 500 KB in 8 seconds. A version in another chair's measure then got 507. It went
  through after a restart, but no route removes a measure or a package.
- **Should a package list words that it won't close on?** In `Logs are kept 2 years.`, `5` is agreed
  while Japan proposes to delete the sentence. A package that keeps the sentence is listed with
  ` Logs are kept 2 years.`, both when it's accepted and afterwards, and closes on `5 years`.
- **Should an option undo an agreement that its proposer never touched?** For
  `The closure lasts 72 days each calendar year.`, Chile proposes `90`, Ghana `covers one` for
  `lasts 72 days each`, and Japan `per season` for `each calendar year`. Once `90` is agreed,
  Japan's `up_to_date` has `90 days per season`, but its option still has `72`. Agreeing that gives
  `The closure lasts 72 days per season.`
- **Should the chair be able to drop a delegation that has just said no?** Japan, which has no
  version, accepts a package and then withdraws. The chair marks it as not participating, and closes
  the package without it.
- **Should a closed bracket keep its record?** Chile proposes `90` and Japan `60`, and `90` is
  agreed. When Japan submits its `up_to_date`, `60` goes, and Japan is shown as having proposed
  `90`. If both withdraw their versions, the option that the roll names is gone too.
- **Should a sign or a quote be allowed before an agreed word?** Once `70` is agreed in
  `Fines are 70 a day.`, a version with `$70` gets 409 `changes_agreed`. So does one that only puts
  quotes or parentheses around an agreed word.
