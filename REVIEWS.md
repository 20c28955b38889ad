# Reviews

## 2027-01-07, at 90b6d32

I read the code, and called the built server over HTTP. I tried:
- About 17,000 random negotiations of three delegations, in English and Chinese, with versions,
  rewordings, withdrawals, closings and packages. None got a 500.
- The edges of the rules on struck, agreed and withdrawn words, odd names, and two names traded.
- An observer, a stranger and no token on 20 requests, retries after a renaming and a change of
  seat, and eight delegations writing to one paragraph at once.
- 1,000 paragraphs with up to 30 versions each, 300 packages of 500 KB, a restart after `kill -9`,
  and a data file cut short. Nothing was lost or slow, and the short file was refused.

### Bugs, worst first
Each begins with a new paragraph. To "agree" an option, everyone endorses it and the chair closes.

**1. A delegation is recorded as accepting words that changed while it was away.**
- Input: The draft is `Vessels shall report. Logs are kept 2 years.` Ghana submits it unchanged, and
  the chair marks Ghana as not participating. Chile submits it with `5`, and Japan submits
  `Vessels shall report.` Japan endorses option 2 (`5`), and the chair closes on it and marks Ghana
  as participating again. Japan endorses option 3, which keeps the sentence, and the chair closes on
  that.
- Right: 409 `no_consensus` until Ghana endorses option 3. It has a say in that bracket, and all it
  ever supported was `2 years` (rule 3 in NOTES.md, and the last rule in SPEC.md).
- Got: The text prints `[Logs are kept 5 years. {Chile, Japan, Ghana} | {Japan}]`, and option 3 is
  ready. It closes for good on ` Logs are kept 5 years.`, with `accepted_by` of Chile, Japan and
  Ghana.

**2. `up_to_date` puts back words that the delegation deleted and everyone agreed to strike.**
- Input: The draft is `Vessels shall report catches to the Secretariat every month in writing.`
  Chile submits `Vessels shall report catches in writing.`, Ghana `Vessels shall report catches.`
  and Japan `Vessels shall report landings via the Secretariat in writing.` Agree option 2, Chile's
  deletion, and ask for Japan's version.
- Right: An `up_to_date` without `every month`, which is in neither Japan's version nor the agreed
  text.
- Got: `Vessels shall report landings via the Secretariat every month in writing.` Submitting that
  gets 200, so Japan proposes those words with no warning.
- A replacement is undone too. For `Large vessels may not transship at sea in May.`, the three
  submit `Large vessels shall land catches in May.`, `Large vessels are exempt.` and
  `Large seiners shall not transship at night in May.` Once option 2 is agreed, Japan's `up_to_date`
  has `at sea` for its `at night`.

**3. Identical versions aren't pooled after one rewording, and the words can go in twice.**
- Input: The draft is `Vessels shall report to the Secretariat.` Chile submits
  `Vessels shall report promptly to the Secretariat.` and rewords option 2 as
  `to the flag State and`. Japan submits exactly what Chile now has,
  `Vessels shall report to the flag State and to the Secretariat.` Japan may also submit before the
  rewording.
- Right: One bracket, with an option that both propose, on the ready list. SPEC.md pools identical
  proposals. README.md's limit is for two rewordings or agreed words, and this has neither.
- Got: Two brackets, with each delegation shown as against the other's, and an empty ready list:
  `report [{Japan} | to the flag State and {Chile}] to the [{Chile} | flag State and to the {Japan}]`.
  If each endorses the other's, both are ready, and closing them gives
  `Vessels shall report to the flag State and to the flag State and to the Secretariat.`

**4. Struck words can come back once the passage around them is kept.**
- Input: The draft is `Vessels shall report all catches daily.` Chile submits
  `Vessels shall report catches daily.` and Japan `Vessels shall report daily.` Agree option 2,
  which strikes `all`, and option 3, which keeps `catches`. Chile submits the draft.
- Right: 409 `changes_agreed`, as it gets before the second closing. By NOTES.md, a version mustn't
  put back words that were struck out.
- Got: 200, and `Vessels shall report [{Japan} | all {Chile}] catches daily.`

**5. `TÜRKİYE` isn't the same name as `Türkiye`.** That's how the ticket's own example is written in
capitals, with U+0130.
- Input: With `Türkiye` and `Japan` listed, rename `TÜRKİYE` as `Turkey`, or rename `Japan` as
  `TÜRKİYE`, or list `TÜRKİYE`.
- Right: 200, 409 `name_taken`, and no new delegation, since names match "whatever the case".
- Got: 404, 200 with both names in the list (against rule 12), and a second participating
  delegation, which can't be removed.

**6. An insertion that was turned down comes back by rewording the option beside it.**
- Input: The draft is `Vessels shall report catches.` Chile submits
  `Vessels shall report all catches.` Agree option 1, which inserts nothing. Chile submits
  `Vessels shall report landings.` and rewords option 4 as `all catches`.
- Right: 409 `changes_agreed`, as submitting the same text gets. By NOTES.md, nobody can put it back
  "by a version or by rewording an option".
- Got: 200, and `Vessels shall report [catches | all catches {Chile}].`

**7. Rewording an option as a negative number joins it to the word before.**
- Input: The draft is `Fish is kept at 0 degrees.` Chile submits it with `4`, and rewords option 2
  as `-18`.
- Right: `Fish is kept at -18 degrees.` By NOTES.md, new words that start with a sign get the space
  that was before the option.
- Got: Chile's version is `Fish is kept at-18 degrees.` The printed text does show `⁀-18`.

### For the owner to decide
These follow the rules as they're written, but could hurt someone. I saw each of them.
- **Should a renaming be on the roll?** The chair renames Japan as `Nauru`, seats its own account
  for it, endorses, closes, unseats the account and renames it back. The bracket is accepted by
  Japan, and the roll shows only a seat for `Nauru`. That defeats what the roll was added for.
- **Should a new version undo a withdrawal?** Chile and Japan both propose `should`, and Chile
  withdraws from it. Chile then changes another word of its version. It supports `should` again with
  no warning, and that's ready to close for good.
- **Should an absent delegation be shown as a supporter?** In bug 1, Ghana is printed beside options
  that arose after it left, and gets 403 for withdrawing. Marking it absent a second time gets 409
  `has_position`.
- **Should agreed words be open to change while the passage around them is?** In README.md's
  example, once `5` is agreed, Chile can submit `9 months`. `[5 years | 9 months {Chile}]` then
  stays even if Japan withdraws its deletion.
- **Should another kind of space let struck words back?** Once `all` is struck from
  `report all catches`, it makes a new bracket if it has two spaces, a no-break space or a line
  break before it. Pasting a rewrapped copy of the draft could do that by accident.
- **Should names that look alike be the same?** `Côte d'Ivoire` and `Côte d’Ivoire` list as two
  delegations, and so do `Japan` and `Japan` with a zero-width space. That space alone is a name
  too.
- **Should the 10,000-byte limit stand?** It's settled, but once closings take a paragraph past it,
  a delegation's own `up_to_date` gets 400.
