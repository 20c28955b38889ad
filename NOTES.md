# Notes

## Rules that must always hold
1. Selecting my delegation's alternatives gives back exactly what we submitted, spaces included,
   even where a bracket has closed on other words.
2. No bracket closes unless every participating delegation accepts the same option, singly or in the
   package that closes it. A package closes whole or not at all, and our acceptance of it is never
   counted towards any other closing.
3. We are never counted as endorsing or accepting words that changed after we did so, or while we
   weren't participating.
4. Wording that has been agreed doesn't change unless everyone agrees again. It keeps its words and
   its order whatever is proposed beside it, and words added there enter the measure only when every
   participating delegation accepts them in their own bracket.
5. An observer never learns which country proposed or supports what. A country that's named in the
   wording itself stays.
6. Only our own delegates speak for our delegation, and nobody without a seat sees the measure.
7. A submission, an endorsement or a closing that was acknowledged is never lost.
8. Every seat given or taken away, every change in who participates, every renaming and every
   closing is on the roll, in order, so that I can tell which delegation each seat was given for.
   Nobody can alter or remove an entry.
9. Renaming a delegation gives it no version, endorsement or acceptance, takes none away, and
   changes no wording, even where the wording names the country.
10. No two of a measure's delegations have the same name.
11. An insertion that two delegations both propose, one of them at the edge of a replacement, enters
    the measure once at most.

## Other rules
The limits in README.md say where the program falls short of its rules.

### Delegations' names
- Names are the same if they differ only in case, in spaces at their ends, or in the number or kind
  of spaces between their words. That goes for listing, seating and asking for a version too.
  Accents count, and so does a space inside a word, as in "Viet Nam" and "Vietnam".
- The chair can rename any listed delegation, at any stage and any number of times. It gets
  `new_name` as typed, and the reply is the measure. The refusals go in the order 403, 400 for a
  name that couldn't be listed, 404 for an unknown `name`, and 409 `name_taken`.
- The new name takes the old one's place everywhere but in the roll's earlier entries. The old one
  no longer finds the delegation, and is free for another. The delegation keeps its place in the
  list, and its delegates.

### Brackets
- Words are compared exactly, with their case and the space before them. Punctuation is a word of
  its own, except inside "long-line" or "1,500". Chinese and Japanese go a character at a time.
- Deleting or inserting words at the start of a paragraph brackets just those words. Closing on a
  deletion there drops the space that it leaves, and words inserted there carry their space after
  them. If a draft itself begins with a space, that's part of its first word. A word that's
  come to be first still has the kind of space that it had, should words be put before it.
- Edits that overlap share a bracket. Smaller edits nest inside a deletion, and also inside a
  replacement, since that deletes the draft's words too.
- A submission and a rewording that give a passage the same words are pooled, in the shape of
  whichever came first, unless the passage touches agreed words.
- Where one delegation's whole insertion begins or ends another's replacement, at the edge that
  touches it, both propose it, whoever submitted first. The rest of the replacement is a new option.
  The longest such insertion counts. The two stay apart if the insertion's other proposers go, and
  an earlier withdrawal from the replacement goes for both.
- They aren't pooled if the replacement has the insertion in another case or spacing, if agreed
  words lie between the two, or if the replacement's proposer has another insertion there. Nor are
  words that two delegations both have in a replacement, and neither just inserts.
- A delegation's own `up_to_date` text is read as the options that it already has.
- After the draft's, a bracket's options are in the order of their words, and not of who came first.
- An empty version proposes to delete the paragraph. The chair's draft can't be edited or removed.

### What's shown
- The `text` has a backslash before any `[ ] { } | \ ⁀` in the wording.
- Where the `text` has a space or a line break before a bracket, an option that would follow the
  words before it with no space begins with the close-up mark, as in `Fines are [$50 | ⁀$70] a day.`
  An empty option has no mark, nor does one with no words before it. The mark is never in `words`.
- If a passage begins with a nested bracket, that one's space is printed before the outer bracket,
  as in "5 [[⁀( | (]b) | ]". The passage gets the close-up mark if it needs it however it begins,
  and otherwise the nested options get their own.
- The mark counts the words in earlier brackets, whoever supports them, and doesn't count the space
  that a closing would add.
- Where a paragraph's first words may go, the brackets at its start can have the space after their
  `words`, as in `"Fish. "`. An option keeps its id when its space moves. If only some of its
  proposers need that space, it's listed once for each group, with the same id.

### Support
- A delegation supports the options that its version has, including the draft's where it changed
  nothing. It may support several options in one bracket.
- A delegation that took no part in a closing inside a passage, because it was away or not yet
  listed, doesn't support keeping that passage until it afterwards endorses that, or submits a
  version with the agreed words. That goes for a closing on the draft's words too. Until then it's
  in `proposed_by` and not in `supported_by`.
- Withdrawing from its own wording leaves its version on record. It also ends its support for its
  own wording in the brackets around and inside that one, unless it endorses those, or until it
  submits again. That goes for words that it gives to an option inside that one, too.
- A delegation that takes an option out of its version no longer endorses it. Its other endorsements
  stay.
- An option that nobody supports is left out of the printed text, unless it's the draft's or is in
  an open package. The bracket still has to be closed.
- An option whose words change gets a new id, and the old id gets 404. That includes an option that
  grows because another edit overlaps it, and a passage whose nested alternatives change.
- If one of several proposers rewords an option, the old words and their endorsements stay with the
  others. If the last proposer goes, the option goes too, whoever endorsed it.
- New words for an option that start with a word, an opening bracket or quote, or a sign such as "$"
  get the space or line break that was before the option, unless they bring their own. They also get
  a space on each side where they'd otherwise run into a word. If they are empty, a space is left
  between the words that would meet.

### Closing
- The chair closes brackets, from the list of those that are ready, and closing is final.
- Every listed delegation participates, whether or not it has submitted anything, unless the chair
  has marked it otherwise. The chair can do that only while it has proposed or endorsed nothing in
  an open bracket, and accepts no open package.
- A closing adds a space on a side where the accepted words would run into a word of the text as
  agreed so far.
- A passage can be deleted or replaced at any time, but kept only once the brackets inside it have
  closed, or in a package that settles them. Deleting or replacing it also replaces what was agreed
  inside it.
- A delegation that's listed later has a say in the open brackets, and none in the closed ones.
- `up_to_date` never brings back draft words that are in neither the delegation's version nor the
  agreed wording. Where its own change overlaps an agreement and is in an option that's still open,
  its own words stay, for the whole of that agreement.
- A later version has to keep the agreed words, with the space before them, and mustn't put back
  words that were struck out, or it gets 409 `changes_agreed`. It may still delete or replace a
  passage that's in open brackets, and may keep or add words to its own open option for one.
- Struck words count as put back if an insertion at their place begins or ends with all of them, or
  if a change to the words beside that place has them at the edge that touches it. Punctuation,
  which is anything without a letter or a digit, counts only if it's all that the insertion or
  change has. So once a comma is struck from "catch, and", a version may have "catch, or". Anything
  else makes an ordinary open bracket. That goes for rewording an option too, but a delegation may
  keep a proposal that it has already made.
- A struck passage counts both as the draft has it and as it read when it was struck, with what had
  been agreed inside it.
- Where neighbors were struck out one at a time, an insertion is held against each of them, and
  against all of them together.
- New words may go before, after or between agreed insertions, or where one was turned down, any
  number of times. They make an ordinary open bracket there.
- If new words repeat agreed ones, and so could be in several places, they take the first place
  outside those where they end in `.`, `;` or `。`, or else the last. So a copy of an agreed sentence
  goes before it, and a second "very" goes after the agreed one. A delegation can't choose the side,
  and its other changes nearby can take up the best place.
- Where a bracket closed on inserting nothing, nobody can put back exactly one of its insertions,
  whatever the space around it, by a version or by rewording an option. That goes for both sides of
  any words that are agreed there later.

### Packages
- An offer gets 201, or else the first of these that any of its paragraphs gives:
  1. 404 for an unknown paragraph or option.
  2. 409 `already_closed`.
  3. 409 `clashing_options` if it names a bracket twice, even by the same option, or names one
     inside a passage that it deletes or replaces.
  4. 409 `open_inside` if it keeps a passage without choosing for every open bracket inside.
  5. 409 `too_many_packages` if the offerer already has 20 open.
- The delegation that offers a package accepts it, and any other only by saying so. Accepting a
  package and supporting a single option are separate, and neither changes the other or counts as
  it. An option may be in several packages.
- Closing a package that isn't accepted by all gets 409 `no_consensus`. Otherwise its brackets close
  in one step, as if everyone had accepted each option singly.
- A package lapses for good when it's taken back, when one of its options loses its id or goes, or
  when one of its brackets closes without it, even on the same option. So it never blocks a
  submission, a rewording or another closing.
- An agreed or lapsed package stays listed as it ended, with no `waiting_for`, and a write to it
  gets 409 `package_ended`. The chair's packages have no `offered_by`.
- A package that keeps a passage needn't choose for the brackets in a smaller passage that it
  deletes or replaces, and mustn't.
- An option's `words` are those that its paragraph showed when the package was offered, or the first
  of them if it was listed twice.
- `accepted_by` and `waiting_for` are in the order that the delegations are listed in.
- A delegation can withdraw its acceptance of its own package, which stays open. The offer alone
  isn't a position. Accepting twice, or withdrawing without having accepted, changes nothing.
- The chair can't accept a package, or take back a delegation's. A 403 comes before `package_ended`.
- Neighboring options in a package are spaced for each other's words, and not for the draft's that
  they replace. The order that they were listed in makes no difference to the text.
- Every page of the ready list has all of the packages that can close.

### The roll
- `GET M/roll` returns `{entries}`, oldest first. Each has an `event`:
  - `seated`, with `member`, `role` and a delegate's `delegation`, when a seat is given or changed.
  - `unseated`, with `member`, when a seat is taken away.
  - `listed`, with `delegation` and `participating`, when one is listed or its participation
    changes.
  - `renamed`, with the old name as `delegation` and `new_name`, even for a change of case or
    spacing.
  - `closed`, with `paragraph` and `option`. When a package closes, each of its options has one, in
    its order, and those have `package` too.
- A request that's refused, changes nothing or is a retry adds no entry.
- The chair's own seat comes with the measure, and isn't on the roll. A seat that's changed makes
  one `seated` entry, and no `unseated`.
- A delegate can read the roll while its delegation isn't participating.
- An entry has the account's name and the delegation's as they were listed when it was made, however
  the chair typed them. The roll has no limit on its length.
- When the store is full, a change that needs an entry gets 507, except for taking a seat away.

### Accounts and limits
- Anyone can open an account and chair a measure, and a chair can seat any account by its name. An
  account has one seat at a measure, and the chair's can't be given up. Delegates see every name.
- Joining under an email address, which is any name with an `@` after its first character, gets 400
  `name_is_address`, since nothing here shows whose it is.
- Observers can't write, and nor can a delegation that isn't participating.
- A draft or a version has at most 10,000 bytes, and a version makes at most 500 separate changes.
  An insertion and a change that it touches count as one. A version is refused if it would take its
  paragraph past 2,000 brackets. Withdrawing one is never refused for that, though it can uncover
  more. A rewording that would make its version too long gets 409 `too_long`.
- A measure has at most 1,000 paragraphs, 100 delegations and 2,000 seats. An account chairs at most
  100 measures.
- A page has at most 50 measures, or 1,000 paragraphs, packages or entries of the roll.

### Data that was saved before a rule
- A list may have both "New Zealand" and "New  Zealand", from when the spaces between words told
  names apart. Such a pair stays until the chair renames one, and each is found by its own spacing.
- An account that's already named by an email address can't be seated, so its owner has to join
  again.
- A measure from before the roll starts with an empty one, and renamings from before the roll
  recorded them have no entry.
- A paragraph from before insertions were pooled with replacements is pooled at its next version,
  rewording or closing. If that closing is on the replacement, the words can still go in twice.
- A passage that was struck before its amended wording was kept is protected only as the draft has
  it.
- A paragraph whose `parts` don't give each version can still be endorsed, and its next version or
  closing has to put that right.
