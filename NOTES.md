# Notes

## Open questions about the spec
- **Who is a "participating delegation"?** We take it to be every delegation that the chair has
  listed for the measure, whether or not it has submitted anything. Silence is not consent.
- **Does "without country names" reach into the wording itself?** We take it to mean who proposed
  and who supports. A country that the measure's own words name, as in a quota table, stays there
  for observers too.
- **Who closes a bracket?** We take it that the chair does, from the list of those that are ready,
  and that closing is final.

## Rules that must always hold
1. Selecting my delegation's alternatives gives back exactly what we submitted.
2. No bracket closes unless every participating delegation accepts the same option.
3. We are never counted as endorsing words that changed after we endorsed them.
4. Wording that has been agreed doesn't change unless everyone agrees again.
5. An observer never learns which country proposed or supports what.
6. Only our own delegates speak for our delegation, and nobody without a seat sees the measure.
7. A submission, an endorsement or a closing that was acknowledged is never lost.
