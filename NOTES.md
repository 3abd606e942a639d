# Notes

## Open questions
- SPEC.md doesn't say where NaN goes. It's sorted last, after infinity, rather than refused, since
  measurements often use it for a missing reading.
- SPEC.md gives no number for "far fuller than predicted" or "far smaller than the input". The rules
  below have the ones that were chosen.

## Rules that must always hold
1. My array comes back exactly sorted, whatever is in it: infinities, extreme outliers, or values
   that the sample missed.
2. No value is lost, duplicated or changed.
3. The model never sends a larger value to an earlier bucket.
4. Bad predictions never make my sort slow: a bucket far fuller than predicted goes to a sort that
   takes n log n time at worst.
5. Scratch is far smaller than my array.
6. A heavily repeated value gets a place of its own, and isn't sorted again.
7. The report tells the truth: it counts each value once, by how it reached its place.
