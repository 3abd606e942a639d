# Notes

## Open questions
- SPEC.md doesn't say where NaN goes. It's sorted last, after infinity, rather than refused, since
  measurements often use it for a missing reading.
- SPEC.md gives no number for "far fuller than predicted" or "far smaller than the input". The rules
  below have the ones that were chosen.
- By the rule below, a round that plans at most 8 buckets can't have an overfull one, even if a bucket that
  was predicted to be empty gets 99% of the values. That's every later round in an array of under 186,624
  values. Such a bucket is predicted again until its tries run out, so the time is still n log n. Should it
  go straight to the fallback instead?
- SPEC.md doesn't mention a caller's own types. One that isn't 4 or 8 bytes long is sorted, but rule 5 and
  the reported scratch don't hold for it. Should other sizes get plans of their own, or should only the six
  number types be allowed?

## Rules that must always hold
1. My array comes back exactly sorted, whatever is in it: infinities, extreme outliers, or values
   that the sample missed.
2. No value is lost, duplicated or changed.
3. The model never sends a larger value to an earlier bucket.
4. Bad predictions never make my sort slow: a bucket far fuller than predicted goes to a sort that
   takes n log n time at worst.
5. Scratch is far smaller than my array: at most a quarter of it, and at most 2 MiB.
6. A heavily repeated value gets a place of its own, and isn't sorted again.
7. The report tells the truth: it counts each value once, by how it reached its place.

## Other rules
- A bucket is overfull if it has over 8 times its predicted size, and over 8 times the average that
  its round planned. If it's already in order, it's left alone, and still counts as overfull.
- In a bucket that fits the cache, a slot with over 32 values is predicted again, unless they're all
  equal. After three tries it goes to the fallback, so `tally.fallback` can be large when
  `overfull_buckets` is 0.
- A bucket that's still too large for the cache after three rounds goes to the fallback.
- A value is heavily repeated if the sample has 8 to 11 copies of it, depending on the sample's size,
  or more if the model would otherwise have too many segments. One that the sample misses still counts
  as repeated if over 32 copies have a bucket or a slot to themselves.
- If 85% of the sample falls on few enough steps for the scratch to have a count for each, those values
  are counted: as repeated if there are over 32 copies, and otherwise as predicted. The others get a model
  of their own. `prediction` still judges the whole array's model, though no value went through it.
- An array that's already in order counts as `presorted`, or as `repeated` if it has several values and
  they're all equal.
- All NaNs count as one value, as they do in Stet's `bits()`, so a NaN's sign and payload may change.
- The sample's seed is fixed, so the same array always gets the same report.
