# Notes

## Open questions
1. May a column of my own type, with no repeats, have other counts than the plain numbers would? A few
   columns of evenly spaced values that are nearly in order get counted, which my own types can't be under
   rule 2. Those differ in how many are `predicted` and how many `presorted`, though the ticket asks that
   columns with no repeats keep their reports. I kept rule 7, so the counts say what really happened.
2. Should `is_below` and `nearest_float` be hidden too? A trait of mine with either name clashes with
   `Sortable`'s. They stay, since a type of my own may give them, and would stop building without them.

## Rules that must always hold
1. My array comes back exactly sorted, whatever is in it: infinities, extreme outliers, or values
   that the sample missed. Rows come back exactly in order, by value and then by companion.
2. No value or row is lost, duplicated or changed. Every value comes back with the companion that it
   went in with. A sort never loses part of a value without telling me, even if my type's key leaves
   that part out.
3. The model never sends a larger value to an earlier bucket.
4. Bad predictions never make my sort slow: a bucket far fuller than predicted goes to a sort that
   takes n log n time at worst. A whole sort of rows does too, whatever is in either array.
5. Scratch is far smaller than my array: at most a quarter of it, or of both arrays together, and at
   most 2 MiB, however many rows are tied, and whatever sample size I ask for. A type of my own is
   allowed, but these limits and the reported scratch are promised only for types of 4 or 8 bytes.
6. A heavily repeated value gets a place of its own, and isn't sorted again. Only its companions are.
7. The report tells the truth: it counts each value or row once, by how the value reached its place.
   Ordering tied companions changes no count, and the reported scratch covers it.
8. Arrays of different lengths are refused, with both lengths, and neither is changed.
9. The arrays come back the same, whatever sample size I ask for, except that equal keys may be in any
   order if my type's key leaves something out.
10. The report gives the size of the sample that the model was really fitted to.
11. Scattered copies of a heavily repeated value never count as presorted.

## Other rules
- A bucket is overfull if it has over 8 times its predicted size, and over 8 times the average that
  its round planned. If it's already in order, it's left alone, and still counts as overfull.
  So a round of at most 8 buckets has no overfull one, and any of its buckets may be predicted again.
- In a bucket that fits the cache, a slot with over 32 values is predicted again, unless they're all
  equal. After three tries it goes to the fallback, so `tally.fallback` can be large when
  `overfull_buckets` is 0.
- A bucket that's still too large for the cache after three rounds goes to the fallback.
- A value is heavily repeated if the sample has 8 copies of it, or a fifth of the square root of the
  sample's size if that's more. It takes more still if the model would otherwise have too many segments.
- In a sort that fits a model, a value counts as repeated if the array has over 32 copies of it, whether or
  not the sample has them, unless they're in an overfull bucket that needs sorting.
- A segment's share is spread evenly over its buckets. But if the values that the sample repeats fill the
  buckets more unevenly than luck explains, each of those is predicted in the bucket that it goes to.
- If 85% of the sample falls on few enough steps for the scratch to have a count for each, those values
  are counted: as repeated if there are over 32 copies in all, and otherwise as predicted. The others get a model
  of their own. `prediction` still judges the whole array's model, though no value went through it.
- A few copies of a counted value can be sorted with those others. They still count as repeated, and come off
  the others' `presorted` first, then `predicted`, and then `fallback`.
- Rows and types of my own are never counted in that way, since each copy has to move. Their repeats get
  buckets or slots of their own, so their report can differ from that of the plain numbers alone.
- Rows are predicted from 128 KiB on, and sorted by a team from 640 KiB on, counting both arrays' bytes.
- An array that's already in order counts as `presorted`, or as `repeated` if it has several values and
  they're all equal. So do rows whose values are in order, but from 128 KiB on they report scratch, for
  their ties.
- All NaNs count as one value, as they do in Stet's `bits()`, so a NaN's sign and payload may change, in
  either array.
- The sample's seed is fixed, so the same array and sample size always get the same report.
- A sample size is only for the first round. Later rounds, the values left over after counting, and tied
  companions choose their own samples.
- A sample that I enlarge comes from the whole array, with no position drawn twice. Each extra value adds
  8 bytes to the reported scratch, and it stops growing when one more would break rule 5. A sort that fits no
  model reports no more scratch for it.
- A type of my own that declares a size other than 4 or 8 bytes is refused at that declaration.
