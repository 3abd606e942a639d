# Notes

## Rules that must always hold
1. My array comes back exactly sorted, whatever is in it and whatever sample size I ask for. Rows come back
   exactly in order, by value and then by companion. Only equal keys that leave something out have no fixed order.
2. No value or row is lost, duplicated or changed. Every value comes back whole, with the companion that it
   went in with, even if my type's key leaves a part out.
3. The model never sends a larger value to an earlier bucket.
4. Bad predictions never make my sort slow: a bucket far fuller than predicted goes to a sort that
   takes n log n time at worst. A whole sort of rows does too, whatever is in either array.
5. Scratch is at most a quarter of my array, or of both arrays together, and at most 2 MiB, however many rows
   are tied, and whatever sample size I ask for. This and the reported scratch are promised only for types
   that really take 4 or 8 bytes.
6. A heavily repeated value gets a place of its own, and isn't sorted again. Only its companions are.
7. The report tells the truth. It counts each value or row once, by how the value reached its place, so scattered
   copies of a heavily repeated value never count as presorted. Ordering tied companions changes no count, and
   the reported scratch covers it. The sample's size is that of the one that the model was really fitted to.
8. Arrays of different lengths are refused, with both lengths, and neither is changed.

## Other rules
Buckets:
- A bucket is overfull if it has over 8 times its predicted size, and over 8 times the average that
  its round planned. If it's already in order, it's left alone, and still counts as overfull.
  So a round of at most 8 buckets has no overfull one, and any of its buckets may be predicted again.
- Prediction runs out of tries on a bucket that's still too large for the cache after three rounds. In one that fits,
  a slot with over 32 values is predicted again, unless they're all equal, and that too gets three tries.
  So `tally.fallback` can be large when `overfull_buckets` is 0.

The sample and the model:
- A value is frequent in the sample, and so gets a bucket of its own, if the sample has 8 copies of it, or a fifth of
  the square root of its size if that's more. It takes more still if the model would otherwise have too many
  segments. Whether it's heavily repeated depends only on its copies in the array.
- A segment's share is spread evenly over its buckets. But if the values that come more than once in the sample fill
  the buckets more unevenly than luck explains, each of those is predicted in the bucket that it goes to.
- The sample's seed is fixed, so the same array and sample size always get the same report.
- A sample size is only for the first round. Later rounds, the values left over after counting, and tied
  companions choose their own samples. A sort that fits no model reports no more scratch for it.

The report:
- If 85% of the sample falls on few enough steps for the scratch to have a count for each, those values are counted
  instead of moved. Any that aren't heavily repeated count as predicted. The others get a model of their own.
  `prediction` still judges the whole array's model, though no value went through it.
- A few copies of a counted value can be sorted with those others. They still count as repeated, and come off
  the others' `presorted` first, then `predicted`, and then `fallback`.
- An array that's already in order counts as `presorted`, or as `repeated` if it has several values and
  they're all equal. So do rows whose values are in order, but from 128 KiB on they report scratch, for
  their ties.
