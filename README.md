# predsort
Sorts a large array of numbers in place, by learning its rough distribution from a sample and sending
each value near its final place. The result is exactly sorted, and comes with a report on how well the
predictions did. Scratch is under 2% of ten million F64s, and never more than 2 MiB.

Add it to a program with `stet add DIR local/predsort`, where DIR is this folder.

```stet
import local/predsort

fn main() {
  var readings = List.filled_by(1_000_000, i => F64(i).sin())
  report = predsort.sort(edit readings)
  Console.print("from {readings[0].to_fixed(1)}, with {report.tally.fallback} hard to predict")
  Console.print("{report}")
}
```

`sort` takes a list or slice of F64, F32, Int, i32, u64 or u32. -0.0 comes before 0.0, and NaN comes
last. demo/main.stet is a longer example: `stet build demo/main.stet -o tmp/demo && tmp/demo`.

| In the report | Meaning |
|-|-|
| `tally.predicted` | Values that were placed by prediction, and finished by insertion sort |
| `tally.repeated` | Copies of heavily repeated values, which had places of their own |
| `tally.presorted` | Values that were found in order |
| `tally.fallback` | Values that the fallback sorted. The four counts add up to `size` |
| `prediction` | The first round's model: `sample_size`, `segments`, `buckets`, `overfull_buckets` and `error`. None if the array was in order, or under 256 KiB |
| `prediction.error` | The share of values surplus to their buckets' predicted sizes, from 0 to 1. Smooth data usually gives under 0.15 |
| `scratch_bytes` | The most scratch that the sort could have held at once |

## How it works
1. Each value has an integer key in the same order, so no rounding or infinity reaches the model.
2. A rising chain of straight segments is fitted to a sample. A value that's heavily repeated in the
   sample gets a segment and a bucket of its own, and outliers get a bucket at each end.
3. Values are distributed into up to 2,048 buckets, in place, through small reusable fragments.
4. A bucket that's too large for the cache gets a model of its own, for up to three rounds. One that
   fits is spread along a single line, and finished by insertion sort.
5. A bucket far fuller than predicted goes to the fallback, an in-place introsort. So does a whole
   array under 256 KiB.

## Speed
Nanoseconds a value, for ten million F64s on one core of a shared Xeon with AVX-512. Each is the best of
nine runs, which vary by up to half. `sort_floats` is the vector quicksort in Stet's sorted/numbers.

| Input | predsort | `List.sort` | `sort_floats` |
|-|-:|-:|-:|
| Normal | 11 | 36 | 11 |
| Normal, built without AVX-512 | 13 | 36 | 21 |
| Normal, a hundred million values | 14 | 48 | 15 |
| Timestamps | 10 | 32 | 11 |
| With infinities, NaNs and outliers | 10 | 48 | 24 |
| Ten distinct values | 7 | 22 | 4 |
| 5,000 tight clusters, which fall back | 27 | 34 | 10 |
| In falling order | 10 | 3 | 1 |

At 40,000 values `sort_floats` is twice as fast, and at 20,000 both of the others are faster. To time it
yourself, run `stet build bench/main.stet -o tmp/bench && tmp/bench 10000000`.

## What's proved
The proofs are for the six types above, and for calls that return.
- Whatever the sample, the model never sends a larger value to an earlier bucket, or any value to a
  bucket that doesn't exist. That covers its vector code too.
- The fallback ends, leaves its values in order, and neither loses nor changes one.
- The scratch that's planned for an array is at most a quarter of the array's bytes, and at most 2 MiB.
  That a sort keeps to its plan is only tested, by counting allocations and measuring peak memory.

## What's only tested
- That the whole sort is in order and keeps every value, since moving the fragments and finishing the
  buckets aren't proved. It's compared with Stet's own sort on generated lists and 15 shapes of data,
  and checked for order and by a checksum on up to a hundred million values.
- Where NaN and -0.0 go, that repeated values get their own places, that overfull buckets go to the
  fallback, and the report's numbers.

Indexes that aren't proved are checked at run time. The n log n worst case is neither proved nor
timed on a worst input. It follows from the limits on rounds, on how far insertion sort moves a value,
and on quicksort's depth before heapsort takes over.
