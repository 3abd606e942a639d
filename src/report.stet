// What a sort tells its caller about how well its predictions did.
import ./tally { Tally }

pub data Report {
  size: Size,
  // How the values reached their places. These add up to `size`.
  tally: Tally,
  // None if no model was fitted, because the array was short or already in order.
  prediction: Prediction? = none,
  // The most scratch memory that the sort could have held at once.
  scratch_bytes: Size = 0,
}

// The first round's model, which covers the whole array, beside what really happened.
pub data Prediction {
  sample_size: Size,
  segments: Size,
  buckets: Size,
  // The share of the values that would have to change buckets for each to have its predicted size,
  // from 0 for a perfect model to 1 for a useless one.
  error: F64,
  // The buckets that were far fuller than predicted.
  overfull_buckets: Size,
}

Report is Shown {
  fn text(self) -> Text {
    counts = "{@size} values: {@tally.predicted} predicted, {@tally.repeated} repeated, "
      + "{@tally.presorted} presorted, {@tally.fallback} by the fallback"
    model = @prediction else return counts
    counts
      + "; {model.segments} segments from a sample of {model.sample_size}, "
      + "{model.buckets} buckets, {model.overfull_buckets} overfull, "
      + "error {(100.0 * model.error).to_fixed(1)}%; {@scratch_bytes} bytes of scratch"
  }
}
