// Shows that skipping through sorted values finds just those that have over 32 copies.
part of tally

spec fn copies_of<T: Sortable>(values: [T], key: u64) -> Int {
  values.count(value => value.key() == key)
}

// How many of the first `end` values have over 32 copies among them all.
spec fn repeats_before<T: Sortable>(values: [T], end: Int) -> Int {
  require 0 <= end <= values.size

  if end == 0 { return 0 }
  repeats_before(values, end - 1) + Int(copies_of(values, values[end - 1].key()) > 32)
}

// Whether no run of equal values reaches into this part from outside.
spec fn has_whole_runs<T: Sortable>(values: [T], from: Int, to: Int) -> Bool {
  0 <= from <= to <= values.size
    and is_in_order(values)
    and is_between(values, from)
    and is_between(values, to)
}

proof fn copies_are_within<T: Sortable>(values: [T], from: Int, to: Int, at: Int) {
  require has_whole_runs(values, from, to), from <= at < to
  claim copies_of(values, values[at].key()) == copies_of(values[from..to], values[at].key())

  key = values[at].key()
  prove copies_of(values[..from], key) == 0
  prove copies_of(values[to..], key) == 0
}

proof fn a_long_run_is_repeated<T: Sortable>(values: [T], from: Int, to: Int) {
  require has_whole_runs(values, from, to),
    to - from > 32,
    values[from].key() == values[to - 1].key()
  claim repeats_before(values, to) == repeats_before(values, from) + to - from

  prove copies_of(values[from..to], values[from].key()) == to - from
  prove every at in from..to { copies_of(values, values[at].key()) > 32 } by {
    copies_are_within(values, from, to, at)
  }

  adding_up(values, from, to)
}

proof fn short_runs_are_not<T: Sortable>(values: [T], from: Int, to: Int) {
  require has_whole_runs(values, from, to), to - from <= 32
  claim repeats_before(values, to) == repeats_before(values, from)

  prove every at in from..to { copies_of(values, values[at].key()) <= 32 } by {
    copies_are_within(values, from, to, at)
  }
}

proof fn adding_up<T: Sortable>(values: [T], from: Int, to: Int) {
  require 0 <= from <= to <= values.size
  require every at in from..to { copies_of(values, values[at].key()) > 32 }
  decreases to
  claim repeats_before(values, to) == repeats_before(values, from) + to - from

  if from < to { adding_up(values, from, to - 1) }
}
