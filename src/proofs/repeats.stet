// Shows that each value is either counted in its slot or left with the others.
part of repeats

// Whether each slot that's in use belongs to the key of a value that the scale sends there.
spec fn are_owners<T: Sortable>(owners: [u64], copies: [u32], scale: Scale) -> Bool {
  owners.size == copies.size == scale.slots and every slot, key in owners {
    copies[slot] == 0 or any value: T { value.key() == key and scale.slot(value) == slot }
  }
}

spec fn Counts.fits<T: Sortable>(self, scale: Scale) -> Bool {
  are_owners<T>(@keys, @copies, scale)
}

spec fn Counts.before(self, slot: Int) -> Int { @copies.first_items(max(slot, 0)).sum() }

spec fn counted_before(counts: [Counts], slot: Int) -> Int {
  counts.sum(found => found.before(slot))
}

spec fn is_counting<T: Sortable>(
  owners: [u64],
  copies: [u32],
  scale: Scale,
  others: [T],
  seen: [T],
) -> Bool {
  opaque

  are_owners<T>(owners, copies, scale)
    and seen.size == others.size + copies.sum()
    and every value: T {
      seen.count_of(value)
        == others.count_of(value) + copies_in(owners, copies, scale.slot(value), value.key())
    }
}

spec fn Counts.is_count_of<T: Sortable>(self, after: [T], before: [T], scale: Scale) -> Bool {
  @uncounted <= after.size and is_counting(@keys, @copies, scale, after[..@uncounted], before)
}

// The next value may be left with the others, or counted if its slot is its own or is free.
proof fn counting_one_more<T: Sortable>(
  owners: [u64],
  copies: [u32],
  scale: Scale,
  others: [T],
  all: [T],
  at: Int,
) {
  spec next = all[at]
  spec slot = scale.slot(next)

  require 0 <= at < all.size, is_counting(owners, copies, scale, others, all[..at])

  claim owners.size == copies.size == scale.slots
  claim is_counting(owners, copies, scale, others + [next], all[..at + 1])
  claim if (owners[slot] == next.key() or copies[slot] == 0) and copies[slot] < u32.max_value() {
    is_counting(
      owners.with_item_at(slot, next.key()),
      copies.with_item_at(slot, u32(copies[slot] + 1)),
      scale,
      others,
      all[..at + 1],
    )
  }

  prove identical(T.from_key(next.key()), next)
}

proof fn one_part_more<T: Sortable>(
  counts: [Counts],
  at: Int,
  scale: Scale,
  others: [T],
  part: [T],
  all: [T],
  start: Int,
  end: Int,
) {
  require 0 <= at < counts.size, 0 <= start <= end <= all.size
  require add_up(counts[..at], scale, others, all[..start]),
    counts[at].is_count_of(part, all[start..end], scale)
  claim counts[at].fits<T>(scale)
  claim add_up(counts[..at + 1], scale, others + part[..counts[at].uncounted], all[..end])
}
