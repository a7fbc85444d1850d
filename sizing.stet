// Chooses the size of a fresh batch from the failure rate seen so far. A batch that's about as
// likely to be accepted as rejected tells the most, and that's a little over half the mean gap
// between failures. A gap is counted in good items.

import json { Json }

pub type BatchSize = Size where it >= 1

pub type Sizer {
  pub readonly max_size: BatchSize,
  // A moving geometric mean of the gaps between failures. For failures that come at random, that's
  // about 0.56 of their plain mean. It also falls from a million to 1 in four failures, so a list
  // that's all bad wastes few large batches.
  pub readonly typical_gap: BatchSize,
  pub readonly accepted_since_failure: Size,
}

Sizer is Equal
pub Sizer is Json

// Until something fails, batches are as large as they may be.
pub fn Sizer.new(max_size: BatchSize) -> Sizer {
  Sizer { max_size, typical_gap: max_size, accepted_since_failure: 0 }
}

pub fn Sizer.set_max_size(edit self, max_size: BatchSize) {
  // A new limit never makes the next batch larger, and only makes it smaller if it has to.
  claim @max_size == max_size and @size() == min((old self).size(), max_size)

  // Either figure can be far over the old limit, which says nothing of batches that large.
  if max_size > @max_size {
    @typical_gap = min(@typical_gap, @max_size)
    @accepted_since_failure = min(@accepted_since_failure, @max_size)
  }

  @max_size = max_size
}

// Once the good items outlast the typical gap, each accepted batch doubles the next.
pub fn Sizer.size(self) -> BatchSize { min(max(@typical_gap, @accepted_since_failure), @max_size) }

pub fn Sizer.note_accepted(edit self, count: Size) {
  // The size grows by no more than what was accepted.
  claim (old self).size() <= @size() <= (old self).size() + count

  @accepted_since_failure += count
}

pub fn Sizer.note_failure(edit self) {
  // Each gap counts as one longer here, or an empty one would erase all that was seen before. The
  // product can be too large for an Int.
  mean = (F64(@typical_gap + 1) * F64(@accepted_since_failure + 1)).sqrt()
  @typical_gap = (mean - 1.0).to_int_clamped(1, @max_size)
  @accepted_since_failure = 0
}
