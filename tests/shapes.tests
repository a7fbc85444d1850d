// Draws options, and lists whose bad items come in stretches. test/work.sh measures long ones.

import batches { Answer, BatchSize, Options }
import random
import ./importer { accept, ample_budget, positions }

const zone_count = 12

// In each zone of the list, one item in `period` is bad. Most zones are all bad or all good.
data Shape { count: Size, periods: List<Int?> }

fn Shape.is_bad(self, item: Int) -> Bool {
  @periods[item * zone_count / @count] is some(period) and item % period == 0
}

fn draw_shape(edit rng: random.Rng, count: Size) -> Shape {
  periods = List<Int?>.filled_by(zone_count, _ => match rng.below(8) {
    0..=4 => 1
    5 => 2 + rng.below(100)
    else => none
  })

  Shape { count, periods }
}

fn answer_for(shape: Shape, batch: [Int], gives_hints: Bool) -> Answer<Int, Text> {
  index = batch.find_where(item => shape.is_bad(item)) else return accept(batch)
  if gives_hints { :rejected_at(index, "bad") } else { :rejected("bad") }
}

fn check_drawn_run(seed: Int, count: Size) {
  var rng = random.new(seed)
  shape = draw_shape(edit rng, count)
  gives_hints = rng.below(2) == 0
  max_batch_size: BatchSize? = if rng.below(2) == 0 { none } else { 1 + rng.below(1000) }
  options = Options {
    max_calls: ample_budget(count, max_batch_size),
    keep_order: rng.below(8) == 0,
    max_batch_size,
    give_up_after: if rng.below(8) == 0 { none } else { 1 + rng.below(30) },
  }

  report = batches.run(positions(count), options, batch => answer_for(shape, batch, gives_hints))
  expect report.stop is :finished | :general_failure(_)
  for item, outcome in report.outcomes {
    if outcome is not :unsettled(:not_applied) {
      expect outcome == if shape.is_bad(item) { :failed("bad") } else { :succeeded(item * 10) }
    }
  }
}

test "in a list with bad stretches, each item that's settled is settled rightly" (seed: Int) {
  check_drawn_run(seed, 1000)
}
