// What each refusal says. The cases that are refused are with the tests of what they ask for.

import batches { Mismatch, Refusal }

fn describe(refusal: Refusal) -> Text { "{refusal}" }

test describe {
  :wrong_item_count(Mismatch { expected: 6, given: 5 }) => "the report is on 6 items, but the list has 5"
  :wrong_keys           => "the list's keys aren't the job's, or are in another order"
  :keys_needed          => "the job has keys, but none were given"
  :unexpected_keys      => "keys were given, but the job has none"
  :order_not_kept       => "the order can't be kept, since an earlier run went without it"
  :finding_needed       => "a batch is in doubt, and needs a finding"
  :nothing_in_doubt     => "a finding was given, but no batch is in doubt"
  :wrong_result_count(Mismatch { expected: 2, given: 1 }) => "a batch of 2 was found applied with 1 result"
  :no_such_position(-1) => "position -1 is outside the list"
  :retry_breaks_order   => "items can't be tried again in a run that keeps the order"
  :already_applied(3)   => "item 3 was applied, and can't be tried again"
}
