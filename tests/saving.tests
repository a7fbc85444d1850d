import batches { Options, Report }
import json { Json }
import ./importer { import_rejecting, plenty, read_back, reject_if_any }

test "a job that's saved after each call submits the batches of one run" {
  options = Options { ..plenty, max_calls: 1 }
  var job = import_rejecting(10_000, options, item => item == 0)
  var submitted = copy job.submitted
  for _ in 1..=21 {
    expect job.report.stop is :out_of_calls
    text = json.encode(job.report)
    expect json.decode_saved<Report<Int, Text>>(text[..text.size / 2]) fails json.Error { .. }

    job.report = read_back(job.report)
    job.resume(options, batch => reject_if_any(batch, item => item == 0))
    submitted.extend(job.submitted)
  }

  expect job.isolated(item => item == 0) and job.report.total_calls == 22
  expect submitted == import_rejecting(10_000, plenty, item => item == 0).submitted
}

test "the text doesn't hold the items" {
  report = batches.run<Str, Int, Text>(
    ["secret"],
    plenty,
    _ => each(:accepted([1]), :rejected("bad"), :unknown("late")),
  )
  expect not json.encode(report).contains("secret")
}

type Problem = duplicate | too_long(Int)
Problem is Json

fn check_types<Output: Owned + Copy + Equal + Json, Cause: Owned + Copy + Equal + Json>(
  output: Output,
  cause: Cause,
) {
  options = Options { ..plenty, max_batch_size: 1, give_up_after: 2 }
  report = batches.run<Int, Output, Cause>([0, 1, 2, 3], options, batch => if batch == [1] {
    :accepted([output])
  } else {
    :rejected(cause)
  })

  expect json.decode_saved<Report<Output, Cause>>(json.encode(report)) == report
}

test "results and causes of any type that's Json read back" {
  check_types<Text, Text>("\"é\n\\", "")
  check_types<F64, Problem>(0.1, each(:duplicate, :too_long(7)))
  check_types<Int?, Text?>(each(none, Int.min_value()), each(none, "null"))
  check_types<(), ()>((), ())
}
