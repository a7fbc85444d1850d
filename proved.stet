// This file is only here for its proofs. A generic function is proved for the types and the
// function that it's given, so this gives `run` a port, which may answer anything at each call.

import ./batches { Answer, Options, Report, Unsettled }

pub port Service {
  apply(batch: [Int]) -> Answer<Int, Text>
}

pub fn run_against_any_service(items: [Int], options: Options) -> Report<Int, Text> {
  batches.run(items, options, batch => Service.apply(batch))
}

pub fn list_outcomes(
  report: Report<Int, Text>,
) -> (List<(Int, Int)>, Map<Text, List<Int>>, Unsettled) {
  (report.results(), report.failures(), report.unsettled())
}
