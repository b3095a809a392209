// Helpers that several files use to compare the package's answers with a model's.

import airspace { Airspace, Point }
import ./model { Outcome }

pub fn outcome_of(map: Airspace, from: Point, step: Int) -> Outcome {
  touchdown = map.check_descent(from, step) catch refusal { return :refused(refusal) }
  :touchdown(touchdown)
}
