// Estimates of how often a test fails. They're for people to read, and no verdict rests on them.
import ./evidence { Standing }
import ./odds { Tally }
import ./verdict { Verdict }

pub fn rate(tally: Tally) -> F64 {
  if tally.runs() == 0 { 0.0 } else { F64(tally.failures) / F64(tally.runs()) }
}

// Wilson's 95% interval, which stays sensible when there are few failures or none.
pub fn likely_range(tally: Tally) -> (F64, F64) {
  if tally.runs() == 0 { return (0.0, 1.0) }

  z = 1.96
  (failures, runs) = (F64(tally.failures), F64(tally.runs()))
  center = (failures + z * z / 2.0) / (runs + z * z)
  spread = z * (failures * F64(tally.passes) / runs + z * z / 4.0).sqrt() / (runs + z * z)
  (
    if tally.failures == 0 { 0.0 } else { center - spread },
    if tally.passes == 0 { 1.0 } else { center + spread },
  )
}

// The runs that tell how flaky a test is on a platform. Those under a fix that's still holding are
// left out, or a cure would make the trouble look smaller than it was.
pub fn observed(verdict: Verdict, standing: Standing) -> Tally {
  if verdict.has_standing_fix() and standing.has_failed() { return standing.before }
  standing.before.plus(Tally { passes: standing.clean })
}

// The same for all the platforms where it has failed. Passes on the others would only dilute it.
pub fn overall(verdict: Verdict) -> Tally {
  var total = Tally {}
  for standing in verdict.affected { total = total.plus(observed(verdict, standing)) }
  total
}
