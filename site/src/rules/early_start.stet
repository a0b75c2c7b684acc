// Decides whether a runner set off before their wave's gun.
import ./course { start }
import ./outage { Outage }
import ./run { Run }

// How long before the gun they crossed the start. It's certain if the readings show it, and with no
// start reading, it's then the least that their next reading allows. It's probable if only their
// pace shows it, and the start mat would have read them had they waited.
pub type EarlyStart = certain(seconds: Int) | probable(seconds: Int)

pub fn judge(run: Run, outages: [Outage]) -> EarlyStart? {
  gun: Int = run.runner.wave.gun
  latest = try run.latest_start()
  if latest < gun { return :certain(gun - latest) }

  // A fast first 5K looks just like an early start, so the runner gets the benefit of the doubt if
  // they could have waited for the gun and still met an outage.
  lead = try estimated_lead(run)
  if outages.any(it => it.mat == start and gun <= it.to and it.from <= latest) { return none }
  :probable(lead)
}

// How long before the gun an unread start is estimated to have been, if it's before it at all.
pub fn estimated_lead(run: Run) -> Int? {
  lead = run.runner.wave.gun - (try run.crossings[start].estimate()).at
  if lead > 0 { lead } else { none }
}
