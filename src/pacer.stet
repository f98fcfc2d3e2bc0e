// Paces the reports of a growing count of losses, so that a bad link can't flood the log.

const report_interval = 10s

pub type Pacer { reported: Size = 0, last_report: MonotonicTime? = none }

pub fn Pacer.new() -> Pacer { Pacer {} }

// Returns how much `total` has grown since the last report, if another is due.
pub fn Pacer.take_report(edit self, total: Size, now: MonotonicTime) -> Int? {
  if total == @reported { return none }
  if @last_report is some(last) and now - last < report_interval { return none }
  @last_report = now
  total - replace(edit @reported, total)
}
