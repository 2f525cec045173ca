// For tests of what counts as the caller's mistake.
import sim
import tasks

pub fn expect_panic<E: Copy>(call: concurrent fn() fails E) {
  sim.allow_panics(1)
  tasks.isolated(f: call) catch tasks.StopReport(report) {
    expect report.reason is :panic
    return
  }

  expect false
}
