// Times the scripts' work, which returns whether its answer was right.

import tasks { Limits }

pub fn timed<E>(title: Str, work: fn() -> Bool fails E) fails E { _ = time_of(title, work) }

// Also returns the time. A limit is a multiple of some ordinary work's, so that it suits the
// machine.
pub fn time_of<E>(title: Str, work: fn() -> Bool fails E) -> Duration fails E {
  start = Clock.monotonic()
  if not work() { panic("a large round got the wrong answer: {title}") }
  time = Clock.monotonic() - start
  Console.print("{time.ms()} ms: {title}")
  time
}

pub fn at_most(time: Duration) -> Limits { Limits { cpu: :total(time) } }

// The same as `timed`, but it also panics if the work goes over the limits.
pub fn timed_within<E: Copy>(limits: Limits, title: Str, work: concurrent fn() -> Bool fails E)
    fails E {
  timed(title, () => {
    tasks.isolated(limits: limits, work) catch tasks.StopReport(report) {
      panic("{title}: {report}")
    }
  })
}
