// Lets the scripts in test/ check a job's answer and its cost.
import tasks

pub data WrongAnswer { job: Text }

pub data TooCostly { job: Text }

// Runs a job, and prints how long it took. No job should take much over a tenth of either limit,
// even in a script, which isn't optimized.
pub fn timed<E: Copy>(job: Str, is_right: fn() -> Bool fails E) fails E | WrongAnswer | TooCostly {
  _ = run_within(75s, job, is_right)
}

// Runs a job on a plain input, and then on an awkward one that should cost about the same. The
// limit allows for a busy machine.
pub fn timed_alike<T, E: Copy>(job: Str, plain: T, awkward: T, is_right: fn(T) -> Bool fails E)
    fails E | WrongAnswer | TooCostly {
  usual = run_within(75s, "to compare: {job}", () => is_right(plain))
  _ = run_within(usual * 15 + 1s, job, () => is_right(awkward))
}

fn run_within<E: Copy>(limit: Duration, job: Str, is_right: fn() -> Bool fails E) -> Duration
    fails E | WrongAnswer | TooCostly {
  start = Clock.monotonic()
  limits = tasks.Limits { cpu: :total(limit), memory: 256 << 20 }
  was_right = tasks.isolated(limits: limits, () => is_right()) catch tasks.StopReport(report) {
    Log.line("{report}")
    fail TooCostly { job }
  }

  if not was_right { fail WrongAnswer { job } }
  took = Clock.monotonic() - start
  Console.print("{took.ms()} ms\t{job}")
  took
}
