// Lets the scripts here check a job's answer and its cost.
import tasks

pub data WrongAnswer { job: Text }

pub data TooCostly { job: Text }

// Runs a job, and prints how long it took. No job should take much over a tenth of either limit,
// even in a script, which isn't optimized.
pub fn timed<E: Copy>(job: Str, is_right: fn() -> Bool fails E) fails E | WrongAnswer | TooCostly {
  start = Clock.monotonic()
  limits = tasks.Limits { cpu: :total(75s), memory: 256 << 20 }
  was_right = tasks.isolated(limits: limits, () => is_right()) catch tasks.StopReport(report) {
    Log.line("{report}")
    fail TooCostly { job }
  }

  if not was_right { fail WrongAnswer { job } }
  Console.print("{(Clock.monotonic() - start).ms()} ms\t{job}")
}
