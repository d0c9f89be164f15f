// The scripts' limit on a job's time. It's far more than any of them needs, and far less than a job
// would take if its time were quadratic.

pub type Deadline { job: Text, limit: Duration, end: MonotonicTime }

// Starts the clock.
pub fn Deadline.new(job: Str, limit: Duration = 30s) -> Deadline {
  Deadline { job, limit, end: Clock.monotonic() + limit }
}

// Ends the script if the job has run out of time.
pub fn Deadline.check(self) {
  if Clock.monotonic() > @end { panic("{@job}: still going after {@limit}") }
}
