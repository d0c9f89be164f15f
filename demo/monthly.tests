import system { FakeDisk, FakeStdout }
import tasks
import server/scenarios { check_concurrent, run_command }

test "each run carries on from the last"
    with Fs, Disk, FileInfo, FileControl = FakeDisk.new(), Console = FakeStdout.new() {
  for reading in [102.0, 104.5, 103.9] { run_month("prices.model", reading) }
  expect Console.out.ends_with("\n104.42, variance 1.43\n")
}

test "a damaged file stops the job, and isn't replaced"
    with Fs, Disk, FileInfo, FileControl = FakeDisk.new(), Console = FakeStdout.new() {
  run_month("prices.model", 102.0)
  damaged = copy io.read("prices.model")[..50]
  io.save("prices.model", damaged)
  expect run_month("prices.model", 104.5) fails forget.Problem.damaged
  expect io.read("prices.model") == damaged
}

test "a run carries on from two that overlapped"
    with Fs, Disk, FileInfo, FileControl = FakeDisk.new(), Console = FakeStdout.new() {
  has_file = each(true, false)
  if has_file { run_month("prices.model", 102.0) }
  readings = List.filled(2, if has_file { 104.5 } else { 102.0 })
  _ = simulate(only: [], () => tasks.map(readings, reading => run_month("prices.model", reading)))
  run_month("prices.model", 103.9)
  wanted = if has_file { "105.15, variance 1.20" } else { "103.63, variance 1.43" }
  expect Console.out.ends_with("\n{wanted}\n")
}

test "wherever two runs overlap, it's as if one had run after the other" with scenarios {
  has_file = each(true, false)
  scenarios.run(main, autostart: false, () => {
    if has_file { expect run_command("prices.model 102").exit_code == 0 }
    check_concurrent("prices.model 104.5", "prices.model 103.9")
  })
}
