import system { FakeDisk, FakeStdout }
import tasks
import server/scenarios { check_concurrent, run_command }

test "each run carries on from the last"
    with Fs, Disk, FileInfo, FileControl = FakeDisk.new(), Console = FakeStdout.new() {
  for reading in [102.0, 104.5, 103.9] { run_month("prices.model", reading) }
  expect Console.out.ends_with("\n104.42, variance 1.43\n")
}

test "a damaged file stops the job, and isn't replaced"
    with Fs, Disk, FileInfo, FileControl = FakeDisk.new(), Console = FakeStdout.new() {
  run_month("prices.model", 102.0)
  damaged = copy io.read("prices.model")[..50]
  io.save("prices.model", damaged)
  expect run_month("prices.model", 104.5) fails forget.Problem.damaged
  expect io.read("prices.model") == damaged
}

test "a run carries on from two that overlapped"
    with Fs, Disk, FileInfo, FileControl = FakeDisk.new(), Console = FakeStdout.new() {
  has_file = each(true, false)
  if has_file { run_month("prices.model", 102.0) }
  readings = List.filled(2, if has_file { 104.5 } else { 102.0 })
  _ = simulate(only: [], () => tasks.map(readings, reading => run_month("prices.model", reading)))
  run_month("prices.model", 103.9)
  wanted = if has_file { "105.15, variance 1.20" } else { "103.63, variance 1.43" }
  expect Console.out.ends_with("\n{wanted}\n")
}

test "wherever two runs overlap, it's as if one had run after the other" with scenarios {
  has_file = each(true, false)
  scenarios.run(main, autostart: false, () => {
    if has_file { expect run_command("prices.model 102").exit_code == 0 }
    check_concurrent("prices.model 104.5", "prices.model 103.9")
  })
}

test "twenty runs that start at once all count" with scenarios {
  scenarios.run(main, autostart: false, () => {
    codes =
      tasks.map(List.filled(20, 102), reading => run_command("prices.model {reading}").exit_code)
    expect codes == List.filled(20, 0)
    expect run_command("prices.model 102").stdout == "105.54, variance 0.91\n"
  })
}

test "a reading that isn't a number gets the usage, and leaves the file alone" with scenarios {
  scenarios.run(main, autostart: false, () => {
    expect run_command("prices.model 102").exit_code == 0
    before = io.read("prices.model")
    refused = run_command("prices.model nan")
    expect refused.exit_code == 2 and refused.stderr.contains("usage: monthly FILE READING")
    expect io.read("prices.model") == before
  })
}

test "an empty file stops the job, and stays empty" with scenarios {
  scenarios.run(main, autostart: false, () => {
    io.save("prices.model", "")
    expect run_command("prices.model 102").exit_code == 1
    expect io.read("prices.model").is_empty()
  })
}
