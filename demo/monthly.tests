import system { FakeDisk, FakeStdout }

with Fs, Disk, FileInfo, FileControl = FakeDisk.new(), Console = FakeStdout.new()

test "each run carries on from the last" {
  for reading in [102.0, 104.5, 103.9] { run_month("prices.model", reading) }
  expect Console.out.ends_with("\n104.42, variance 1.43\n")
}

test "a damaged file stops the job, and isn't replaced" {
  run_month("prices.model", 102.0)
  damaged = copy io.read("prices.model")[..50]
  io.save("prices.model", damaged)
  expect run_month("prices.model", 104.5) fails forget.Problem.damaged
  expect io.read("prices.model") == damaged
}
