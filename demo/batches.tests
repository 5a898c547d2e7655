import system { FakeLog, FakeStdout }

test "the days are fetched in three batches, and then combined into months" {
  var stdout = FakeStdout.new()
  code = with Console = edit stdout, Log = FakeLog.new() { main() }
  expect code == 0
  expect stdout.out.utf8_lossy().trim_end() == """
    read daily for 2026-01-01 to 2026-03-10 (cost 2760)
      fetch 2026-01-01 to 2026-01-30
      fetch 2026-01-31 to 2026-03-01
      fetch 2026-03-02 to 2026-03-10
      turn the dates into months
      combine along time
    total cost 2760
    daily takes 3 queries
    """
}
