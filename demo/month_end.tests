import system { FakeLog, FakeStdout }

test "month-end stock comes from the closed months, and then from two days" {
  var stdout = FakeStdout.new()
  code = with Console = edit stdout, Log = FakeLog.new() { main() }
  expect code == 0
  expect stdout.out.utf8_lossy().trim_end() == """
    read monthly at closing for 2026-01-01 to 2026-02-28 (cost 4)
    read daily at closing for 2026-03-01 to 2026-04-10 (cost 8)
      turn the dates into months
    total cost 12
    from monthly, fetch [2026-01-01 to 2026-01-31, 2026-02-01 to 2026-02-28]
    from daily, fetch [2026-03-31 to 2026-03-31, 2026-04-10 to 2026-04-10]
    """
}
