import system { FakeLog, FakeStdout }

test "the demo answers two questions and refuses the third" {
  var stdout = FakeStdout.new()
  code = with Console = edit stdout, Log = FakeLog.new() { main() }
  expect code == 0
  expect stdout.out.utf8_lossy().trim_end() == """
    # Sales by month and region
    read monthly_by_city for 2026-01-01 to 2026-03-31 (cost 12)
      look up region from city
      combine along place
    read daily_by_city for 2026-04-01 to 2026-04-10 (cost 40)
      look up region from city
      combine along place
      turn the dates into months
      combine along time
    total cost 52
    rejected monthly_north (cost 8): it only covers region in (North); it only covers 2026-01-01 to 2026-03-31
    rejected weekly_by_region (cost 30): weeks don't nest in months
    # Oslo's sales so far
    read monthly_north for 2026-01-01 to 2026-03-31 (cost 6)
      keep city in (Oslo)
      drop city
      drop the dates
      combine along time
    read daily_by_city for 2026-04-01 to 2026-04-10 (cost 40)
      keep city in (Oslo)
      drop city
      drop the dates
      combine along time
    then combine along time
    total cost 46
    rejected monthly_by_city (cost 16): it only covers 2026-01-01 to 2026-03-31
    rejected weekly_by_region (cost 30): it can't be narrowed to city in (Oslo)
    # Stock by month and region
    no plan covers the request, and none gets as far as 2026-01-01
    rejected monthly_north (cost 8): it doesn't hold stock; it only covers region in (North); it only covers 2026-01-01 to 2026-03-31
    rejected monthly_by_city (cost 16): it doesn't hold stock; it only covers 2026-01-01 to 2026-03-31
    rejected weekly_by_region (cost 30): weeks don't nest in months; stock can't be combined along time
    rejected daily_by_city (cost 400): stock can't be combined along time
    """
}
