import system { FakeLog, FakeStdout }

test "every map counts correctly, and each reaches its own diagnosis" {
  var stdout = FakeStdout.new()
  code = with Console = edit stdout, Log = FakeLog.new() { main() }
  expect code == 0

  output = stdout.out.utf8_lossy()
  reports = output.trim().split_text("\n\n").list()
  expect reports.size == 3 and reports.all(report => report.contains("came 5 times"))
  expect reports.all(report => report.ends_with("there are 59 visitors"))
  expect not reports[0].contains("Reseeded")
  expect reports[1].contains("Reseeded, which helped")
  expect reports[2].contains("Diagnosis: new seeds didn't help")
}
