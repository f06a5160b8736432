import system { FakeLog, FakeStdout }

test "the invoice is repaired, apart from a tie" {
  var stdout = FakeStdout.new()
  code = with Console = edit stdout, Log = FakeLog.new() { main() }
  expect code == 0

  lines = stdout.out.utf8_lossy().lines().map(line => "{line}")
  expect lines[..3] == [
    "Invoice INV-20417, dated 12/03/2024",
    "For one modern lamp for the oast gate",
    "Payment of $150.00 is due. Thank you, Zaphod",
  ]

  expect lines.last() == "tied: oast could be cast (cost 10) or east (cost 10)"
}
