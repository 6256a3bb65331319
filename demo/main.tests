import system { FakeLog, FakeStdout }

test "the demo prints two recommendations, and then a miss" {
  var stdout = FakeStdout.new()
  with Console = edit stdout, Log = FakeLog.new() { main() }
  expect stdout.out.utf8_lossy() == """
    With 5 mA/V:
    C1 = 15 pF ±2%, C2 = 22 pF ±2%
      C1    C2    load (pF)  gain margin  start ratio
      low   low      11.740        16.97         5.40
      low   high     11.881        16.59         5.50
      high  low      11.949        16.72         5.52
      high  high     12.098        16.34         5.62  <- limited by gain margin

    C1 = 15 pF ±2%, C2 = 27 pF ±5%
      C1    C2    load (pF)  gain margin  start ratio
      low   low      12.345        15.30         5.83
      low   high     12.681        14.36         6.03
      high  low      12.584        15.09         5.94
      high  high     12.938        14.16         6.14  <- limited by load

    With 1.2 mA/V:
    No stocked pair qualifies. The nearest miss is:
    C1 = 15 pF ±2%, C2 = 22 pF ±2%
      C1    C2    load (pF)  gain margin  start ratio
      low   low      11.740         4.07         3.62
      low   high     11.881         3.98         3.56
      high  low      11.949         4.01         3.59
      high  high     12.098         3.92         3.53  <- limited by gain margin

    """
}
