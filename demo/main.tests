import system { FakeLog, FakeStdout }

test "the demo prints two recommendations, and then a miss" {
  var stdout = FakeStdout.new()
  with Console = edit stdout, Log = FakeLog.new() { main() }
  expect stdout.out.utf8_lossy() == """
    With 5 mA/V:
    C1 = 15 pF ±2%, C2 = 22 pF ±2%
      C1    C2    load (pF)  gain margin
      low   low      11.740        16.97
      low   high     11.881        16.59
      high  low      11.949        16.72
      high  high     12.098        16.34  <- limited by gain margin

    C1 = 15 pF ±2%, C2 = 27 pF ±5%
      C1    C2    load (pF)  gain margin
      low   low      12.345        15.30
      low   high     12.681        14.36
      high  low      12.584        15.09
      high  high     12.938        14.16  <- limited by load

    With 1.2 mA/V:
    No stocked pair qualifies. The nearest miss is:
    C1 = 15 pF ±2%, C2 = 22 pF ±2%
      C1    C2    load (pF)  gain margin
      low   low      11.740         4.07
      low   high     11.881         3.98
      high  low      11.949         4.01
      high  high     12.098         3.92  <- limited by gain margin

    """
}
