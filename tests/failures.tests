// Worked examples of the requirements that a miss fails, and of the notes that name them.

import loadcaps { Capacitor, Crystal, Design, Failure, Pair, pick }
import ../src/helpers { nearest_miss, parts_of }
import ../src/samples { mcu, part }

// No pair from `sparse_drawer` is within 0.25 pF of this target.
const heavy = Design {
  ..mcu,
  crystal: Crystal { ..mcu.crystal, target_load_pf: 18 },
  stray_pf: 4,
  allowed_deviation_pf: 0.25,
}

fn sparse_drawer() -> List<Capacitor> { [part(15, 5), part(22, 5), part(39, 5), part(220, 5)] }

// Lists the ends and the notes of each row that has any.
fn notes(pair: Pair) -> List<Text> {
  pair.text().lines().filter_map(row => {
    (cells, said) = row.cut_text("  <- ")
    ends = cells.words().filter(word => word == "low" or word == "high")
    "{ends.join("/")}: {try said}"
  })
}

test "a miss that's limited by its load says that it fails the gain margin too" {
  expect nearest_miss(heavy, sparse_drawer()).failed_requirements() == [:gain_margin, :load]
  expect pick(heavy, sparse_drawer).text() == """
    No stocked pair qualifies. The nearest miss is:
    C1 = 15 pF ±5%, C2 = 220 pF ±5%
      C1    C2    load (pF)  gain margin  start ratio
      low   low      17.340         2.49         2.39
      low   high     17.422         2.26         2.19
      high  low      18.647         2.45         2.36
      high  high     18.745         2.23         2.16  <- limited by load, fails gain margin
    """
}

test "a larger allowance gets a pair that fails nothing" {
  expect pick(Design { ..heavy, allowed_deviation_pf: 0.8 }, sparse_drawer) is :recommended([pair])
    and parts_of(pair) == (part(22, 5), part(39, 5))
    and 8.58 <= pair.worst_gain_margin < 8.59
    and pair.failed_requirements().is_empty()
    and notes(pair) == ["high/high: limited by load"]
}

test "a miss that only fails its limit has just the limit's note" {
  miss = nearest_miss(Design { ..mcu, transconductance_ma_per_v: 39 }, [part(18, 2)])
  expect miss.failed_requirements() == [:start_ratio]
  expect notes(miss) == ["low/low: limited by start ratio"]
}

test "a load that's exactly at the allowed deviation isn't failed" {
  design = Design { ..mcu, transconductance_ma_per_v: 1, allowed_deviation_pf: 0.18 }
  miss = nearest_miss(design, [part(18, 2)])
  expect (miss.corners[0].load_pf, miss.corners[3].load_pf) == (11.82, 12.18)
  expect miss.failed_requirements() == [:gain_margin]
  expect notes(miss) == ["high/high: limited by gain margin"]
}

test "a note goes on the first of two corners that are equally bad" {
  design = Design { ..mcu, transconductance_ma_per_v: 1, allowed_deviation_pf: 0.179 }
  miss = nearest_miss(design, [part(18, 2)])
  expect miss.failed_requirements() == [:gain_margin, :load]
  expect miss.text() == """
    C1 = 18 pF ±2%, C2 = 18 pF ±2%
      C1    C2    load (pF)  gain margin  start ratio
      low   low      11.820         3.49         3.20  <- fails load
      low   high     11.996         3.42         3.15
      high  low      11.996         3.42         3.15
      high  high     12.180         3.36         3.11  <- limited by gain margin
    """
}

test "each failed requirement is noted at its own worst corner" {
  design = Design { ..mcu, transconductance_ma_per_v: 1, max_transconductance_ma_per_v: 70 }
  miss = nearest_miss(design, [part(22, 2)])
  expect miss.failed_requirements() == [:gain_margin, :start_ratio, :load]
  expect miss.text() == """
    C1 = 22 pF ±2%, C2 = 22 pF ±2%
      C1    C2    gm    load (pF)  gain margin  start ratio
      low   low   low      13.780         2.86         2.72
      low   low   high     13.780       200.50         0.82  <- fails start ratio
      low   high  low      13.996         2.80         2.68
      low   high  high     13.996       196.32         0.86
      high  low   low      13.996         2.80         2.68
      high  low   high     13.996       196.32         0.86
      high  high  low      14.220         2.74         2.63  <- limited by load, fails gain margin
      high  high  high     14.220       192.27         0.89
    """
}

test "a miss's failures name their corners, with the ends of a range of stray" {
  design = Design { ..mcu, transconductance_ma_per_v: 1.2, stray_pf: 2, max_stray_pf: 4 }
  miss = nearest_miss(design, [part(18, 2)])
  expect miss.failures == [
    Failure { requirement: :gain_margin, corner: miss.corners[7] },
    Failure { requirement: :load, corner: miss.corners[0] },
  ]

  expect miss.text() == """
    C1 = 18 pF ±2%, C2 = 18 pF ±2%
      C1    C2    stray load (pF)  gain margin  start ratio
      low   low   low      10.820         4.67         4.18  <- limited by load
      low   low   high     12.820         3.77         3.31
      low   high  low      10.996         4.58         4.12
      low   high  high     12.997         3.71         3.27
      high  low   low      10.996         4.58         4.12
      high  low   high     12.997         3.71         3.27
      high  high  low      11.180         4.49         4.06
      high  high  high     13.180         3.64         3.23  <- fails gain margin
    """
}

test "a miss that's limited by its start ratio says that it fails the load too" {
  design = Design { ..mcu, transconductance_ma_per_v: 80, allowed_deviation_pf: 0.15 }
  miss = nearest_miss(design, [part(18, 2)])
  expect miss.failed_requirements() == [:start_ratio, :load]
  expect miss.text().lines()[2].ends_with(" 0.48  <- limited by start ratio, fails load")
  expect notes(miss) == ["low/low: limited by start ratio, fails load"]
}

test "one row can have all three notes" {
  miss = nearest_miss(mcu, [Capacitor { value_pf: 0.2, tolerance: :pf(0.25) }])
  expect miss.failed_requirements() == [:gain_margin, :start_ratio, :load]
  expect notes(miss) == ["low/low: limited by gain margin, fails start ratio, fails load"]
}

test "a margin that's refused by a hair is failed, and a limit that's met isn't" {
  // With this much loss, a step of gm is finer than what rounding π up adds to the margin's
  // divisor.
  design = Design {
    crystal: Crystal { ..mcu.crystal, motional_resistance_ohms: 1_000_000, shunt_pf: 0 },
    stray_pf: 0,
    transconductance_ma_per_v: 6_682.906_533,
    allowed_deviation_pf: 0.5,
  }

  miss = nearest_miss(design, [part(23, 0)])
  expect miss.worst_gain_margin > 5.0 and miss.worst_deviation_pf == 0.5
  expect miss.failed_requirements() == [:gain_margin]
  expect notes(miss) == ["low/low: limited by load, fails gain margin"]

  stronger = Design { ..design, transconductance_ma_per_v: 6_682.906_534 }
  expect pick(stronger, () => [part(23, 0)]) is :recommended(_)
}
