// Worked examples of the requirements that a miss fails, and of the notes that name them.

import loadcaps { Capacitor, Crystal, Design, pick }
import ../src/samples { mcu, part }

// No pair from `sparse_drawer` is within 0.25 pF of this target.
const heavy = Design {
  ..mcu,
  crystal: Crystal { ..mcu.crystal, target_load_pf: 18 },
  stray_pf: 4,
  allowed_deviation_pf: 0.25,
}

fn sparse_drawer() -> List<Capacitor> { [part(15, 5), part(22, 5), part(39, 5), part(220, 5)] }

test "a miss that's limited by its load says that it fails the gain margin too" {
  expect pick(heavy, sparse_drawer).text() == """
    No stocked pair qualifies. The nearest miss is:
    C1 = 15 pF ±5%, C2 = 220 pF ±5%
      C1    C2    load (pF)  gain margin  start ratio
      low   low      17.340         2.49         2.39
      low   high     17.422         2.26         2.19
      high  low      18.647         2.45         2.36
      high  high     18.745         2.23         2.16  <- limited by load, fails gain margin
    """
}
