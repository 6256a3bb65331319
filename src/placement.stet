// Two parts, and which of them goes on which pin.

import ./capacitor { Capacitor }

pub type Placement = PresentPair

// The only placement that a caller builds is the pair on her board, so that's the name that the
// type is exported and printed by.
pub data PresentPair {
  c1: Capacitor,  // on the input pin
  c2: Capacitor,  // on the output pin
}
