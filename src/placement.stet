// Two parts, and which of them goes on which pin.

import ./capacitor { Capacitor }

pub type Placement = PresentPair

// A caller only builds one to name the pair that's on her board. It's declared by the name that she
// knows, since a record prints with its declared name.
pub data PresentPair {
  c1: Capacitor,  // on the input pin
  c2: Capacitor,  // on the output pin
}
