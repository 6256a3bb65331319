# loadcaps

Picks the two load capacitors of a Pierce oscillator from your stock.
