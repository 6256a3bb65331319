// The answer to a pick.

import ./pair { Pair }

// The most pairs that an answer may recommend.
pub type Count = Int where it >= 1

pub type Outcome =
  | recommended(List<Pair>)  // at least one, with the best first
  | nearest_miss(Pair)       // No pair qualifies, and this one came closest.
  | empty_stock

pub Outcome is Shown {
  fn text(self) -> Text {
    match self {
      :recommended(pairs) => pairs.map(pair => pair.text()).join("\n\n")
      :nearest_miss(pair) => "No stocked pair qualifies. The nearest miss is:\n{pair}"
      :empty_stock => "No pair qualifies, because the stock has no capacitors."
    }
  }
}
