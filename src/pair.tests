test "a figure that falls just short isn't shown as five, or as one" {
  expect corner_row(Corner {
    c1: :low,
    c2: :high,
    load_pf: 12,
    gain_margin: 4.999,
    start_ratio: 0.999,
  }) == "low   high     12.000         4.99         0.99"
}

test "a margin is only marked as above five where its digits don't show that" {
  margins = [4.999_999_999_999_999, 5.0, 5.000_000_000_000_001, 5.009_999, 5.01, 6.001]
  expect margins.map(margin => figure_text(margin, 5))
    == ["4.99", "5.00", ">5.00", ">5.00", "5.01", "6.00"]
}
