test "a score prints as its nearest four places, with a sign only if that's below zero" {
  // With a total strength of 1,000, a score is a modularity in millionths. None of these is a tie.
  for places in -300..=300 {
    sign = if places < 0 { "-" } else { "" }
    for error in [-49, -1, 0, 1, 49] {
      expect modularity_text(100 * places + error, 1000) == "{sign}0.{places.abs().zero_pad(4)}"
    }
  }

  expect modularity_text(-1, Int.max_value()) == "0.0000"
  expect modularity_text(-2, 2) == "-0.5000"
}
