import ./samples { ranked }

test "chosen ranks include both ends and keep their numbers, even if that splits a tie" {
  chosen = ranked([5.0, 9.0, 5.0, 1.0, 5.0, 7.0]).between(2, 4)
  expect chosen.log_counts == [7.0.ln(), 5.0.ln(), 5.0.ln()]
  expect (chosen.first_rank, chosen.last_rank()) == (2, 4)
  expect chosen.log_total.is_near(17.0.ln(), 1e-14)
}
