expect Refusal.still_referenced("turn", ["a", "b", "c", "d", "e", "f", "g"]).message()
  == "turn is still referred to by a, b, c, d, e and 2 more"
