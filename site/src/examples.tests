import ./score { Score }

expect Example.all.all(example => notation.write(example.piece()) == example.text)

test "So close has near misses, and meets only on the first beat" {
  score = Score(Example.misses.piece())
  expect score.near_misses.size == 8 and score.threads.size == 1
}

test "no example is too fast together" {
  expect Example.all.all(example => Score(example.piece()).too_fast_together.is_empty())
}

test "only the ball gets too fast to hear" {
  expect Example.all.filter(example => not Score(example.piece()).buzzes.is_empty()) == [:ball]
}
