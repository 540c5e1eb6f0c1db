import ./helpers { ask, mall_of, pair, play, values }

test "stopping, closing and speed are separate controls" {
  var mall = mall_of("{pair}; stop east; close east; close west; speed east 3")
  expect values(mall, "escalators", "state") == "emergency_stopped running"
  expect values(mall, "escalators", "speed") == "3 2"

  play(edit mall, "start east; stop west; open west")
  expect values(mall, "escalators", "state") == "running emergency_stopped"
  expect values(mall, "escalators", "closed") == "yes no"
  expect not mall.escalators.any(escalator => escalator.is_in_service())
}

test "an escalator doesn't start with anyone on it" {
  var mall = mall_of("{pair}; arrive f0 1 f1; step 3; start east; stop east")
  expect ask(edit mall, "start east") == "error occupied escalator east has 1 on it"
  expect values(mall, "escalators", "state") == "emergency_stopped running"
}

test "a closed escalator carries its riders off, and takes no more" {
  mall = mall_of("{pair}; arrive f0 50 f1; step 4; close east; step 30")
  expect values(mall, "escalators", "riders") == "0 0"
  expect values(mall, "floors", "shopping") == "0 6"
}
