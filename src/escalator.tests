import ./helpers { mall_of, pair, play, values }

test "stopping, closing and speed are separate controls" {
  var mall = mall_of("{pair}; stop east; close east; close west; speed east 3")
  expect values(mall, "escalators", "state") == "emergency_stopped running"
  expect values(mall, "escalators", "speed") == "3 2"

  play(edit mall, "start east; stop west; open west")
  expect values(mall, "escalators", "state") == "running emergency_stopped"
  expect values(mall, "escalators", "closed") == "yes no"
  expect not mall.escalators.any(escalator => escalator.is_in_service())
}
