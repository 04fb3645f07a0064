// The text report on what players are told: promises and shown odds.
import server/scenarios
import ../main { chest, expect_one_problem }

test "a broken promise exits with 1" with scenarios {
  expect_one_problem("{chest}\npromise sword within 1000")
}
