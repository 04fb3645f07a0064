// The text report on what players are told: promises and shown odds.
import server/scenarios { CommandResult }
import ../main { chest, expect_one_problem, expect_result }

test "a broken promise exits with 1" with scenarios {
  expect_one_problem("{chest}\npromise sword within 1000")
}

test "a promise covers a wait that spans two rounds of a deck" with scenarios {
  tables = """
    table deck
      avoid all
      1 give red
      1 give black

    promise red within 2
    promise red within 3
    """

  report = """
    Solved 3 states. A figure with ~ is rounded, and the rest are exact.

    ODDS   first attempt  long run
    red              50%       50%
    black            50%       50%

    ATTEMPTS NEEDED  mean  50% by  90% by  99% by  worst
    red               1.5       1       2       2      3
    black             1.5       1       2       2      3

    PROMISES
    red within 2: BROKEN, since it can take 3 attempts
      After red, a player can get black x2.
    red within 3: guaranteed

    1 problem found.

    """

  expect_result(tables, "", CommandResult { exit_code: 1, stdout: report })
}

test "a broken promise's example is cut short after 12 streaks" with scenarios {
  tables = """
    table day
      avoid last 1
      1 give sun
      1 give moon
      after 15 misses give star

    promise star within 14
    """

  report = """
    Solved 32 states. A figure with ~ is rounded, and the rest are exact.

    ODDS  first attempt  long run
    sun             50%   46.875%
    moon            50%   46.875%
    star             0%     6.25%

    ATTEMPTS NEEDED  mean  50% by  90% by  99% by  worst
    sun               1.5       1       2       2      4
    moon              1.5       1       2       2      4
    star               16      16      16      16     16

    PROMISES
    star within 14: BROKEN, since it can take 16 attempts
      A new player can get sun, moon, sun, moon, sun, moon, sun, moon, sun, moon, sun, moon and 2 more.

    1 problem found.

    """

  expect_result(tables, "", CommandResult { exit_code: 1, stdout: report })
}

test "a percentage may be off by half of its last digit, but a fraction may not" with scenarios {
  tables = """
    table chest
      199 give coins
      1 give crown

    shown crown 1%
    shown crown 1.0%
    shown crown 2/400
    shown crown 1/201 at first
    """

  report = """
    Solved 1 state. A figure with ~ is rounded, and the rest are exact.

    ODDS   first attempt  long run
    coins          99.5%     99.5%
    crown           0.5%      0.5%

    ATTEMPTS NEEDED      mean  50% by  90% by  99% by     worst
    coins            ~1.00503       1       1       1  no limit
    crown                 200     139     460    >460  no limit

    SHOWN TO PLAYERS
    crown 1%: right when rounded, and it's really 0.5% (down 50%)
    crown 1.0%: OVERSTATED, since it's really 0.5% (down 50%)
    crown 2/400: exact
    crown 1/201 at first: UNDERSTATED, since it's really 0.5% (up 0.5%)

    2 problems found.

    """

  expect_result(tables, "--horizon 460", CommandResult { exit_code: 1, stdout: report })
}
