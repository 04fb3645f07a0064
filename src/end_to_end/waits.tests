// The text report on how long players wait.
import server/scenarios { CommandResult }
import ../main { expect_result }

test "a tie reaches its percentile, and a near tie takes one more attempt" with scenarios {
  tables = """
    table chest
      9 roll gear
      1 give coins

    table gear
      1000000000000000000000000000000 give sword
      1 give coins
    """

  report = """
    Solved 1 state. A figure with ~ is rounded, and the rest are exact.

    ODDS          first attempt   long run
    gear (table)            90%        90%
    coins             ~10.0000%  ~10.0000%
    sword             ~90.0000%  ~90.0000%

    ATTEMPTS NEEDED       mean  50% by  90% by  99% by     worst
    gear (table)      ~1.11111       1       1       2  no limit
    coins            ~10.00000       7      22      44  no limit
    sword             ~1.11111       1       2       3  no limit

    0 problems found.

    """

  expect_result(tables, "--horizon 50", CommandResult { stdout: report })
}

test "below the number of states, the horizon is an exact split's bound" with scenarios {
  tables = """
    table start
      after 1 miss of horde give coins
      after 1 miss of coins roll horde
      1 roll horde
      1 give coins

    table horde
      after 5 misses give mount
      1 give mount
      1 give pet
      8 give rags
    """

  report = """
    Solved 8 states. A figure with ~ is rounded, and the rest are exact.

    ODDS           first attempt   long run
    horde (table)            50%        50%
    coins                    50%        50%
    mount                     5%  ~10.6710%
    pet                       5%  ~4.36989%
    rags                     40%  ~34.9591%

    ATTEMPTS NEEDED              mean  50% by  90% by  99% by     worst
    horde (table)    50% never get it       1   never   never  no limit
    coins            50% never get it       1   never   never  no limit
    mount            50% never get it       6   never   never  no limit
    pet              50% never get it      >6   never   never  no limit
    rags             50% never get it      >6   never   never  no limit

    0 problems found.

    """

  expect_result(tables, "--horizon 6", CommandResult { stdout: report })
}
