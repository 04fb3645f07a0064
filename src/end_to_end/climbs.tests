// The text report on climbs and ceilings.
import server/scenarios { CommandResult }
import ../main { expect_one_problem, expect_result }

test "a climb alone can keep a promise" with scenarios {
  tables = """
    table wish
      ceiling 10000
      60 give phoenix
      9940 give dust
      after 73 misses raise phoenix by 600

    promise phoenix within 90
    shown phoenix 0.6% at first
    shown phoenix 1.6%
    """

  report = """
    Solved 90 states. A figure with ~ is rounded, and the rest are exact.

    ODDS     first attempt   long run
    phoenix           0.6%  ~1.60521%
    dust             99.4%  ~98.3948%

    ATTEMPTS NEEDED      mean  50% by  90% by  99% by     worst
    phoenix          ~62.2973      76      80      83        90
    dust             ~1.00604       1       1       1  no limit

    CLIMBS
    phoenix in wish: peaks at 100% after 89 misses

    PROMISES
    phoenix within 90: guaranteed

    SHOWN TO PLAYERS
    phoenix 0.6% at first: exact
    phoenix 1.6%: right when rounded, and it's really ~1.60521% (up ~0.325324%)

    0 problems found.

    """

  expect_result(tables, "", CommandResult { stdout: report })
}

test "climbs work beside a guarantee, and in an inner table" with scenarios {
  tables = """
    table wish
      5 roll legendary
      15 give gem
      80 give dust
      ceiling 100
      after 7 misses roll legendary
      after 4 misses raise legendary by 20
      after 2 misses of gem or legendary raise gem by 50 up to 90

    table legendary
      1 give phoenix
      3 give golem
      after 1 miss raise phoenix by 2 up to 4

    promise legendary within 8
    """

  report = """
    Solved 72 states. A figure with ~ is rounded, and the rest are exact.

    ODDS               first attempt   long run
    legendary (table)             5%  ~17.8928%
    gem                          15%  ~26.9787%
    dust                         80%  ~55.1285%
    phoenix                    1.25%  ~7.43597%
    golem                      3.75%  ~10.4568%

    ATTEMPTS NEEDED        mean  50% by  90% by  99% by     worst
    legendary (table)  ~5.58884       6       8       8         8
    gem                ~3.05035       3       4       8  no limit
    dust               ~1.25019       1       2       3  no limit
    phoenix            ~13.4481      12      24      39  no limit
    golem              ~7.45179       6      13      23  no limit

    CLIMBS
    legendary in wish: peaks at 65% after 6 misses
    gem in wish: peaks at 90% after 3 misses
    phoenix in legendary: peaks at ~57.1429% after 2 misses

    PROMISES
    legendary within 8: guaranteed

    0 problems found.

    """

  expect_result(tables, "", CommandResult { stdout: report })
}

test "a climb from 0 is counted with the bias, and without it" with scenarios {
  tables = """
    random 0..7 modulo

    table boss
      after 2 misses raise mount by 3 up to 9
      0 give mount
      3 give coins

    promise mount within 5
    promise mount within 4
    """

  report = """
    Solved 5 states. A figure with ~ is rounded, and the rest are exact.

    ODDS   first attempt   long run  without bias            bias
    mount             0%  ~28.8288%     ~26.8657%    up ~7.30731%
    coins           100%  ~71.1712%     ~73.1343%  down ~2.68432%

    ATTEMPTS NEEDED     mean  50% by  90% by  99% by  worst
    mount            3.46875       3       4       5      5
    coins                  1       1       1       1      2

    CLIMBS
    mount in boss: peaks at 100% after 4 misses

    PROMISES
    mount within 5: guaranteed
    mount within 4: BROKEN, since it can take 5 attempts
      A new player can get coins x4.

    1 problem found.

    """

  expect_result(tables, "", CommandResult { exit_code: 1, stdout: report })
}

test "a climb passes if it only gains while another entry is avoided" with scenarios {
  tables = """
    table chest
      ceiling 4
      avoid last 1
      2 give coins
      1 give ore
      1 give gem
      after 1 miss raise gem by 1 up to 2
    """

  report = """
    Solved 4 states. A figure with ~ is rounded, and the rest are exact.

    ODDS   first attempt  long run
    coins            50%     37.5%
    ore              25%       25%
    gem              25%     37.5%

    ATTEMPTS NEEDED  mean  50% by  90% by  99% by     worst
    coins            1.85       1       3       6  no limit
    ore              3.25       2       6      12  no limit
    gem              2.25       2       4       6  no limit

    CLIMBS
    gem in chest: peaks at ~66.6667% after 1 miss

    0 problems found.

    """

  expect_result(tables, "", CommandResult { stdout: report })
}

test "an unused climb alone exits with 1" with scenarios {
  expect_one_problem("table t\n1 give a\nafter 1 miss raise a by 1")
}

test "an unused climb and a prize past the ceiling are problems" with scenarios {
  tables = """
    table chest
      after 3 misses give crown
      after 3 misses raise crown by 2
      1 give crown
      9 give coins
      5 give egg
      ceiling 10
    """

  report = """
    Solved 4 states. A figure with ~ is rounded, and the rest are exact.

    ODDS   first attempt   long run
    crown            10%  ~29.0782%
    coins            90%  ~70.9218%
    egg               0%         0%

    ATTEMPTS NEEDED      mean  50% by  90% by  99% by     worst
    crown               3.439       4       4       4         4
    coins            ~1.11111       1       1       2  no limit
    egg                 never   never   never   never  no limit

    CLIMBS
    crown in chest: UNUSED, since no player can draw it while it's raised

    UNREACHABLE
    egg: the ceiling leaves it no slot

    2 problems found.

    """

  expect_result(tables, "", CommandResult { exit_code: 1, stdout: report })
}

test "a climb whose gain is all past the ceiling is unused" with scenarios {
  tables = """
    table wish
      ceiling 10000
      9940 give dust
      60 give phoenix
      after 73 misses raise phoenix by 600
    """

  report = """
    Solved 90 states. A figure with ~ is rounded, and the rest are exact.

    ODDS     first attempt  long run
    dust             99.4%     99.4%
    phoenix           0.6%      0.6%

    ATTEMPTS NEEDED      mean  50% by  90% by  99% by     worst
    dust             ~1.00604       1       1       1  no limit
    phoenix          ~166.667     116     383     766  no limit

    CLIMBS
    phoenix in wish: UNUSED, since raising it never improves its chance

    1 problem found.

    """

  expect_result(tables, "", CommandResult { exit_code: 1, stdout: report })
}
