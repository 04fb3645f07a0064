// The text report on prizes that are unreachable or retired.
import server/scenarios { CommandResult }
import ../main { expect_result }

test "each unreachable prize is a problem, and has its reason" with scenarios {
  tables = """
    random 0..3 modulo

    table chest
      4 give coins
      1 give egg
      0 give sled
      after 3 misses of coins or egg give badge

    table attic
      1 give lamp

    shown dragon 0%
    """

  report = """
    Solved 1 state. A figure with ~ is rounded, and the rest are exact.

    ODDS           first attempt  long run  without bias       bias
    coins                   100%      100%           80%     up 25%
    egg                       0%        0%           20%  down 100%
    sled                      0%        0%            0%       none
    badge                     0%        0%            0%       none
    attic (table)             0%        0%            0%       none
    lamp                      0%        0%            0%       none
    dragon                    0%        0%            0%       none

    ATTEMPTS NEEDED   mean  50% by  90% by  99% by     worst
    coins                1       1       1       1         1
    egg              never   never   never   never  no limit
    sled             never   never   never   never  no limit
    badge            never   never   never   never  no limit
    attic (table)    never   never   never   never  no limit
    lamp             never   never   never   never  no limit
    dragon           never   never   never   never  no limit

    UNREACHABLE
    egg: it needs a random number that the range doesn't have
    sled: its weight is 0
    badge: with these guarantees, its turn never comes
    attic: no table gives or rolls it
    lamp: it's only in tables that are unreachable
    dragon: no table gives or rolls it

    SHOWN TO PLAYERS
    dragon 0%: exact

    6 problems found.

    """

  expect_result(tables, "", CommandResult { exit_code: 1, stdout: report })
}

test "a retired prize is listed, but isn't a problem" with scenarios {
  tables = """
    table chest
      after 9 misses give gem
      10 give gem
      90 give coins
      0 give pumpkin

    retired pumpkin
    promise gem within 10
    shown pumpkin 0%
    """

  report = """
    Solved 10 states. A figure with ~ is rounded, and the rest are exact.

    ODDS     first attempt   long run
    gem                10%  ~15.3534%
    coins              90%  ~84.6466%
    pumpkin             0%         0%

    ATTEMPTS NEEDED      mean  50% by  90% by  99% by     worst
    gem              ~6.51322       7      10      10        10
    coins            ~1.11111       1       1       2  no limit
    pumpkin             never   never   never   never  no limit

    UNREACHABLE
    pumpkin: it's retired

    PROMISES
    gem within 10: guaranteed

    SHOWN TO PLAYERS
    pumpkin 0%: exact

    0 problems found.

    """

  expect_result(tables, "", CommandResult { stdout: report })
}

test "a `retired` line covers only its own name, and moves no prize" with scenarios {
  tables = """
    retired scarf

    table chest
      1 give gem
      retired winter  # until December
      3 give coins
      0 roll winter

    table winter
      1 give sled
      1 give scarf
    """

  report = """
    Solved 1 state. A figure with ~ is rounded, and the rest are exact.

    ODDS            first attempt  long run
    gem                       25%       25%
    coins                     75%       75%
    winter (table)             0%        0%
    sled                       0%        0%
    scarf                      0%        0%

    ATTEMPTS NEEDED      mean  50% by  90% by  99% by     worst
    gem                     4       3       9      17  no limit
    coins            ~1.33333       1       2       4  no limit
    winter (table)      never   never   never   never  no limit
    sled                never   never   never   never  no limit
    scarf               never   never   never   never  no limit

    UNREACHABLE
    winter: it's retired
    sled: it's only in tables that are unreachable
    scarf: it's retired

    1 problem found.

    """

  expect_result(tables, "", CommandResult { exit_code: 1, stdout: report })
}

test "a retired prize's promise, shown odds and climb are still problems" with scenarios {
  tables = """
    table chest
      ceiling 10
      10 give coins
      1 give crown
      after 2 misses raise crown by 1 up to 2

    retired crown
    promise crown within 5
    shown crown 1%
    """

  report = """
    Solved 3 states. A figure with ~ is rounded, and the rest are exact.

    ODDS   first attempt  long run
    coins           100%      100%
    crown             0%        0%

    ATTEMPTS NEEDED   mean  50% by  90% by  99% by     worst
    coins                1       1       1       1         1
    crown            never   never   never   never  no limit

    CLIMBS
    crown in chest: UNUSED, since no player can draw it while it's raised

    UNREACHABLE
    crown: it's retired

    PROMISES
    crown within 5: BROKEN, since it can be missed forever
      A new player can get coins x2, then (coins) over and over.

    SHOWN TO PLAYERS
    crown 1%: OVERSTATED, since it's really 0% (down 100%)

    3 problems found.

    """

  expect_result(tables, "", CommandResult { exit_code: 1, stdout: report })
}

test "a retired prize that a guarantee still gives is a problem" with scenarios {
  tables = """
    table chest
      99 give coins
      0 give crown
      after 9 misses give crown

    retired crown
    """

  report = """
    Solved 10 states. A figure with ~ is rounded, and the rest are exact.

    ODDS   first attempt  long run
    coins           100%       90%
    crown             0%       10%

    ATTEMPTS NEEDED  mean  50% by  90% by  99% by  worst
    coins               1       1       1       1      2
    crown              10      10      10      10     10

    RETIRED
    crown: STILL AWARDED

    1 problem found.

    """

  expect_result(tables, "", CommandResult { exit_code: 1, stdout: report })
}

test "retired tables and rewards that are still awarded are listed in the prizes' order"
    with scenarios {
  tables = """
    retired sled
    retired scarf
    retired winter

    table chest
      3 give coins
      0 roll winter
      after 2 misses raise winter by 1 up to 1

    table winter
      1 give sled
      0 give scarf

    retired chest
    promise chest within 1
    """

  report = """
    Solved 3 states. A figure with ~ is rounded, and the rest are exact.

    ODDS            first attempt   long run
    coins                    100%  ~83.3333%
    winter (table)             0%  ~16.6667%
    sled                       0%  ~16.6667%
    scarf                      0%         0%

    ATTEMPTS NEEDED   mean  50% by  90% by  99% by     worst
    coins                1       1       1       1         2
    winter (table)       6       5      11      19  no limit
    sled                 6       5      11      19  no limit
    scarf            never   never   never   never  no limit

    CLIMBS
    winter in chest: peaks at 25% after 2 misses

    UNREACHABLE
    scarf: it's retired

    RETIRED
    chest: STILL AWARDED
    winter: STILL AWARDED
    sled: STILL AWARDED

    PROMISES
    chest within 1: guaranteed

    3 problems found.

    """

  expect_result(tables, "", CommandResult { exit_code: 1, stdout: report })
}
