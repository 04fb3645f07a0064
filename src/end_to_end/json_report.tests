// The report with --json.
import server/scenarios { CommandResult, run_command }
import ../main { chest, expect_result, with_tool }

test "--json has exact fractions, and every kind of finding" with scenarios {
  tables = "random 0..1 scaled\ntable t\n2 give a\n1 give b\npromise b within 9\nshown b 1/3"
  expected = [
    `{"states":1,"problems":3,"prizes":[`,
    `{"name":"t","is_table":true,"first_attempt":"1","long_run":"1","long_run_without_bias":"1",`,
    `"ever":"1","mean_attempts":"1","percentiles":[{"percent":50,"attempts":1},`,
    `{"percent":90,"attempts":1},{"percent":99,"attempts":1}],"worst_attempts":1},`,
    `{"name":"a","is_table":false,"first_attempt":"1","long_run":"1","long_run_without_bias":"2/3",`,
    `"ever":"1","mean_attempts":"1","percentiles":[{"percent":50,"attempts":1},`,
    `{"percent":90,"attempts":1},{"percent":99,"attempts":1}],"worst_attempts":1},`,
    `{"name":"b","is_table":false,"first_attempt":"0","long_run":"0","long_run_without_bias":"1/3",`,
    `"ever":"0","percentiles":[{"percent":50},{"percent":90},{"percent":99}]}],`,
    `"unreachable":[{"name":"b","obstacle":"random_range"}],`,
    `"promises":[{"name":"b","within":9,"is_guaranteed":false,`,
    `"counterexample":{"before":[],"misses":[],"repeating":["a"]}}],`,
    `"shown":[{"name":"b","basis":"long_run","shown":"1/3","real":"0","agreement":"overstated"}]}`,
  ].join("")

  expect_result(tables, "--json", CommandResult { exit_code: 1, stdout: "{expected}\n" })
  with_tool(chest, () => {
    expect run_command("chest.loot --json --horizon 30").stdout
      .contains(`{"percent":90,"attempts":27},{"percent":99,"more_than":30}`)
  })
}

test "--json has the climbs after the prizes" with scenarios {
  tables = """
    table deck
      avoid all
      0 give joker
      1 give red
      1 give black
      after 2 misses raise joker by 1 up to 2
    """

  expected = [
    `{"states":15,"problems":0,"prizes":[{"name":"deck","is_table":true,"first_attempt":"1",`,
    `"long_run":"1","ever":"1","mean_attempts":"1","percentiles":[{"percent":50,"attempts":1},`,
    `{"percent":90,"attempts":1},{"percent":99,"attempts":1}],"worst_attempts":1},`,
    `{"name":"joker","is_table":false,"first_attempt":"0","long_run":"25/99","ever":"1",`,
    `"mean_attempts":"61/15","percentiles":[{"percent":50,"attempts":4},{"percent":90,`,
    `"attempts":6},{"percent":99,"attempts":8}]},`,
    `{"name":"red","is_table":false,"first_attempt":"1/2","long_run":"37/99","ever":"1",`,
    `"mean_attempts":"3/2","percentiles":[{"percent":50,"attempts":1},{"percent":90,`,
    `"attempts":2},{"percent":99,"attempts":2}],"worst_attempts":5},`,
    `{"name":"black","is_table":false,"first_attempt":"1/2","long_run":"37/99","ever":"1",`,
    `"mean_attempts":"3/2","percentiles":[{"percent":50,"attempts":1},{"percent":90,`,
    `"attempts":2},{"percent":99,"attempts":2}],"worst_attempts":5}],`,
    `"climbs":[{"name":"joker","table":"deck","peak":"2/3","misses":3}],"unreachable":[],`,
    `"promises":[],"shown":[]}`,
  ].join("")

  expect_result(tables, "--json", CommandResult { stdout: "{expected}\n" })
}

test "--json has no peak for an unused climb, and names the ceiling" with scenarios {
  tables = "table t\nceiling 2\n2 give a\n1 give b\nafter 1 miss raise b by 1"
  with_tool(chest, () => {
    expect run_command("- --json", input: tables).stdout.contains(
      `"climbs":[{"name":"b","table":"t"}],"unreachable":[{"name":"b","obstacle":"ceiling"}]`
    )
  })
}

test "--json names being retired as the obstacle" with scenarios {
  tables = """
    random 0..3 modulo

    table nest
      2 give retired
      2 give twig
      1 give egg

    retired egg
    """

  expected = [
    `{"states":1,"problems":0,"prizes":[{"name":"nest","is_table":true,"first_attempt":"1",`,
    `"long_run":"1","long_run_without_bias":"1","ever":"1","mean_attempts":"1",`,
    `"percentiles":[{"percent":50,"attempts":1},{"percent":90,"attempts":1},{"percent":99,`,
    `"attempts":1}],"worst_attempts":1},`,
    `{"name":"retired","is_table":false,"first_attempt":"1/2","long_run":"1/2",`,
    `"long_run_without_bias":"2/5","ever":"1","mean_attempts":"2","percentiles":[{"percent":50,`,
    `"attempts":1},{"percent":90,"attempts":4},{"percent":99,"attempts":7}]},`,
    `{"name":"twig","is_table":false,"first_attempt":"1/2","long_run":"1/2",`,
    `"long_run_without_bias":"2/5","ever":"1","mean_attempts":"2","percentiles":[{"percent":50,`,
    `"attempts":1},{"percent":90,"attempts":4},{"percent":99,"attempts":7}]},`,
    `{"name":"egg","is_table":false,"first_attempt":"0","long_run":"0",`,
    `"long_run_without_bias":"1/5","ever":"0","percentiles":[{"percent":50},{"percent":90},`,
    `{"percent":99}]}],`,
    `"unreachable":[{"name":"egg","obstacle":"retired"}],"promises":[],"shown":[]}`,
  ].join("")

  expect_result(tables, "--json", CommandResult { stdout: "{expected}\n" })
}

test "--json has a climb that the bias undoes, and a prize that's still awarded" with scenarios {
  tables = """
    random 0..3 modulo

    table nest
      3 give twig
      1 give egg
      after 1 miss raise egg by 1 up to 2

    retired egg
    """

  expected = [
    `{"states":2,"problems":2,"prizes":[{"name":"nest","is_table":true,"first_attempt":"1",`,
    `"long_run":"1","long_run_without_bias":"1","ever":"1","mean_attempts":"1",`,
    `"percentiles":[{"percent":50,"attempts":1},{"percent":90,"attempts":1},{"percent":99,`,
    `"attempts":1}],"worst_attempts":1},`,
    `{"name":"twig","is_table":false,"first_attempt":"3/4","long_run":"3/4",`,
    `"long_run_without_bias":"15/23","ever":"1","mean_attempts":"4/3",`,
    `"percentiles":[{"percent":50,"attempts":1},{"percent":90,"attempts":2},{"percent":99,`,
    `"attempts":4}]},`,
    `{"name":"egg","is_table":false,"first_attempt":"1/4","long_run":"1/4",`,
    `"long_run_without_bias":"8/23","ever":"1","mean_attempts":"4","percentiles":[{"percent":50,`,
    `"attempts":3},{"percent":90,"attempts":9},{"percent":99,"attempts":17}]}],`,
    `"climbs":[{"name":"egg","table":"nest"}],"unreachable":[],"still_awarded":["egg"],`,
    `"promises":[],"shown":[]}`,
  ].join("")

  expect_result(tables, "--json", CommandResult { exit_code: 1, stdout: "{expected}\n" })
}
