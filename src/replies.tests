import ./samples { sample }
import ./tree { assemble }

expect [percent(1, 3), percent(2, 3), percent(1, 2_000), percent(1, 1)]
  == ["33.3%", "66.7%", "0.1%", "100.0%"]

test "the operations that aren't listed share one line" {
  var tally = Tally()
  tally.add(assemble([
    sample(1, none, 0, 10, "c"),
    sample(2, 1, 0, 2, "b"),
    sample(3, 1, 2, 4, "a"),
  ]))
  expect shares_reply(tally, skipped: 0, max_lines: 2).lines() == [
    "OK 3 requests=1 skipped=0 total=10",
    "60.0% 6 1 app c",
    "20.0% 2 1 app a",
    "20.0% 2 others",
  ]
}
