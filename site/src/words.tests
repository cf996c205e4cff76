import ./helpers { fixed, ran }
import ./verdict { judge }

expect [0.0, 0.000_01, 0.0042, 0.05, 0.1234, 0.9999, 1.0].map(percent)
  == ["0%", "<0.01%", "0.42%", "5%", "12.3%", ">99.9%", "100%"]

expect (chance(49_999_999), chance(50_000_000), chance(1), chance(certain))
  == ("4.9%", "5%", "<0.1%", "100%")

expect (list([]), list(["a"]), list(["a", "b", "c"])) == ("", "a", "a, b and c")

test "a fix on trial is told only of the platforms that are short of runs" {
  failed: List<Entry> = [ran(1, "Linux", 100, 5), ran(2, "Windows", 1, 1), fixed(3)]
  verdict = judge(failed + [ran(4, "Linux", 64), ran(5, "Windows", 4)], :usual)
  expect headline(verdict) == "1 more clean run to go"
  expect explanation(verdict)
    == "It still needs 1 run on Windows, with no failure, to bring the chance of luck from 6.6% to below 5%."
}

test "a test that goes quiet with no fix is pointed out" {
  expect explanation(judge([ran(1, "Linux", 1, 1), ran(2, "Linux", 5)], :usual)).contains("quiet")
  expect not explanation(judge([ran(1, "Linux", 1, 1), ran(2, "Linux", 4)], :usual))
    .contains("quiet")
}
