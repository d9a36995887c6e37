// Tests the review of easy intervals that are nearly as hard as the effort before them.
import random
import ./plans { easy_unders }
import ./riding { review_of, ride_anyhow }
import ./summaries { marks, outcomes, summary }

test "a rider who gives up among over-unders fades from the first over that they left out" {
  expect summary(easy_unders, "5m@110 1m@210 1m@190 1m@210 5m@100")
    .ends_with("fade began interval=6")
  expect outcomes(easy_unders, "5m@110 1m@210 1m@190 1m@210 5m@100") == "++++---+"
}

test "every interval gets the verdict that it would get if the unders were planned hard" (
  seed: u64,
) {
  var rng = random.new(seed), as_easy = "easy:4m@55 ", as_hard = "easy:4m@55 "
  for _ in 0..=rng.below(4) {
    (over, drop) = (80 + rng.below(50), rng.below(22) - 3)
    effort = "hard:{10 + rng.below(110)}s@{over}"
    after = "{10 + rng.below(110)}s@{over - drop}"

    // Planning an under as hard can make an under of what follows it.
    rest = if rng.below(3) == 0 { "easy:30s@{over - drop - 5}" } else { "" }
    as_easy.add("{effort} easy:{after} {rest} ")
    as_hard.add("{effort} {if drop <= 15 { "hard" } else { "easy" }}:{after} {rest} ")
  }

  readings = ride_anyhow(edit rng, as_easy)
  has_ended = rng.below(2) == 0
  found = review_of(as_easy, readings, has_ended)
  expected = review_of(as_hard, readings, has_ended)
  expect marks(found) == marks(expected)
  expect found.findings.map(finding => finding.span)
    == expected.findings.map(finding => finding.span)
}
