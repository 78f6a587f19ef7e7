import ./rules/helpers { played }
import ./rules/sketch { steps_from }
import ./rules/visitors { visitors }

fn after(title: Str, plan: Str) -> Game {
  visitor = visitors.first_where(it => it.title == title) else panic("there's no such visitor")
  played(visitor.request, steps_from(plan))
}

test "a complaint gives the first miss its own reason" {
  for (plan, said) in [
    ("bush E3 E4 E5, rain 4", "E6 was to be blush, but it has no bush."),
    (
      "bush E3 E4 E5, rain 3, bush E6, rain 1",
      "E6 was to be blush, but it was planted too late to bud.",
    ),
    ("bush E3 E6, rain 4", "E4 was to be pink, but it has no bush. 1 other missed too."),
  ] {
    expect shortfall(after("Soft edges", "chalk B3, {plan}")) == said
  }
}

test "the count and the complaint are about the visit that went wrong" {
  first = after("Two weddings", "rain 4")
  expect [0, 1].map(visit => progress(first, visit))
    == ["0 of 3 bloomed as asked", "The visit after"]
  expect shortfall(first) == "D4 was to be pink, but it bloomed lilac. 2 others missed too."

  second = after("Two weddings", "drain B2, terrace B4 C4, rain 8")
  expect [0, 1].map(visit => progress(second, visit)) == ["Granted", "0 of 3 bloomed as asked"]
  expect shortfall(second) == "D4 was to be blue, but it bloomed pink. 2 others missed too."
}
