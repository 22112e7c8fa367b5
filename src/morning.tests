import ./night { Plan, resolve }

const names: List<Text> = ["Ann", "Bob", "Cat", "Dan", "Eve", "Fay"]
const only_ann_guilty: List<Side> = [:culprit, :honest, :honest, :honest, :honest, :honest]

fn reports(plans: [Plan]) -> List<Text> {
  night = resolve(plans)
  sides = only_ann_guilty[..plans.size]
  seats(plans.size).map(seat => report_for(night, sides, seat).describe(names))
}

test "an intruder who is turned away is still noticed, followed and seen" {
  expect reports([
    :visit(:unlatch, 5),
    :visit(:guard, 5),
    :visit(:follow, 0),
    :visit(:watch, 5),
    :visit(:search, 0),
    :sleep,
  ])
    == [
      "The stall marked Fay had a guard, so you crept away.",
      "You guarded the stall marked Fay. Someone tried the latch, and ran off.",
      "Footprints led from the stall marked Ann to Fay's stall.",
      "You watched the stall marked Fay, and saw Ann and Bob.",
      "You searched the stall marked Ann. It belongs to a culprit.",
      "You slept soundly.",
    ]
}

test "a distracted player leaves no footprints" {
  expect reports([
    :visit(:unlatch, 5),
    :visit(:guard, 5),
    :visit(:follow, 0),
    :visit(:distract, 0),
    :visit(:watch, 2),
    :sleep,
  ])[..5]
    == [
      "Someone kept you talking all night, and you got nothing done.",
      "You guarded the stall marked Fay. Nobody tried the latch.",
      "No footprints led away from the stall marked Ann.",
      "You chattered all night at the stall marked Ann.",
      "You watched the stall marked Cat, and saw nobody.",
    ]
}

test "swapped signs mislead without a word, but the swap leaves footprints" {
  expect reports([
    :visit(:unlatch, 3),
    :swap(0, 5),
    :visit(:search, 0),
    :visit(:follow, 1),
    :visit(:watch, 0),
    :visit(:follow, 5),
  ])
    == [
      "You unlatched the stall marked Dan.",
      "You swapped the signs of Ann and Fay.",
      "You searched the stall marked Ann. It belongs to an honest rider.",
      "Footprints led from the stall marked Bob to Ann's stall and Fay's stall.",
      "You watched the stall marked Ann, and saw Bob and Cat.",
      "Footprints led from the stall marked Fay to Dan's stall.",
    ]
}

test "players who follow each other both find out" {
  expect reports([:visit(:follow, 1), :visit(:follow, 0)]) == [
    "Footprints led from the stall marked Bob to Ann's stall.",
    "Footprints led from the stall marked Ann to Bob's stall.",
  ]
}

test "a circle leaves no footprints, and its players aren't told who else was in it" {
  expect reports([:visit(:distract, 1), :visit(:distract, 0), :visit(:follow, 0)]) == [
    "Your plan got tangled in a circle with others, and they all came to nothing.",
    "Your plan got tangled in a circle with others, and they all came to nothing.",
    "No footprints led away from the stall marked Ann.",
  ]
}

test "a guard hears of the stall that they stood at, wherever its sign came from" {
  expect reports([
    :visit(:unlatch, 4),
    :visit(:guard, 4),
    :swap(4, 5),
    :visit(:guard, 5),
    :sleep,
    :sleep,
  ])[..4]
    == [
      "The stall marked Eve had a guard, so you crept away.",
      "You guarded the stall marked Eve. Someone tried the latch, and ran off.",
      "You swapped the signs of Eve and Fay.",
      "You guarded the stall marked Fay. Nobody tried the latch.",
    ]
}

test "a misled intruder or talker is told the sign, and not the stall" {
  expect reports([
    :visit(:unlatch, 4),
    :visit(:distract, 5),
    :swap(4, 5),
    :sleep,
    :sleep,
    :sleep,
  ])[..2]
    == ["You unlatched the stall marked Eve.", "You chattered all night at the stall marked Fay."]
}
