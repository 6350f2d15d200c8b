test "two hoops score in one stroke only if they're passed in order" {
  expect scoring_passes([:passed(2, :front), :hit(:red), :passed(3, :front)], 1, 4) == [0, 2]
  expect scoring_passes([:passed(3, :front), :passed(2, :front)], 1, 4) == [1]
}

test "a hoop scores at the first pass from its front, and only once" {
  contacts: List<Contact> = [:passed(1, :back), :passed(1, :front), :passed(1, :front)]
  expect scoring_passes(contacts, 0, 3) == [1]
}

test "a hoop doesn't score when another ball goes through it, or when it's clipped" {
  expect scoring_passes([:sent_through(:red, 1), :clipped(1)], 0, 3).is_empty()
}

test "going through a hoop again doesn't undo the next one" {
  expect scoring_passes([:passed(1, :front), :passed(2, :front), :passed(1, :front)], 0, 3)
    == [0, 1]
}
