fn first_ruling(contacts: [Contact]) -> Ruling {
  var card = Card(3)
  card.judge(contacts)
}

test "each ball can be borrowed once, and then only a hoop will do" {
  var card = Card(3)
  expect card.judge([:hit(:yellow)]) == :fresh_ball(:yellow)
  expect card.judge([:hit(:blue)]) == :fresh_ball(:blue)
  expect card.judge([:hit(:yellow)]) == :ended(:already_borrowed(:yellow))
  expect card.is_over and not card.is_complete()
}

test "a hoop makes the other balls fresh, and the partner is borrowed anew" {
  var card = Card(3)
  _ = card.judge([:hit(:yellow)])
  expect card.judge([:passed(1, :front)]) == :hoop(:yellow)
  expect card.is_fresh(:red) and card.is_fresh(:blue) and not card.is_fresh(:yellow)
  expect card.next_hoop() == 2
}

test "of several balls hit, the last fresh one is borrowed, and the others stay fresh" {
  var card = Card(3)
  expect card.judge([:hit(:blue), :hit(:yellow), :hit(:red)]) == :fresh_ball(:yellow)
  expect card.is_fresh(:blue)
}

test "with a hoop, the last ball hit is borrowed, whether it was hit before or after" {
  expect first_ruling([:hit(:blue), :passed(1, :front)]) == :hoop(:blue)
  expect first_ruling([:passed(1, :front), :hit(:blue), :hit(:red)]) == :hoop(:red)
}

test "the last hoop completes the round" {
  var card = Card(2)
  expect card.judge([:passed(1, :front), :passed(2, :front)]) == :complete
  expect card.is_over and card.is_complete()
}

test "a wrong hoop doesn't spoil a fresh ball" {
  expect first_ruling([:passed(1, :back), :passed(2, :front), :hit(:blue)]) == :fresh_ball(:blue)
}

test "each way of ending has its own reason" {
  expect first_ruling([]) == :ended(:missed)
  expect first_ruling([:bounced(:boards), :clipped(2), :sent_through(:red, 2)]) == :ended(:missed)
  expect first_ruling([:hit(:red), :passed(1, :back)]) == :ended(:wrong_side)
  expect first_ruling([:passed(2, :front)]) == :ended(:out_of_order(2))
  expect first_ruling([:hit(:red)]) == :ended(:already_borrowed(:red))
  expect first_ruling([:sent_through(:red, 1)]) == :ended(:wrong_ball(:red))
  expect first_ruling([:clipped(1)]) == :ended(:clipped_hoop)
}

test "of several reasons, the one that came closest to counting is given" {
  expect first_ruling([:passed(2, :front), :passed(1, :back)]) == :ended(:wrong_side)
  expect first_ruling([:clipped(1), :passed(1, :back)]) == :ended(:wrong_side)
  expect first_ruling([:clipped(1), :hit(:red), :passed(3, :back)])
    == :ended(:already_borrowed(:red))
  expect first_ruling([:clipped(1), :passed(3, :back), :hit(:red)]) == :ended(:out_of_order(3))
  expect first_ruling([:sent_through(:red, 1), :clipped(1)]) == :ended(:clipped_hoop)
}
