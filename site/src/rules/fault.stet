// Why a run ended.
import ./ball { Ball }
import ./contact { Contact }

pub type Fault =
  | wrong_side
  | out_of_order(hoop: Int)
  | already_borrowed(ball: Ball)
  | wrong_ball(ball: Ball)
  | clipped_hoop
  | missed

// Of a stroke that earned nothing, this picks what the player most likely thought would count.
pub fn find_fault(contacts: [Contact], next_hoop: Int) -> Fault {
  // The reason that's given is one that the record bears out.
  claim match result {
    :wrong_side => contacts.has(:passed(next_hoop, :back))
    :out_of_order(hoop) => hoop != next_hoop
      and (contacts.has(:passed(hoop, :front)) or contacts.has(:passed(hoop, :back)))
    :already_borrowed(ball) => contacts.has(:hit(ball))
    :wrong_ball(ball) => contacts.has(:sent_through(ball, next_hoop))
    :clipped_hoop => contacts.has(:clipped(next_hoop))
    :missed => every contact in contacts { contact is not :hit(_) }
  }

  if contacts.has(:passed(next_hoop, :back)) { return :wrong_side }
  for contact in contacts {
    if contact is :passed(hoop, _) and hoop != next_hoop { return :out_of_order(hoop) }
    if contact is :hit(ball) { return :already_borrowed(ball) }
  }

  if contacts.has(:clipped(next_hoop)) { return :clipped_hoop }
  for contact in contacts {
    if contact is :sent_through(ball, hoop) and hoop == next_hoop { return :wrong_ball(ball) }
  }

  :missed
}
