// Why a run ended.
import ./ball { Ball }
import ./contact { Contact }

pub type Fault =
  | wrong_side
  | out_of_order(hoop: Int)
  | already_borrowed(ball: Ball)
  | wrong_ball(ball: Ball)
  | clipped_hoop
  | missed

// Whether the contacts bear a reason out, and show nothing that the player should be told first.
pub spec fn is_borne_out(fault: Fault, contacts: [Contact], next_hoop: Int) -> Bool {
  went_backward = contacts.has(:passed(next_hoop, :back))
  passed_or_hit = any contact in contacts { contact is :passed(_, _) | :hit(_) }
  clipped = contacts.has(:clipped(next_hoop))
  sent_another = any contact in contacts { contact is :sent_through(_, hoop) and hoop == next_hoop }

  match fault {
    :wrong_side => went_backward
    :out_of_order(hoop) => hoop != next_hoop
      and (contacts.has(:passed(hoop, :front)) or contacts.has(:passed(hoop, :back)))
      and not went_backward
    :already_borrowed(ball) => contacts.has(:hit(ball)) and not went_backward
    :clipped_hoop => clipped and not passed_or_hit
    :wrong_ball(ball) =>
      contacts.has(:sent_through(ball, next_hoop)) and not (passed_or_hit or clipped)
    :missed => not (passed_or_hit or clipped or sent_another)
  }
}

// Of a stroke that earned nothing, this picks what the player most likely thought would count.
pub fn find_fault(contacts: [Contact], next_hoop: Int) -> Fault {
  proved require not contacts.has(:passed(next_hoop, :front))

  claim is_borne_out(result, contacts, next_hoop)

  if contacts.has(:passed(next_hoop, :back)) { return :wrong_side }
  for contact in contacts {
    if contact is :passed(hoop, _) and hoop != next_hoop { return :out_of_order(hoop) }
    if contact is :hit(ball) { return :already_borrowed(ball) }
  }

  if contacts.has(:clipped(next_hoop)) { return :clipped_hoop }
  for contact in contacts {
    if contact is :sent_through(ball, hoop) and hoop == next_hoop { return :wrong_ball(ball) }
  }

  :missed
}
