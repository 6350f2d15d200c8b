// The referee keeps the card of a run, and awards each next stroke from the recorded contacts.
import ./ball { Ball }
import ./contact { Contact, scoring_passes }
import ./fault { Fault, find_fault, is_borne_out }

// A ball that was borrowed, and how many hoops had been passed by then.
pub data Loan { ball: Ball, hoops: Size }

pub type Ruling = hoop(partner: Ball) | fresh_ball(partner: Ball) | complete | ended(fault: Fault)

pub type Card {
  pub readonly hoop_count: Size,
  pub readonly hoops: Size,
  pub readonly loans: List<Loan>,
  pub readonly is_over: Bool,
}
  // No ball is borrowed twice between hoops, and the player's own is never borrowed.
  claim every later in 0..@loans.size {
    every earlier in 0..later { @loans[earlier] != @loans[later] }
  }
  claim every loan in @loans { loan.ball != :white and loan.hoops <= @hoops }

  // While the run is alive there's a hoop to go for, and a partner on loan since the last hoop.
  claim @hoops <= @hoop_count and @loans.size > 0
  claim @is_over or (@hoops < @hoop_count and @loans[@loans.size - 1].hoops == @hoops)

// Every run begins with the red ball on loan.
pub fn Card.new(hoop_count: Size) -> Card {
  require hoop_count > 0

  claim result.hoop_count == hoop_count and result.hoops == 0 and not result.is_over
  claim result.loans == [Loan { ball: :red, hoops: 0 }]

  Card { hoop_count, hoops: 0, loans: [Loan { ball: :red, hoops: 0 }], is_over: false }
}

// The ball that the next stroke is played from.
pub fn Card.partner(self) -> Ball { @loans[@loans.size - 1].ball }

pub fn Card.next_hoop(self) -> Int { @hoops + 1 }
pub fn Card.is_fresh(self, ball: Ball) -> Bool { is_fresh(@loans, @hoops, ball) }

pub fn Card.is_complete(self) -> Bool {
  claim result == (@is_over and @hoops >= @hoop_count)

  @hoops == @hoop_count
}

fn is_fresh(loans: [Loan], hoops: Size, ball: Ball) -> Bool {
  claim result
    == (ball != :white and every loan in loans { loan.ball != ball or loan.hoops != hoops })

  ball != :white and not loans.has(Loan { ball, hoops })
}

fn last_fresh_hit(contacts: [Contact], loans: [Loan], hoops: Size) -> Ball? {
  spec last_fresh = contacts.last_where(contact => is_fresh_hit(contact, loans, hoops))
  claim if result is some(ball) { last_fresh == some(:hit(ball)) } else { last_fresh is none }

  for contact in reverse contacts {
    if contact is :hit(ball) and is_fresh(loans, hoops, ball) { return ball }
  }

  none
}

// The rules of a stroke. The last of `loans` is the one that it was played from, and `hoops` had
// been passed when it was over.
pub spec fn is_fairly_ruled(
  contacts: [Contact],
  ruling: Ruling,
  loans: [Loan],
  hoops: Size,
  hoop_count: Size,
) -> Bool {
  loan = loans.last() else return false
  if loan.hoops >= hoop_count { return false }

  passed_next_hoop = contacts.has(:passed(loan.hoops + 1, :front))
  last_fresh = contacts.last_where(contact => is_fresh_hit(contact, loans, hoops))

  hoops == loan.hoops + scoring_passes(contacts, loan.hoops, hoop_count).size and match ruling {
    :complete => passed_next_hoop and hoops == hoop_count
    :hoop(partner) =>
      passed_next_hoop and hoops < hoop_count and (last_fresh else :hit(loan.ball)) == :hit(partner)
    :fresh_ball(partner) => not passed_next_hoop and last_fresh == some(:hit(partner))
    :ended(fault) =>
      not passed_next_hoop and last_fresh is none and is_borne_out(fault, contacts, loan.hoops + 1)
  }
}

spec fn is_fresh_hit(contact: Contact, loans: [Loan], hoops: Size) -> Bool {
  contact is :hit(ball) and ball != :white and not loans.has(Loan { ball, hoops })
}

// Rules on one stroke, and enters it on the card.
pub fn Card.judge(edit self, contacts: [Contact]) -> Ruling {
  require not @is_over

  // The rule. Where several reasons for an ending would be fair, `find_fault` picks one.
  claim is_fairly_ruled(contacts, result, old @loans, @hoops, @hoop_count)
  claim if result is :ended(fault) { fault == find_fault(contacts, old @hoops + 1) }

  // The ruling goes on the card. A stroke that's awarded adds one loan, and none is struck out.
  claim @hoop_count == old @hoop_count
  claim @is_over == (result is :ended(_) | :complete)
  claim if result is :hoop(partner) | :fresh_ball(partner) {
    @loans == old @loans + [Loan { ball: partner, hoops: @hoops }]
  } else {
    @loans == old @loans
  }

  // These would catch a slip in the rule itself. The run ends just when the stroke earned nothing,
  // a fresh ball is never called borrowed, and no hoop scores that wasn't passed from its front.
  spec passed_next_hoop = contacts.has(:passed(old @hoops + 1, :front))
  spec hit_fresh_ball = any ball: Ball { contacts.has(:hit(ball)) and (old self).is_fresh(ball) }
  claim (result is :ended(_)) == not (passed_next_hoop or hit_fresh_ball)
  claim if result is :ended(:already_borrowed(ball)) { not (old self).is_fresh(ball) }
  claim every hoop in old @hoops..@hoops { contacts.has(:passed(hoop + 1, :front)) }

  last_partner = @partner()
  scored = scoring_passes(contacts, @hoops, @hoop_count).size
  @hoops += scored
  if @hoops == @hoop_count {
    @is_over = true
    return :complete
  }

  // A hoop makes every ball fresh, even one that was hit on the way to it.
  hit = last_fresh_hit(contacts, @loans, @hoops)
  if scored == 0 and hit is none {
    @is_over = true
    return :ended(find_fault(contacts, @hoops + 1))
  }

  partner = hit else last_partner
  @loans.push(Loan { ball: partner, hoops: @hoops })
  if scored > 0 { :hoop(partner) } else { :fresh_ball(partner) }
}
