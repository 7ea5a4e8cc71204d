// Decides which quarantined stretches are loaded with no reviewer. All that `--accept` holds back
// is listed here, first by the stretch's reason and then by what its first proposal shows.

import ./last_field
import ./preparation { prepare }
import ./proposals { Proposal }
import ./reason { Reason }
import ./repair
import ./rules
import ./rulings { Ruled }
import ./stand_ins
import ./wrong_order

// Returns what the first proposal makes of a stretch that's quarantined for that reason, unless
// it's held back.
pub fn accept(stretch: [u8], reason: Reason) -> Ruled? {
  if is_held_back(reason) { return none }
  first = try proposals.propose(stretch).list.first()
  if has_hidden_doubt(stretch, first) { return none }
  rulings.apply(stretch, first.ruling) catch _ { panic("a proposal's ruling is never refused") }
}

// A stretch doesn't show what came before it, so a doubtful leader is only known by its reason.
fn is_held_back(reason: Reason) -> Bool {
  reason is :padding | :cut_short | :ambiguous | :unsure_order | :unsure_leader
}

// Says whether a person should look at a proposal, whatever its stretch's reason is. Other damage,
// such as a spoiled leader, can hide any of these.
fn has_hidden_doubt(stretch: [u8], proposal: Proposal) -> Bool {
  claim if not result { proposal.ruling.keeps_last_field(stretch) }
  claim if not result and rules.has_one_stand_in_each(stretch) {
    rules.keeps_text_between_stand_ins(stretch, proposal.record)
  }

  // The last field is unclosed, and doesn't have its length. This is asked of the stretch as it
  // came, which the claim is about, and `may_be_cut` asks it again of the shortened bytes.
  if not last_field.is_whole(stretch, proposal.ruling) { return true }

  // A field would hold part of a pair.
  prepared = prepare(stretch)
  ruling = prepared.ruling_on_shortened(proposal.ruling) else return true

  // A field would hold a stand-in, or text would cross one.
  shortened = prepared.shortened()
  if prepared.had_stand_ins() and not stand_ins.keeps_text_in_place(shortened, proposal.record) {
    return true
  }

  // The text may stop early, the fields have each other's lengths, or two repairs tie.
  reading = rulings.reading_of(ruling, shortened) else return true
  last_field.may_be_cut(shortened, ruling)
    or wrong_order.fits_in_another_order(shortened, reading)
    or repair.is_tie(prepared)
}
