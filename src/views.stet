// The parts of an appeal that a donor and its recipient are shown. access.stet says who gets which.
import time { Date }
import ./appeal { Appeal, Details }
import ./pool { Pool }
import ./standing { Standing, standings }

// All that a colleague who has been asked may know of an appeal.
pub data DonorView {
  details: Details,
  is_closed: Bool,
  offered_in_all: Int,
  days: Standing,
  sent: Int,             // the days that payroll has been told to take, less the refunds made
  awaiting_refund: Int,  // those of them that the donor no longer covers
}

// Returns none if they have no limit, and await no refund.
pub fn for_donor(appeal: Appeal, donor_id: Str) -> DonorView? {
  claim if result is some(shown) {
    shown.days == Standing(appeal.pool, donor_id)
      and shown.offered_in_all == standings(appeal.pool).sum(days => Int(days.offered))
      and shown.is_closed == appeal.pool.is_closed
  }

  claim if result is some(shown) {
    shown.sent == appeal.sent.values().count(donor => donor == donor_id)
      and shown.awaiting_refund == appeal.sent.count(
        (date, donor) => donor == donor_id and appeal.pool.covered.get(date) != donor_id
      )
  }

  Appeal { details, pool, sent, .. } = appeal
  days = Standing(pool, donor_id)
  awaiting_refund =
    sent.count((date, donor) => donor == donor_id and pool.covered.get(date) != donor)
  if days.allowed == 0 and awaiting_refund == 0 { return none }
  DonorView {
    details,
    is_closed: pool.is_closed,
    offered_in_all: pool.offered(),
    days,
    sent: sent.count((_, donor) => donor == donor_id),
    awaiting_refund,
  }
}

// All that someone may know of their own appeal. There's no count of donors, since in a small
// office that could be enough to name them, and no message, since an officer could name one in it.
pub data RecipientView { is_closed: Bool, available: Int, covered: List<Date> }

pub fn for_recipient(pool: Pool) -> RecipientView {
  claim result.available == standings(pool).sum(days => Int(days.remaining))
    and is_permutation(result.covered, pool.covered.keys())
    and result.is_closed == pool.is_closed

  RecipientView {
    is_closed: pool.is_closed,
    available: pool.available(),
    covered: pool.covered.keys().sorted(),
  }
}
