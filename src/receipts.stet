// What became of a report that was read. Whoever decides that makes the receipt, and it's passed on
// unchanged to the totals and the notices.
import ./estimates { Report }
import ./millis { Time }

pub data Receipt {
  verdict: Verdict,
  // The loose report that its station gave up to make room for it.
  forgotten: Report? = none,
}

pub type Verdict = accepted | late | repeated | chatter(Chatter)

// The times that a station's chatter covers, and whether it has only now been noticed.
pub data Chatter { from: Time, to: Time, is_new: Bool }
