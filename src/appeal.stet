// An appeal, as it's saved. Its recipient is the owner of the row that it's in.
import time { Date }
import ../share/days { SomeDays }
import ./pool { Pool }

pub type Message = Text where it.char_count() <= 600, "Keep the message to 600 characters."

// What colleagues are told. `days_needed` is an estimate, and limits nothing.
pub data Details { days_needed: SomeDays, message: Message }

pub data Appeal {
  details: Details,
  opened_at: Moment,
  pool: Pool = Pool(),

  // The donor whom payroll has charged for each date, and not refunded. Only a run changes this, so
  // it still has an absence that has been removed since the last one.
  sent: Map<Date, Text> = Map(),
}

// What payroll should have, once a run to this cutoff has been made.
pub fn Appeal.covered_up_to(self, cutoff: Date) -> Map<Date, Text> {
  claim every date: Date {
    result.get(date) == if date <= cutoff { @pool.covered.get(date) } else { none }
  }

  @pool.covered.filter((date, _) => date <= cutoff)
}
