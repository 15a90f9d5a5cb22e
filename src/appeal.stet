// An appeal, as it's saved. Its recipient is the owner of the row that it's in.
import ../share/days { SomeDays }
import ./pool { Pool }

pub type Message = Text where it.char_count() <= 600, "Keep the message to 600 characters."

// What colleagues are told. `days_needed` is an estimate, and limits nothing.
pub data Details { days_needed: SomeDays, message: Message }

pub data Appeal { details: Details, opened_at: Moment, pool: Pool = Pool() }
