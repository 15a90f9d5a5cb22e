// A payroll run, as it's saved. The officer who confirmed it is the owner of the row that it's in.
import time { Date }
import ./sheets { Sheets }

// Names and addresses are copied in, so that correcting one later doesn't change a run.
pub data Run {
  cutoff: Date,
  confirmed_by: Text,
  confirmed_at: Moment,
  payroll_had_it: Bool,  // It was marked "Payroll already has these".
  sheets: Sheets,
}
