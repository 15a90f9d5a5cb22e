// The two spreadsheets that a run gives payroll.
import fields
import text_search
import time { Date }
import ./changes { Changes }

// Payroll needs the email address, since two people may share a name.
pub data Contact { name: Text, email: Text }

pub data DonorLine { donor_id: Text, contact: Contact, deduct: Int, refund: Int, net: Int }
pub data RecipientLine { recipient_id: Text, contact: Contact, date: Date, days: Int }

pub Contact is fields.Fields
pub DonorLine is fields.Fields
pub RecipientLine is fields.Fields

pub data Sheets { donors: List<DonorLine>, recipients: List<RecipientLine> }

pub fn Sheets.new(changes: Changes, contact_of: fn(Str) -> Contact) -> Sheets {
  Sheets {
    donors: donor_lines(changes, contact_of).sorted_by(line => line.contact.order()),
    recipients: recipient_lines(changes, contact_of)
      .sorted_by(line => (line.contact.order(), line.date)),
  }
}

// Without folding, "de Vries" and "Émile" would come after "Zoe".
fn Contact.order(self) -> (Text, Text, Text) { (text_search.fold(@name), @name, @email) }

data Tally { deduct: Int = 0, refund: Int = 0 }

fn donor_lines(changes: Changes, contact_of: fn(Str) -> Contact) -> List<DonorLine> {
  var tallies = Map<Text, Tally>()
  for charge in changes.deductions { tallies.get_or_insert(charge.donor_id, Tally {}).deduct += 1 }
  for charge in changes.refunds { tallies.get_or_insert(charge.donor_id, Tally {}).refund += 1 }

  tallies.map((donor_id, tally) => DonorLine {
    donor_id,
    contact: contact_of(donor_id),
    deduct: tally.deduct,
    refund: tally.refund,
    net: tally.deduct - tally.refund,
  })
}

// A date that only changed donor or appeal is both deducted and refunded, so it has no line.
fn recipient_lines(changes: Changes, contact_of: fn(Str) -> Contact) -> List<RecipientLine> {
  var paid = Map<(Text, Date), Int>()
  for charge in changes.deductions {
    paid.get_or_insert((charge.recipient_id, charge.date), 0) += 1
  }

  for charge in changes.refunds {
    paid.get_or_insert((charge.recipient_id, charge.date), 0) -= 1
  }

  lines = paid.map(((recipient_id, date), days) => RecipientLine {
    recipient_id,
    contact: contact_of(recipient_id),
    date,
    days,
  })

  lines.filter(line => line.days != 0)
}
