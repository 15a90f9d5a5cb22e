// The two spreadsheets that a run gives payroll.
import fields
import text_search
import time { Date }
import ./changes { Changes, Deduction, Party }

// Payroll needs the email address, since two people may share a name.
pub data Contact { name: Text, email: Text }

pub data DonorLine { donor_id: Text, contact: Contact, deduct: Int, refund: Int, net: Int }
pub data RecipientLine { recipient_id: Text, contact: Contact, date: Date, days: Int }

pub Contact is fields.Fields
pub DonorLine is fields.Fields
pub RecipientLine is fields.Fields

pub data Sheets { donors: List<DonorLine>, recipients: List<RecipientLine> }

spec fn net_for(lines: [DonorLine], id: Text) -> Int {
  lines.sum(line => if line.donor_id == id { line.net } else { 0 })
}

spec fn days_for(lines: [RecipientLine], id: Text, date: Date) -> Int {
  lines.sum(line => if line.recipient_id == id and line.date == date { line.days } else { 0 })
}

// A donor's Net, or a recipient's Days for one date.
pub spec fn Sheets.total(self, party: Party) -> Int {
  match party {
    :donor(id) => net_for(@donors, id)
    :recipient(id, date) => days_for(@recipients, id, date)
  }
}

// Each line is its donor's only one, and has something to say.
spec fn are_right(lines: [DonorLine], changes: Changes) -> Bool {
  lines.all_distinct(line => line.donor_id) and every line in lines {
    line.deduct == Party.donor(line.donor_id).count(changes.deductions)
      and line.refund == Party.donor(line.donor_id).count(changes.refunds)
      and line.net == line.deduct - line.refund
      and line.deduct + line.refund > 0
  }
}

spec fn are_news(lines: [RecipientLine]) -> Bool {
  lines.all_distinct(line => (line.recipient_id, line.date))
    and every line in lines { line.days != 0 }
}

pub fn Sheets.new(changes: Changes, contact_of: fn(Str) -> Contact) -> Sheets {
  claim every party: Party { result.total(party) == party.net(changes) }
  claim result.donors.sum(line => line.net) == result.recipients.sum(line => line.days)
  claim are_right(result.donors, changes) and are_news(result.recipients)

  Sheets {
    donors: donor_lines(changes, contact_of).sorted_by(line => line.contact.order()),
    recipients: recipient_lines(changes, contact_of)
      .sorted_by(line => (line.contact.order(), line.date)),
  }
}

// Without folding, "de Vries" and "Émile" would come after "Zoe".
fn Contact.order(self) -> (Text, Text, Text) { (text_search.fold(@name), @name, @email) }

data Tally { deduct: Int = 0, refund: Int = 0 }

spec fn are_tallies(
  tallies: Map<Text, Tally>,
  deductions: [Deduction],
  refunds: [Deduction],
) -> Bool {
  are_counted = every id: Text {
    (tallies.get(id)?.deduct else 0) == Party.donor(id).count(deductions)
      and (tallies.get(id)?.refund else 0) == Party.donor(id).count(refunds)
  }

  are_counted
    and tallies.values().sum(it => it.deduct - it.refund) == deductions.size - refunds.size
    and every _, it in tallies { it.deduct + it.refund > 0 }
}

fn donor_lines(changes: Changes, contact_of: fn(Str) -> Contact) -> List<DonorLine> {
  claim are_right(result, changes)
  claim every id: Text { net_for(result, id) == Party.donor(id).net(changes) }
  claim result.sum(line => line.net) == changes.deductions.size - changes.refunds.size

  var tallies = Map<Text, Tally>()
  for done, deduction in changes.deductions {
    invariant are_tallies(tallies, changes.deductions[..done], [])

    tallies.get_or_insert(deduction.donor_id, Tally {}).deduct += 1
  }

  for done, refund in changes.refunds {
    invariant are_tallies(tallies, changes.deductions, changes.refunds[..done])

    tallies.get_or_insert(refund.donor_id, Tally {}).refund += 1
  }

  tallies.map((donor_id, tally) => DonorLine {
    donor_id,
    contact: contact_of(donor_id),
    deduct: tally.deduct,
    refund: tally.refund,
    net: tally.deduct - tally.refund,
  })
}

spec fn are_paid(
  paid: Map<(Text, Date), Int>,
  deductions: [Deduction],
  refunds: [Deduction],
) -> Bool {
  paid.values().sum() == deductions.size - refunds.size and every key: (Text, Date) {
    party = Party.recipient(key.0, key.1)
    (paid.get(key) else 0) == party.count(deductions) - party.count(refunds)
  }
}

// A date that only changed donor or appeal is both deducted and refunded, so it has no line.
fn recipient_lines(changes: Changes, contact_of: fn(Str) -> Contact) -> List<RecipientLine> {
  claim are_news(result)
  claim every id: Text {
    every date: Date {
      days_for(result, id, date) == Party.recipient(id, date).net(changes)
    }
  }

  claim result.sum(line => line.days) == changes.deductions.size - changes.refunds.size

  var paid = Map<(Text, Date), Int>()
  for done, deduction in changes.deductions {
    invariant are_paid(paid, changes.deductions[..done], [])

    paid.get_or_insert((deduction.recipient_id, deduction.date), 0) += 1
  }

  for done, refund in changes.refunds {
    invariant are_paid(paid, changes.deductions, changes.refunds[..done])

    paid.get_or_insert((refund.recipient_id, refund.date), 0) -= 1
  }

  lines = paid.map(((recipient_id, date), days) => RecipientLine {
    recipient_id,
    contact: contact_of(recipient_id),
    date,
    days,
  })

  prove lines.sum(line => line.days) == paid.values().sum()
  prove every id: Text {
    every date: Date { days_for(lines, id, date) == (paid.get((id, date)) else 0) }
  }

  news = lines.filter(line => line.days != 0)
  prove every id: Text {
    every date: Date { days_for(news, id, date) == days_for(lines, id, date) }
  }

  news
}
