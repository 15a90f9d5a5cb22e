// An appeal as a colleague sees it, with the forms to offer days and withdraw them.
import avatar { Avatar }
import calls
import icons { Icon }
import widgets/toasts
import ../../share/days { SomeDays, in_days }
import ../../src/giving { Card }
import ./day_marks { DayMarks }

pub view GivingCard(card: Card) {
  live appeal = card.appeal
  live needed = @appeal.details.days_needed

  <article class="card halves">
    <div class="stack">
      <h3 class="person">
        <Avatar name={card.recipient}/><span class="name">{card.recipient}</span>
      </h3>
      if @appeal.is_closed {
        <p>
          "This appeal has closed, and any days that weren't used are yours again. Thank you for offering."
        </p>
      } else {
        if not @appeal.details.message.is_blank() {
          <p class="message">{@appeal.details.message}</p>
        }
        <label>
          "Colleagues have offered {@appeal.offered_in_all} of about {in_days(@needed)} needed"
          <progress value={@appeal.offered_in_all} max={@needed}></progress>
        </label>
      }
      <p class="aside">
        <Icon name={icons.eye_off}/>
        "Personnel can see who gave. {card.recipient} is never told who did."
      </p>
    </div>
    <div class="stack">
      <OwnDays card={card}/>
      if not @appeal.is_closed { <OfferForms card={card}/> }
    </div>
  </article>
}

view OwnDays(card: Card) {
  live days = card.appeal.days

  <h4>
    if @days.offered == 0 and (card.appeal.is_closed or @days.allowed == 0) {
      "You're awaiting a refund"  // Nothing else keeps such a card on the screen.
    } else if @days.offered == 0 {
      "You may give up to {in_days(@days.allowed)}"
    } else {
      "You offered {in_days(@days.offered)} of the {@days.allowed} allowed"
    }
  </h4>
  <DayMarks days={@days}/>
  <dl class="key">
    <div><dt><i class="mark used"></i>"Used"</dt><dd>"{@days.used}"</dd></div>
    if card.appeal.is_closed {
      <div><dt><i class="mark released"></i>"Released to you"</dt><dd>"{@days.released}"</dd></div>
    } else {
      <div><dt><i class="mark remaining"></i>"Remaining"</dt><dd>"{@days.remaining}"</dd></div>
      <div>
        <dt><i class="mark spare"></i>"Not offered"</dt><dd>"{@days.allowed - @days.offered}"</dd>
      </div>
    }
  </dl>
  <p class="aside payroll">
    <Icon name={icons.send}/>
    "{in_days(card.appeal.sent)} sent to payroll, with {card.appeal.awaiting_refund} awaiting a refund."
  </p>
}

// The fields have no `max`, since the figures may be out of date. The server decides, and says why.
view OfferForms(card: Card) {
  live days = card.appeal.days
  live decision = calls.deciding_on(Int(@days.offered))

  fn offer(count: SomeDays) {
    await Server.giving.offer(card.id, @decision.seen, count)
    toasts.show("You've offered {in_days(count)}. Thank you.", kind: :success)
  }

  fn withdraw(count: SomeDays) {
    await Server.giving.withdraw(card.id, @decision.seen, count)
    toasts.show("You've withdrawn {in_days(count)}.")
  }

  <div class="offer-forms">
    if @days.offered < @days.allowed {
      <form
        on.submit={
          await offer(form)
          form.reset()
        }
      >
        <label>"Days to offer" <input name="count" type="number" min="1" required/></label>
        <button class="primary" aria-label="Offer to {card.recipient}">"Offer"</button>
      </form>
    }
    if @days.remaining > 0 {
      <form
        on.submit={
          await withdraw(form)
          form.reset()
        }
      >
        <label>"Days to withdraw" <input name="count" type="number" min="1" required/></label>
        <button aria-label="Withdraw from {card.recipient}">"Withdraw"</button>
      </form>
    }
  </div>
}
