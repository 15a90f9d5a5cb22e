// The first screen, for everyone.
import ../../src/giving
import ../../src/receiving
import ./giving_card { GivingCard }
import ./layout { Shell }
import ./receiving_card { ReceivingCard }

view HomeScreen() at "/" in Shell {
  live cards = await Server.giving.mine()
  live current = @cards.filter(it => not it.appeal.is_closed)
  live past = @cards.filter(it => it.appeal.is_closed)
  live own = await Server.receiving.mine()
  live own_current = @own.first_where(it => not it.is_closed)
  live own_past = @own.filter(it => it.is_closed)

  <title>"Your days"</title>
  <h1>"Your days"</h1>
  if @own_current is some(appeal) { <ReceivingCard appeal={appeal}/> }

  // Someone who needs days themselves only hears about giving if they've been asked to.
  if @own_current is none or not @current.is_empty() {
    <section>
      <h2>"Colleagues who need days"</h2>
      if @current.is_empty() {
        <p class="empty">"You aren't being asked for any days right now."</p>
      }
      for card in @current { <GivingCard card={card}/> }
    </section>
    <HowItWorks/>
  }
  if not (@past.is_empty() and @own_past.is_empty()) {
    <section>
      <h2>"Closed appeals"</h2>
      for i, appeal in @own_past key i { <ReceivingCard appeal={appeal}/> }
      for card in @past { <GivingCard card={card}/> }
    </section>
  }
}

view HowItWorks() {
  <section>
    <h2>"How it works"</h2>
    <ol class="steps">
      <li>
        <strong>"Offer a few days"</strong>
        "An offer costs you nothing until your colleague is actually away."
      </li>
      <li>
        <strong>"Everyone takes turns"</strong>
        "Each day of absence comes from whoever has given the fewest so far."
      </li>
      <li>
        <strong>"Keep what isn't used"</strong>
        "Withdraw unused days at any time, or get them back when the appeal closes."
      </li>
    </ol>
  </section>
}
