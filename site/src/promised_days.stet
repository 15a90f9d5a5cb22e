// The days that people have promised across all appeals, as an officer is shown them.
import ../../src/promised { Promised }
import ./parts { Stat }

// Returns none if the officer may not see this figure.
pub fn days_for(figure: Map<Text, Int>?, person_id: Str) -> Int? {
  figure.map(days => days.get(person_id) else 0)
}

// The query isn't awaited, so that a limit can be changed without it.
pub view PromisedDays(person_id: Str) {
  live totals = Server.promised.totals()

  if @totals.failure is some(refusal) {
    <p class="alert">{refusal.message}</p>
  } else if @totals is some(totals) {
    if days_for(totals.on_offer, person_id) is some(on_offer) {
      <p class="muted">"Across all appeals, including this one:"</p>
      <dl class="stats">
        <Stat label="On offer" count={on_offer}/>
        if days_for(totals.not_yet_sent, person_id) is some(not_yet_sent) {
          <Stat label="Not yet sent" count={not_yet_sent}/>
        }
      </dl>
    }
    <WithheldNote totals={totals}/>
  }
}

// Says why a figure is missing, if one is.
pub view WithheldNote(totals: Promised) {
  if totals.on_offer is none {
    <p class="alert">
      "On offer and Not yet sent aren't shown, since they could tell you who gave to you. Another officer has them."
    </p>
  } else if totals.not_yet_sent is none {
    <p class="alert">
      "Not yet sent isn't shown, since it could tell you who gave to you. Another officer has it."
    </p>
  }
}
