// The days that people have promised across all appeals, as an officer is shown them.
import ../../src/promised { Promised }

// Returns none if the officer may not see this figure.
pub fn days_for(figure: Map<Text, Int>?, person_id: Str) -> Int? {
  figure.map(days => days.get(person_id) else 0)
}

// Says why a figure is missing, if one is.
pub view WithheldNote(totals: Promised) {
  if totals.on_offer is none {
    <p class="alert">
      "On offer and Not yet sent aren't shown, since they could tell you who gave to you. Another officer has them."
    </p>
  } else if totals.not_yet_sent is none {
    <p class="alert">
      "Not yet sent isn't shown, since it could tell you who gave to you. Another officer has it."
    </p>
  }
}
