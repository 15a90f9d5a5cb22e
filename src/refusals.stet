// The pool's refusals, in words for whoever was refused. They've often acted on an old screen, so
// each says how things stand now.
import calls { CallError }
import ../share/days { in_days }
import ./dates { in_words }
import ./pool { Refusal }

pub fn explain(refusal: Refusal) -> CallError {
  calls.invalid(match refusal {
    :closed => "This appeal has closed, and its unused days have gone back to their donors."
    :over_limit(0) => "You've already offered all the days that you're allowed to give."
    :over_limit(room) => "That's over your limit, which leaves room for {in_days(room)}."
    :not_unused(0) => "You have no unused days left to withdraw."
    :not_unused(unused) => "You have only {in_days(unused)} still unused, so nothing was withdrawn."
    :below_used(used) => "They've already given {in_days(used)}, so their limit can't be lower."
    :too_few(0) => "No days are on offer, so nothing was entered."
    :too_few(available) => "The offers cover only {in_days(available)}, so nothing was entered."
    :already_covered(date) => "{in_words(date)} is already covered, so nothing was entered."
    :not_covered => "That absence has already been removed."
  })
}
