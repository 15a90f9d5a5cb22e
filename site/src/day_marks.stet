// A donor's days, drawn as a leaf of a calendar each.
import ../../src/standing { Standing }

pub view DayMarks(days: Standing, ...span) {
  <span class="day-marks" aria-hidden="true" ...>
    for i in 0..Int(days.used) key i { <i class="mark used"></i> }
    for i in 0..Int(days.remaining) key i { <i class="mark remaining"></i> }
    for i in 0..Int(days.released) key i { <i class="mark released"></i> }
    for i in 0..(days.allowed - days.offered) key i { <i class="mark spare"></i> }
  </span>
}
