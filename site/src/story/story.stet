// The mornings, in order.
import ./day { Day }
import ./lanterns
import ./rains
import ./regulars
import ./season_ticket
import ./strangers

pub const days: List<Day> =
  strangers.days + regulars.days + rains.days + lanterns.days + season_ticket.days

pub const day_count = 30
expect days.size == day_count

// She can tell each day's clauses apart, so `finished_clauses_are_recognized` holds of the story.
claim every day in days { day.phrases.is_unambiguous() }

// None of a day's own clauses can be taken for the end of yesterday's.
claim every day in days { day.phrases.is_all_new() }
