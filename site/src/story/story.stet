// The mornings, in order.
import ./day { Day }
import ./season_ticket
import ./lanterns
import ./rains
import ./regulars
import ./strangers

pub const days: List<Day> =
  strangers.days + regulars.days + rains.days + lanterns.days + season_ticket.days
