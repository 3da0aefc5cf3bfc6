// The mornings, in order.
import ./day { Day }
import ./strangers

pub const days: List<Day> = strangers.days
