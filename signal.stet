// What the controller knows of the show's clock.

import ./ticks { Time, max_time }

// What the show's clock said at a time on the controller's.
internal data Reading { local: Time, show: Time }

// How far the show's clock is ahead of the controller's.
internal type Lead = Int where -max_time <= it <= max_time

internal data Signal { timeout: Int, latest: Reading? = none }

// Returns none if there's no reading that's still fresh at this time on the controller's clock.
internal fn Signal.lead(self, now: Time) -> Lead? {
  reading = try @latest
  if now - reading.local > @timeout { none } else { reading.show - reading.local }
}
