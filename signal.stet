// What the controller knows of the show's clock.

import ./ticks { Time }

// What the show's clock said at a time on the controller's.
internal data Reading { local: Time, show: Time }

internal data Signal { timeout: Int, latest: Reading? = none }

// How far the show's clock is ahead of the controller's, or none if there's no reading that's still
// fresh at the given time on the controller's clock.
internal fn Signal.lead(self, now: Time) -> Int? {
  reading = try @latest
  if now - reading.local > @timeout { none } else { reading.show - reading.local }
}
