// What the controller knows of the show's clock.

import ./ticks { Time, max_time }

// What the show's clock said at a time on the controller's.
internal data Reading { local: Time, show: Time }

// How far the show's clock is ahead of the controller's.
internal type Lead = Int where -max_time <= it <= max_time

internal data Signal { timeout: Int, latest: Reading? = none }

// The lead at the time `at`, for a call that's given `now`. Returns none if the reading had expired
// by `at`, or is dated more than the timeout after `now`. The two differ for a late poll, whose
// missed events can use a reading that was taken long after they were due.
internal fn Signal.lead(self, at: Time, now: Time) -> Lead? {
  reading = try @latest
  if at - reading.local > @timeout or reading.local - now > @timeout { return none }
  reading.show - reading.local
}
