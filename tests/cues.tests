// Cutting a scene short.

import showtime { Kernel, Place, Refusal }
import ./helpers { events_until, long_show, outline, short_show, short_show_outline, theater, walk }

// Plays until `now`, with no error allowed, and outlines the switches and the finish.
fn scene_ends(edit kernel: Kernel, now: Int) -> List<Text> {
  events = events_until(edit kernel, now)
  expect events.all(event => event.alignment == :in_step(0))
  outline(events.filter(event => event.kind is :switch(_) | :finish))
}

test "a cue ends the scene with its current cycle, and is forgotten after the finish" {
  var kernel = theater()
  kernel.start_order(long_show, at: 300)
  expect scene_ends(edit kernel, 2500).is_empty()
  expect kernel.place(long_show, 2500) == Place { scene: 0, cycle: 2, slip: 0 }
  kernel.cue(long_show)
  kernel.cue(long_show)
  expect scene_ends(edit kernel, 9000)
    == ["3300 0 switch(1)", "5700 1 switch(0)", "6700 0 switch(0)", "7700 0 finish"]
  expect kernel.cue(long_show) fails :not_playing(long_show)

  kernel.start_order(long_show, at: 20_300)
  expect scene_ends(edit kernel, 23_400).is_empty()
  expect kernel.place(long_show, 23_400) == Place { scene: 0, cycle: 3, slip: -20_000 }
}

test "stopping an order forgets a cue, whether or not it has taken effect" {
  var kernel = theater()
  kernel.start_order(short_show, at: 300)
  kernel.cue(short_show)
  _ = events_until(edit kernel, each(1000, 2000))
  kernel.stop(walk)
  kernel.start_order(short_show, at: 300)
  expect outline(events_until(edit kernel, 9000)) == short_show_outline
  kernel.start_order(short_show, at: 300)
  expect scene_ends(edit kernel, 9000).size == 3
}

test "a cue is for the cycle whose end hasn't been polled, which at the start is the first" {
  (polled, switch) = each((0, 1300), (1299, 1300), (1300, 2300))
  var kernel = theater()
  kernel.start_order(long_show, at: 300)
  _ = events_until(edit kernel, polled)
  kernel.cue(long_show)
  expect scene_ends(edit kernel, 3000) == ["{switch} 0 switch(1)"]
}

test "a cue in a scene's last cycle cuts nothing" {
  var kernel = theater()
  kernel.start_order(short_show, at: 300)
  var events = events_until(edit kernel, each(1300, 2300, 5399))
  kernel.cue(short_show)
  events.extend(events_until(edit kernel, 9000))
  expect outline(events) == short_show_outline
  expect events.all(event => event.alignment == :in_step(0))
}

test "only a playing order can be cued, even if another is playing its tables" {
  var kernel = theater()
  kernel.start_order(short_show, at: 300)
  expect kernel.cue(long_show) fails :not_playing(long_show)
  expect outline(events_until(edit kernel, 9000)) == short_show_outline
  expect "{Refusal.not_playing(1)}" == "order 1 isn't playing"
}
