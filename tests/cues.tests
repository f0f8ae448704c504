// Cutting a scene short.

import showtime { Kernel, Place, Refusal }
import ./helpers {
  bow, dance, events_until, long_show, no_timeout, order, outline, repertoire, short_show,
  short_show_outline, stage, theater, walk,
}

// Plays until `now`, with no error allowed, and outlines the switches and the finish.
fn scene_ends(edit kernel: Kernel, now: Int) -> List<Text> {
  events = events_until(edit kernel, now)
  expect events.all(event => event.alignment == :in_step(0))
  outline(events.filter(event => event.kind is :switch(_) | :finish))
}

test "a cue ends the scene with its current cycle, and is forgotten after the finish" {
  var kernel = theater()
  kernel.start_order(long_show, at: 300)
  expect scene_ends(edit kernel, 2500).is_empty()
  expect kernel.place(long_show, 2500) == Place { scene: 0, cycle: 2, slip: 0 }
  kernel.cue(long_show)
  kernel.cue(long_show)
  expect scene_ends(edit kernel, 9000)
    == ["3300 0 switch(1)", "5700 1 switch(0)", "6700 0 switch(0)", "7700 0 finish"]
  expect kernel.cue(long_show) fails :not_playing(long_show)

  kernel.start_order(long_show, at: 20_300)
  expect scene_ends(edit kernel, 23_400).is_empty()
  expect kernel.place(long_show, 23_400) == Place { scene: 0, cycle: 3, slip: -20_000 }
}

test "stopping an order forgets a cue, whether or not it has taken effect" {
  var kernel = theater()
  kernel.start_order(short_show, at: 300)
  kernel.cue(short_show)
  _ = events_until(edit kernel, each(1000, 2000))
  kernel.stop(walk)
  kernel.start_order(short_show, at: 300)
  expect outline(events_until(edit kernel, 9000)) == short_show_outline
  kernel.start_order(short_show, at: 300)
  expect scene_ends(edit kernel, 9000).size == 3
}

test "a cue is for the cycle whose end hasn't been polled, which at the start is the first" {
  (polled, switch) = each((0, 1300), (1299, 1300), (1300, 2300))
  var kernel = theater()
  kernel.start_order(long_show, at: 300)
  _ = events_until(edit kernel, polled)
  kernel.cue(long_show)
  expect scene_ends(edit kernel, 3000) == ["{switch} 0 switch(1)"]
}

test "a cue in a scene's last cycle cuts nothing" {
  var kernel = theater()
  kernel.start_order(short_show, at: 300)
  var events = events_until(edit kernel, each(1300, 2300, 5399))
  kernel.cue(short_show)
  events.extend(events_until(edit kernel, 9000))
  expect outline(events) == short_show_outline
  expect events.all(event => event.alignment == :in_step(0))
}

test "a cue in the last scene brings the finish forward" {
  var kernel = stage([order(0, [(bow, 1), (walk, 5)])])
  kernel.start_order(0, at: 0)
  _ = events_until(edit kernel, 1800)
  kernel.cue(0)
  expect kernel.place(0, 0) == Place { scene: 1, cycle: 1, slip: 0 }
  expect outline(events_until(edit kernel, 9000)) == ["2200 {walk} point(1)", "2700 {walk} finish"]
  for id in [bow, walk] { expect kernel.status(id, 0) == :stopped }
}

test "only a playing order can be cued, even if another is playing its tables" {
  var kernel = theater()
  kernel.start_order(short_show, at: 300)
  expect kernel.cue(long_show) fails :not_playing(long_show)
  expect outline(events_until(edit kernel, 9000)) == short_show_outline
  expect "{Refusal.not_playing(1)}" == "order 1 isn't playing"
}

// This controller's clock is `behind` the show's, and its order of eight walks and a dance has
// begun at 0 on that clock.
fn controller(behind: Int) -> Kernel {
  var kernel = Kernel.with_orders(repertoire(), [order(0, [(walk, 8), (dance, 1)])], no_timeout)
  kernel.start_order(0, 0)
  _ = events_until(edit kernel, 1600)
  kernel.sync(1600, 1600 + behind)
  kernel
}

test "a cue near a cycle's end can leave two controllers a cycle apart, each with no slip" {
  (behind, finish) = each((0, 5400), (3, 4400))
  var kernel = controller(behind)
  _ = events_until(edit kernel, 2001 - behind)
  kernel.cue(0)
  _ = events_until(edit kernel, 4000)
  expect kernel.place(0, 4000)?.slip == 0 and kernel.alarm(dance) is not none
  expect events_until(edit kernel, 9000).last()?.at == finish - behind
}

test "controllers that cue at an agreed place finish together, however late they wake" {
  behind = each(-3, 0, 3)
  var kernel = controller(behind)
  var finish: Int? = none
  for now in [each(2001, 4500), 9000] {
    while kernel.poll(now) is some(event) {
      if kernel.place(0, now) is some(place) and place.scene == 0 and place.cycle == 2 {
        kernel.cue(0)
      }

      if event.kind is :finish { finish = event.at + behind }
    }
  }

  expect finish == 5400
}
