// A puppet walks, and then bows, on a controller whose clock runs 1% fast. The show's time signal
// comes every 100 ms, except while its cable is out. A tick is a millisecond.

import showtime { Alignment, Event, Kernel, Point, Table }

table Move   | label: Str {
  left_foot  | "left foot"
  right_foot | "right foot"
  bend       | "bend"
  rise       | "rise"
}

const walk = 0
const bow = 1
const bow_cue = 7500
const curtain = 10_000

fn point(offset: Int, move: Move, limit: Int) -> Point {
  Point { offset, tasks: [Int(move)], max_shorten: limit, max_stretch: limit }
}

fn puppet() -> Kernel {
  walking = Table.new(1000, [point(0, :left_foot, 20), point(500, :right_foot, 20)], tolerance: 8)
  bowing = Table.new(2000, [point(200, :bend, 10), point(1200, :rise, 30)], tolerance: 12)
  Kernel.new([walking, bowing], signal_timeout: 250)
}

// The controller was switched on 50 ms into the show.
fn show_time(local: Int) -> Int { 50 + local * 100 / 101 }

fn is_cable_out(local: Int) -> Bool { 3000 <= local < 6000 }

fn describe(alignment: Alignment) -> Text {
  match alignment {
    :in_step(_) => "in step"
    :out_of_step(error) => "{error.abs()} ms {if error > 0 { "early" } else { "late" }}"
    :no_signal => "no signal"
  }
}

fn print_row(local: Str, show: Str, what: Str, alignment: Str, correction: Str) {
  times = "{local.pad_start(5)} {show.pad_start(5)}"
  Console.print("{times}  {what.pad_end(11)} {alignment.pad_end(11)} {correction.pad_start(10)}")
}

fn print_event(event: Event, what: Str) {
  print_row(
    "{event.at}",
    "{show_time(event.at)}",
    what,
    describe(event.alignment),
    "{event.correction}",
  )
}

fn main() {
  var kernel = puppet()
  kernel.start(walk, at: 0)
  print_row("local", "show", "move", "alignment", "correction")

  // A real controller would sleep until kernel.next_alarm(), or until the signal comes.
  for now in 0..curtain {
    if now % 100 == 0 and not is_cable_out(now) { kernel.sync(now, show_time(now)) }
    if now == bow_cue { kernel.queue(bow, after: walk) }
    while kernel.poll(now) is some(event) {
      if event.kind is :switch(_) { print_event(event, "(switch)") }
      for task in kernel.tasks(event) { print_event(event, Move.all[task].label) }
    }
  }
}
