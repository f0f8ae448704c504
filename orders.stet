// A running order of scenes, and its plan: the show time at which each of its cycles should begin.
//
// The plan is worked out from the counts and never listed, since a count can be 10^18.

import ./tables { Table, TableId }
import ./ticks { Estimate, Time, max_time }

// An order's index in the list that its kernel was made from.
pub type OrderId = Size

// Plays the kernel's table with this id for a number of cycles.
pub data Scene { table: Size, cycles: Int }

// Scenes that play one after another, of which the first is planned to begin at show time `begins`.
pub data Order { begins: Time, scenes: List<Scene> }

// Why a kernel was refused. `order` is the index of the order that's at fault.
pub data InvalidOrder { order: Size, fault: OrderFault }

// The number is the index of the scene that's at fault.
pub type OrderFault = no_scenes | missing_table(Size) | no_cycles(Size) | ends_too_late(Size)

InvalidOrder is Shown {
  fn text(self) -> Text {
    match @fault {
      :no_scenes => "order {@order} has no scenes"
      :missing_table(scene) => "order {@order}'s scene {scene} names a table that doesn't exist"
      :no_cycles(scene) => "order {@order}'s scene {scene} has a count below 1"
      :ends_too_late(scene) => "order {@order}'s scene {scene} would end after the last show time"
    }
  }
}

// The scene and cycle that an order is playing. `origin` is when that scene was planned to begin,
// after any cues. A cue only has to be kept until its cycle ends, since the next origin counts it.
internal data Cursor { scene: Size, cycle: Int = 0, origin: Time, is_cued: Bool = false }

// The first thing that keeps the order from being played with these tables, if anything does.
internal fn Order.fault(self, tables: [Table]) -> OrderFault? {
  claim (result is none) == @is_playable(tables)
  claim if result is some(fault) { @has_fault(tables, fault) }

  if @scenes.is_empty() { return :no_scenes }
  var end: Time = @begins
  for index, scene in @scenes {
    invariant end == @planned(tables, index)

    table = tables.get(scene.table) else return :missing_table(index)
    if scene.cycles < 1 { return :no_cycles(index) }

    // This divides, since the scene's length might not fit in 64 bits.
    if scene.cycles > (max_time - end) / table.cycle { return :ends_too_late(index) }
    end += scene.cycles * table.cycle
  }

  none
}

// The table that the cursor's scene plays.
internal fn Order.table_at(self, cursor: Cursor) -> TableId {
  proved require cursor.scene < @scenes.size

  @scenes[cursor.scene].table
}

internal fn Order.is_last_cycle(self, cursor: Cursor) -> Bool {
  proved require cursor.scene < @scenes.size and cursor.cycle < @scenes[cursor.scene].cycles

  cursor.is_cued or cursor.cycle + 1 == @scenes[cursor.scene].cycles
}

// The show time at which the cursor's cycle is planned to begin.
internal fn Order.cycle_begins(self, tables: [Table], cursor: Cursor) -> Time {
  proved require @is_playable(tables), @has(tables, cursor)

  cursor.origin + cursor.cycle * tables[@table_at(cursor)].cycle
}

// The start of the scene that follows when the cursor's cycle ends, or none after the last scene.
internal fn Order.next_scene(self, tables: [Table], cursor: Cursor) -> Cursor? {
  proved require @is_playable(tables), @has(tables, cursor)

  if cursor.scene + 1 == @scenes.size { return none }
  length = tables[@table_at(cursor)].cycle
  Cursor { scene: cursor.scene + 1, origin: @cycle_begins(tables, cursor) + length }
}

// The first cycle whose planned beginning, without cues, isn't before this show time.
internal fn Order.first_cycle_from(self, tables: [Table], show_time: Estimate) -> Cursor? {
  proved require @is_playable(tables)

  claim if result is some(cursor) {
    @has(tables, cursor)
      and not cursor.is_cued
      and cursor.origin == @planned(tables, cursor.scene)
      and @planned_cycle(tables, cursor.scene, cursor.cycle) >= show_time
      and (cursor.cycle == 0 or @planned_cycle(tables, cursor.scene, cursor.cycle - 1) < show_time)
  }

  // It only passes over a scene whose last cycle was to begin before then.
  claim every index in 0..(result?.scene else @scenes.size) {
    @planned_cycle(tables, index, @scenes[index].cycles - 1) < show_time
  }

  var origin: Time = @begins
  for index, scene in @scenes {
    invariant origin == @planned(tables, index)
    invariant every earlier in 0..index {
      @planned_cycle(tables, earlier, @scenes[earlier].cycles - 1) < show_time
    }

    length = tables[scene.table].cycle
    cycle = max(0, show_time - origin).ceil_div(length)
    if cycle < scene.cycles { return Cursor { scene: index, cycle, origin } }
    origin += scene.cycles * length
  }

  none
}

// The cursor is at one of the order's cycles, and its scene is planned for no later than written.
internal spec fn Order.has(self, tables: [Table], cursor: Cursor) -> Bool {
  cursor.scene < @scenes.size
    and 0 <= cursor.cycle < @scenes[cursor.scene].cycles
    and cursor.origin <= @planned(tables, cursor.scene)
}

internal spec fn Order.names(self, id: Int) -> Bool {
  any scene in @scenes { scene.table == id }
}

// When a scene is planned to begin, without cues: after the written lengths of all those before it.
internal spec fn Order.planned(self, tables: [Table], scene: Int) -> Int {
  before = @scenes.get(scene - 1) else return @begins
  @planned(tables, scene - 1) + before.cycles * (tables.get(before.table)?.cycle else 0)
}

internal spec fn Order.planned_cycle(self, tables: [Table], scene: Int, cycle: Int) -> Int {
  @planned(tables, scene) + cycle * tables[@scenes[scene].table].cycle
}

internal spec fn Order.is_playable(self, tables: [Table]) -> Bool {
  @scenes.size > 0 and every scene in 0..@scenes.size { @is_scene_playable(tables, scene) }
}

spec fn Order.is_scene_playable(self, tables: [Table], index: Int) -> Bool {
  @scenes.get(index) is some(scene)
    and scene.table < tables.size
    and scene.cycles >= 1
    and @planned(tables, index + 1) <= max_time
}

internal spec fn Order.has_fault(self, tables: [Table], fault: OrderFault) -> Bool {
  match fault {
    :no_scenes => @scenes.size == 0
    :missing_table(index) => index < @scenes.size and @scenes[index].table >= tables.size
    :no_cycles(index) => index < @scenes.size and @scenes[index].cycles < 1
    :ends_too_late(index) => index < @scenes.size and @planned(tables, index + 1) > max_time
  }
}
