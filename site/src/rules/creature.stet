// Where a creature is depends only on who it is and on the time. Nothing here knows about the
// microscope, so a creature's life goes on unchanged when it's out of view or out of focus.
import math { pi, tau }
import ./optics { water_depth }
import ./point { Point }
import ./species { Species }

const stops_per_lap = 5.0

// The longest still fits in the field of the strongest lens.
pub type Length = Int where 100 <= it <= 230

// A feeder's foot is fixed at `home`, and it points along `bearing`. The others go round `home`,
// about `range` microns from it, starting from `bearing`. A negative range goes the other way.
pub data Creature {
  key name: Text,
  species: Species,
  length: Length,
  home: Point,
  bearing: F64,
  range: F64 = 0.0,
  head_start: Size = 0,
}

// How far a creature has got in its life: the bouts that it has finished, and the milliseconds
// that it has spent on the next.
pub data Progress { bouts: Int, into_bout: Int }

pub fn Progress.is_resting(self) -> Bool { @into_bout == 0 }

// `travel` grows smoothly by 1 in each bout. `vigor` is 0 at rest and 1 at full effort.
pub data Pose { center: Point, depth: F64, heading: F64, travel: F64, vigor: F64 }

// Times are in milliseconds since the drop was put on the slide.
pub fn Creature.progress(self, time: Size) -> Progress {
  habit = @species.habit
  lived = time + @head_start
  cycle = habit.rest + habit.bout
  Progress { bouts: lived / cycle, into_bout: max(0, lived % cycle - habit.rest) }
}

// The time until it next starts or stops moving, rounded up.
pub fn Creature.seconds_until_change(self, time: Size) -> Int {
  habit = @species.habit
  cycle = habit.rest + habit.bout
  into_cycle = (time + @head_start) % cycle
  end = if into_cycle <= habit.rest { habit.rest } else { cycle }
  (end - into_cycle).ceil_div(1000)
}

// The radius in microns of a circle that holds all of it. A multiple of 16 is a whole number of
// pixels under every lens.
pub fn Creature.reach(self) -> Int { (@length / 2 + 8).ceil_div(16) * 16 }

pub fn Creature.pose(self, time: Size) -> Pose { @pose_after(@progress(time)) }

fn Creature.pose_after(self, progress: Progress) -> Pose {
  part = F64(progress.into_bout) / F64(@species.habit.bout)
  travel = F64(progress.bouts) + part - (part * tau).sin() / tau
  Pose {
    center: @center_after(travel),
    depth: @depth_after(travel),
    heading: @heading_after(travel),
    travel,
    vigor: min(1.0, 3.0 * (part * pi).sin()),
  }
}

fn Creature.center_after(self, travel: F64) -> Point {
  if @species.habit is :feeder {
    return @home + Point.toward(@heading_after(travel)) * (F64(@length) / 2.0)
  }

  angle = @bearing + tau * travel / stops_per_lap * @range.sign()
  @home + (Point.toward(angle) + Point.toward(-2.0 * angle) * 0.16) * @range.abs()
}

fn Creature.heading_after(self, travel: F64) -> F64 {
  match @species.habit {
    :swimmer => (@center_after(travel + 0.01) - @center_after(travel)).angle()
    :feeder => @bearing + 0.2 * (travel * 8.0).sin()
    :alga => @bearing + 0.9 * travel * @range.sign()
  }
}

// It rises and sinks as it goes, and never touches the slide or the cover slip.
fn Creature.depth_after(self, travel: F64) -> F64 {
  headroom = F64(water_depth - @species.thickness) / 2.0 - 10.0
  swing = if @species.habit is :feeder { 0.0 } else { (3.0 * @bearing + 2.1 * travel).sin() }
  F64(water_depth) / 2.0 + headroom * swing
}

// A creature is perfectly still for the whole of a rest, so the frames of one rest line up.
pub proof fn holds_still(creature: Creature, time: Size, other_time: Size) {
  require creature.progress(time).is_resting() and creature.progress(other_time).is_resting()
  require creature.progress(time).bouts == creature.progress(other_time).bouts
  claim identical(creature.pose(time), creature.pose(other_time))
}
