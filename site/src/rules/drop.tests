import ./optics { water_depth }

test "every creature has a name of its own, and there are three of each species" {
  expect Set.of(creatures.map(creature => creature.name)).size == 27
  for species in Species.all { expect creatures.count(one => one.species == species) == 3 }
}

// A saved portrait has its sitter's name, species and length, and outlives this version of the
// page.
test "every name means the creature that it always has" {
  cast = Species.all.map(species => {
    kin = creatures.filter(one => one.species == species)
    "{species.name}: {kin.map(one => "{one.name} {one.length}").join(", ")}"
  })

  expect cast == [
    "slipper: Otto 205, Dinah 170, Felix 225",
    "corkscrew: Ruby 185, Jasper 210, Wren 160",
    "galley: Ulysses 225, Marina 190, Bram 205",
    "bell: Lily 200, Tobias 180, Posy 220",
    "crown: Rex 215, Augusta 225, Perrin 185",
    "candelabra: Lucia 195, Ambrose 225, Goldie 180",
    "lantern: Mabel 190, Hugo 150, Odile 215",
    "window: Iris 140, Clement 195, Vera 170",
    "star: Neve 175, Caspar 220, Sigrid 150",
  ]
}

expect creature_named("Wren") == creatures[23] and creature_named("Nobody") is none

test "nobody leaves the water" (time: u32) {
  for creature in creatures {
    pose = creature.pose(time)
    half = F64(creature.species.thickness) / 2.0
    expect pose.center.length() + F64(creature.length) / 2.0 < drop_radius
    expect half < pose.depth < F64(water_depth) - half
  }
}

// A creature that jumped could be taken for another one.
test "nobody jumps, even as a rest starts or ends" {
  for creature in creatures {
    for time in 0..75_000 by 20 {
      (before, after) = (creature.pose(time), creature.pose(time + 20))
      expect before.center.distance_to(after.center) < 7.0
      expect (before.depth - after.depth).abs() < 1.0
      expect (before.heading - after.heading).cos() > 0.99
    }
  }
}

fn named(name: Str) -> Creature { creature_named(name) else panic("it's in the drop") }

test "Bram doesn't lie across Jasper at 14 seconds, nor Ulysses across Felix at 27" {
  (one, other, time) = each(("Jasper", "Bram", 14_000), ("Felix", "Ulysses", 27_000))
  for name in [one, other] { expect named(name).progress(time).is_resting() }
  expect gap(named(one), named(other), time) >= 120.0
}

// The resting swimmers that are within 120 microns of another resting creature at any of these
// times. Every rest begins and ends on a tenth of a second, so looking that often misses none.
fn resting_too_close(from: Size, to: Size) -> Set<Text> {
  var pairs = Set<Text>()
  for time in from / 100 * 100..=to by 100 {
    resting = creatures.filter(one => one.progress(time).is_resting())
    centers = resting.map(one => one.pose(time).center)
    for at, swimmer in resting {
      if swimmer.species.habit is not :swimmer { continue }
      for other, center in centers {
        if other != at and center.distance_to(centers[at]) < 120.0 {
          pairs.add("{swimmer.name} on {resting[other].name}")
        }
      }
    }
  }

  pairs
}

test "no swimmer rests on top of another resting creature in the first hour" {
  set_time_limit(120s)
  expect resting_too_close(0, 3_600_000) == Set<Text>()
}

test "no swimmer rests on the weed" (time: u32) {
  strands = weeds.flat_map(weed => List.filled_by(101, step => weed.point(F64(step) / 100.0)))
  for one in creatures {
    if one.species.habit is :swimmer and one.progress(time).is_resting() {
      expect strands.all(point => point.distance_to(one.pose(time).center) > 90.0)
    }
  }
}

// In seconds of the next 100, which is one lap of every swimmer's route.
fn time_to_sit(swimmer: Creature, from: Size) -> F64 {
  var moments = 0
  for time in from..from + 100_000 by 20 {
    if swimmer.progress(time).is_resting() and passer_by(swimmer, time) is none { moments += 1 }
  }

  F64(moments) / 50.0
}

fn kept_waiting(from: Size) -> List<Text> {
  creatures
    .filter(one => one.species.habit is :swimmer and time_to_sit(one, from) < 35.0)
    .map(one => "{one.name}: {time_to_sit(one, from)} s")
}

test "each swimmer rests with nobody passing for 35 of the first 100 seconds" {
  expect kept_waiting(0) == []
}

test "in any later 100 seconds, swimmers rest apart and have as long to sit" (from: u32) {
  set_time_limit(120s)
  expect resting_too_close(from, Int(from) + 100_000) == Set<Text>() and kept_waiting(from) == []
}

test "an alga rests for 17 seconds, drifts for 7, and rests somewhere else" {
  mabel = creatures[0]
  resting = [0, 17_000, 17_001, 23_999, 24_000].map(time => mabel.progress(time).is_resting())
  expect resting == [true, true, false, false, true]
  expect [0, 16_500, 17_001, 23_999].map(time => mabel.seconds_until_change(time)) == [17, 1, 7, 1]
  expect mabel.pose(0).center.distance_to(mabel.pose(24_000).center) > 10.0
  expect (mabel.pose(0).depth - mabel.pose(24_000).depth).abs() > 10.0
}

test "pointing at the middle of a creature finds that one" (time: u32) {
  for creature in creatures {
    expect creature_at(creature.pose(time).center, time)?.name == creature.name
  }
}

expect creature_at(Point(2000, 0), 0) is none

test "the tour shows all nine species first, and everybody before it repeats" {
  var seen: List<Creature> = [creatures[0]]
  for stop in 0..27 { seen.push(creature_after(seen[stop])) }
  expect Set.of(seen[..9].map(one => one.species)).size == 9
  expect Set.of(seen[..27].map(one => one.name)).size == 27 and seen[27] == seen[0]
}
