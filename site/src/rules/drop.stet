// Everything that lives in the drop. It's a constant, so nobody is ever added, lost or renamed,
// and a name in the notebook means the same creature on the next visit.
import math { pi }
import ./creature { Creature, Length }
import ./point { Point }
import ./species { Species }

pub const drop_radius = 1080.0

// A strand of weed, which curves from `start` to `end` and is pulled toward `bend`.
pub data Weed { start: Point, bend: Point, end: Point }

pub const weed_radius = 15.0

pub fn Weed.point(self, along: F64) -> Point {
  rest = 1.0 - along
  @start * (rest * rest) + @bend * (2.0 * rest * along) + @end * (along * along)
}

pub fn Weed.direction(self, along: F64) -> F64 { (@point(along + 0.001) - @point(along)).angle() }

pub const weeds = [
  Weed { start: Point(-960, 360), bend: Point(-100, -60), end: Point(720, 680) },
  Weed { start: Point(-620, -780), bend: Point(40, -380), end: Point(700, -700) },
  Weed { start: Point(960, -300), bend: Point(700, 0), end: Point(940, 340) },
]

pub const creatures: List<Creature> = out_of_step([
  roaming("Mabel", :lantern, 190, Point(-23, 0), range: 20, bearing: 0),
  roaming("Hugo", :lantern, 150, Point(-420, 700), range: -30, bearing: 1),
  roaming("Odile", :lantern, 215, Point(-760, -330), range: 30, bearing: 4),
  roaming("Iris", :window, 140, Point(175, -135), range: -18, bearing: 2),
  roaming("Clement", :window, 195, Point(190, 780), range: 30, bearing: 5.5),
  roaming("Vera", :window, 170, Point(-150, -880), range: 25, bearing: 0.7),
  roaming("Neve", :star, 175, Point(-135, -160), range: 18, bearing: 3.3),
  roaming("Caspar", :star, 220, Point(520, 110), range: -30, bearing: 1.9),
  roaming("Sigrid", :star, 150, Point(-700, 560), range: 25, bearing: 5),
  rooted("Lily", :bell, 200, weeds[0], along: 0.47, side: -1),
  rooted("Tobias", :bell, 180, weeds[1], along: 0.62, side: -1),
  rooted("Posy", :bell, 220, weeds[0], along: 0.66, side: 1),
  rooted("Rex", :crown, 215, weeds[0], along: 0.34, side: 1),
  rooted("Augusta", :crown, 225, weeds[1], along: 0.8, side: 1),
  rooted("Perrin", :crown, 185, weeds[0], along: 0.12, side: -1),
  rooted("Lucia", :candelabra, 195, weeds[0], along: 0.635, side: -1),
  rooted("Ambrose", :candelabra, 225, weeds[1], along: 0.17, side: 1),
  rooted("Goldie", :candelabra, 180, weeds[2], along: 0.22, side: 1),
  // The swimmers' routes were picked so that they rest clear of the weed and of other creatures,
  // and aren't often passed. drop.tests checks that.
  roaming("Otto", :slipper, 205, Point(-50, 30), range: 480, bearing: 3.2),
  roaming("Dinah", :slipper, 170, Point(330, -580), range: -270, bearing: 0.21),
  roaming("Felix", :slipper, 225, Point(-20, 40), range: 490, bearing: 4.51),
  roaming("Ruby", :corkscrew, 185, Point(10, 310), range: 570, bearing: 0.35),
  roaming("Jasper", :corkscrew, 210, Point(300, -580), range: -320, bearing: 2.53),
  roaming("Wren", :corkscrew, 160, Point(-240, 90), range: -430, bearing: 1.1),
  roaming("Ulysses", :galley, 225, Point(110, 100), range: -530, bearing: 0.66),
  roaming("Marina", :galley, 190, Point(270, 130), range: 460, bearing: 0.3),
  roaming("Bram", :galley, 205, Point(-310, -510), range: -310, bearing: 2.88),
])

fn roaming(
  name: Str,
  species: Species,
  length: Length,
  home: Point,
  range: F64 = 0.0,
  bearing: F64 = 0.0,
) -> Creature {
  Creature { name, species, length, home, bearing, range }
}

// `side` is 1 for the right of the weed, and -1 for its left.
fn rooted(
  name: Str,
  species: Species,
  length: Length,
  weed: Weed,
  along: F64 = 0.0,
  side: F64 = 1.0,
) -> Creature {
  bearing = weed.direction(along) + side * pi / 2.0
  home = weed.point(along) + Point.toward(bearing) * weed_radius
  Creature { name, species, length, home, bearing }
}

// Staggers their rests, so that something is always moving.
fn out_of_step(take all: List<Creature>) -> List<Creature> {
  for index, edit creature in all { creature.head_start = index * 6_700 }
  all
}

// The build works this out, since a proof can't follow the sines that place the feeders.
const has_unique_names: Bool =
  creatures.all(one => creatures.count(other => other.name == one.name) == 1)

pub fn creature_named(name: Str) -> Creature? {
  // A name leads to its own creature, and never to another.
  claim every creature in creatures {
    if creature.name == name { identical(result, some(creature)) }
  }

  claim if result is some(found) { found.name == name }

  prove has_unique_names
  creatures.first_where(creature => creature.name == name)
}

pub spec fn lives_in_drop(creature: Creature) -> Bool {
  any resident in creatures { identical(resident, creature) }
}

// The creature whose circle holds a point. If several do, it's the one whose middle is nearest.
pub fn creature_at(point: Point, time: Size) -> Creature? {
  claim if result is some(found) { lives_in_drop(found) }

  creatures
    .filter(creature => creature.pose(time).center.distance_to(point) <= F64(creature.reach()))
    .min_by(creature => creature.pose(time).center.distance_to(point))
}

// A swimmer is passing while it swims near enough to reach into the sitter's ring, at any depth.
spec fn is_passing(other: Creature, sitter: Creature, time: Size) -> Bool {
  other.species.habit is :swimmer
    and not other.progress(time).is_resting()
    and other.pose(time).center.distance_to(sitter.pose(time).center)
      < F64(sitter.reach()) + F64(other.length) / 2.0
}

pub spec fn is_in_clear_water(sitter: Creature, time: Size) -> Bool {
  every other in creatures { not is_passing(other, sitter, time) }
}

// The nearest swimmer that's passing a resting sitter.
pub fn passer_by(sitter: Creature, time: Size) -> Creature? {
  claim (result is none) == is_in_clear_water(sitter, time)
  claim if result is some(found) {
    lives_in_drop(found) and is_passing(found, sitter, time) and every other in creatures {
      if is_passing(other, sitter, time) { gap(found, sitter, time) <= gap(other, sitter, time) }
    }
  }

  passing = creatures.filter(other => {
    is_swimming = other.species.habit is :swimmer and not other.progress(time).is_resting()
    is_swimming and gap(other, sitter, time) < F64(sitter.reach()) + F64(other.length) / 2.0
  })

  passing.min_by(other => gap(other, sitter, time))
}

// In microns, from one's middle to the other's.
fn gap(one: Creature, other: Creature, time: Size) -> F64 {
  one.pose(time).center.distance_to(other.pose(time).center)
}

// The next stop on a tour that shows one of each species before it shows a second of any.
pub fn creature_after(creature: Creature) -> Creature {
  tour = creatures.sorted_by(
    one => creatures.filter(other => other.species == one.species).find(one)
      else panic("it's one of its own species")
  )
  tour[((tour.find(creature) else panic("it lives in the drop")) + 1) % tour.size]
}

pub fn nearest_of(species: Species, point: Point, time: Size) -> Creature {
  creatures
      .filter(creature => creature.species == species)
      .min_by(creature => creature.pose(time).center.distance_to(point))
    else panic("the drop has every species")
}
