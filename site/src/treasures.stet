// The treasures, and which hands wear them.
import json { Json }
import random
import ./maze { Finger, Passage, Pose, Region }

// Unless she picks one, they are requested in this order, so the ring is the last prize.
pub type Treasure = thimble | puppet | ring
pub Treasure is Json

// A treasure is worn by the hand that grows from one finger of one pose, at any depth.
pub data Hiding { thimble: Passage, puppet: Passage, ring: Passage }
  where thimble != puppet and puppet != ring and ring != thimble

pub Hiding is Json

pub fn Hiding.place(self, treasure: Treasure) -> Passage {
  match treasure {
    :thimble => @thimble
    :puppet => @puppet
    :ring => @ring
  }
}

// The claims about requests and finds all go by `place`, so they would share a mistake in it.
claim every hiding: Hiding {
  hiding.place(:thimble) == hiding.thimble
    and hiding.place(:puppet) == hiding.puppet
    and hiding.place(:ring) == hiding.ring
}

pub fn Hiding.treasure_at(self, passage: Passage) -> Treasure? {
  claim every treasure: Treasure { (result == treasure) == (@place(treasure) == passage) }

  Treasure.all.first_where(treasure => @place(treasure) == passage)
}

// Hides one treasure in each region, and none on the first hand's own fingers. The mazes' first
// hunts depend on what each seed gives.
pub fn hide(seed: Int) -> Hiding {
  var rng = random.new(seed)
  var places = List<Passage>()
  for region in Region.all {
    poses = Pose.all.filter(pose => pose.region == region and pose != maze.first_pose)
    from = poses[rng.below(poses.size)]
    places.push(Passage { from, finger: Finger.all[rng.below(Finger.all.size)] })
  }

  rng.shuffle(edit places)
  Hiding { thimble: places[0], puppet: places[1], ring: places[2] }
}

test "each region hides one treasure, which is never a single dive from the top" (seed: Int) {
  poses = Treasure.all.map(treasure => hide(seed).place(treasure).from)
  expect Set.of(poses.map(pose => pose.region)).size == 3
  expect not poses.has(:high_five)
}

test "the ring may be in any region" {
  expect Set.of(List.filled_by(40, seed => hide(seed).ring.from.region)).size == 3
}
