// Picks a small set of scenes to deliver. The search here only ranks them, so a mistake
// in it can make the set larger, but can't leave a hole.
import ./coverage { Coverage, are_all_needed, covers, show_all_of }
import ./grid { have_different_names }

// Leaves only the scenes to deliver.
pub fn narrow(edit held: Coverage) {
  claim held.region == old held.region
  claim every scene in held.scenes { (old held.scenes).has(scene) }
  claim show_all_of(held.scenes, old held.scenes, held.region)
  claim if covers(old held.scenes, held.region) { covers(held.scenes, held.region) }
  claim if have_different_names(old held.scenes) { have_different_names(held.scenes) }
  claim are_all_needed(held.scenes, held.region)

  ranks = greedy_ranks(held)
  held.drop_redundant(scene => ranks.get(scene.name) else ranks.size)  // Unpicked ones rank last.
}

data Candidate { gain: Int, day: Int, index: Int }

// The larger gain wins, then the newer picture.
fn is_better(a: Candidate, b: Candidate) -> Bool {
  (a.gain, a.day, b.index) > (b.gain, b.day, a.index)
}

// Keeps picking the scene that covers the most of what's left, and numbers the picks by name.
fn greedy_ranks(held: Coverage) -> Map<Text, Int> {
  var picked = Coverage.new(held.region), ranks = Map<Text, Int>(), queue = Heap<Candidate>()
  for index, scene in held.scenes {
    queue.push(
      Candidate { gain: picked.gain(scene), day: scene.taken.day_number(), index },
      is_better,
    )
  }

  // Gains only shrink, so the first in the queue is the best one if its gain is still right.
  while queue.pop(is_better) is some(candidate) {
    scene = held.scenes[candidate.index]
    gain = picked.gain(scene)
    if gain == 0 { continue }
    if gain < candidate.gain {
      queue.push(Candidate { ..candidate, gain }, is_better)
    } else {
      ranks[scene.name] = picked.scenes.size
      picked.add(scene)
    }
  }

  ranks
}
