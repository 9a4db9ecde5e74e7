// Picks a small set of scenes to deliver. The search here only ranks them, so a mistake
// in it can make the set larger, but can't leave a hole.
import ./coverage { Coverage, are_all_needed, covers, show_all_of }
import ./gaps { Gaps, Patch, cell_count }
import ./grid { have_different_names }

// Leaves only the scenes to deliver.
pub fn narrow(edit held: Coverage) {
  claim held.region == old held.region
  claim every scene in held.scenes { (old held.scenes).has(scene) }
  claim show_all_of(held.scenes, old held.scenes, held.region)
  claim if covers(old held.scenes, held.region) { covers(held.scenes, held.region) }
  claim if have_different_names(old held.scenes) { have_different_names(held.scenes) }
  claim are_all_needed(held.scenes, held.region)

  ranks = greedy_ranks(held)
  held.drop_redundant(scene => ranks.get(scene.name) else ranks.size)  // Unpicked ones rank last.
}

// `patches` are the gaps that the scene showed when it was last weighed, and `gain` counts them.
data Candidate { patches: List<Patch>, gain: Int, day: Int, index: Int }

// The larger gain wins, then the newer picture.
fn is_better(a: Candidate, b: Candidate) -> Bool {
  (a.gain, a.day, b.index) > (b.gain, b.day, a.index)
}

// Keeps picking the scene that covers the most of what's left, and numbers the picks by name.
fn greedy_ranks(held: Coverage) -> Map<Text, Int> {
  var uncovered = Gaps.new(held.region), ranks = Map<Text, Int>(), queue = Heap<Candidate>()
  for index, scene in held.scenes {
    patches = uncovered.clear_in(scene)
    gain = cell_count(patches)
    queue.push(Candidate { patches, gain, day: scene.taken.day_number(), index }, is_better)
  }

  // Gains only shrink, so the first in the queue is the best one if its gain is still right.
  loop {
    var candidate = queue.pop(is_better) else break
    uncovered.trim(edit candidate.patches)
    gain = cell_count(candidate.patches)
    if gain == 0 { continue }
    if gain < candidate.gain {
      candidate.gain = gain
      queue.push(candidate, is_better)
    } else {
      ranks[held.scenes[candidate.index].name] = ranks.size
      uncovered.cover(candidate.patches)
    }
  }

  ranks
}
