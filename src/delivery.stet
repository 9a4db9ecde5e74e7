// Picks a small set of scenes to deliver. The search here only ranks them, so a mistake
// in it can make the set larger, but can't leave a hole.
import ./coverage { Coverage, are_all_needed, covers, show_all_of }
import ./delivery_gaps { DeliveryGaps, Patch, cell_count }
import ./grid { have_different_names }

// Leaves only the scenes to deliver.
pub fn narrow(edit coverage: Coverage) {
  claim coverage.region == old coverage.region
  claim every scene in coverage.scenes { (old coverage.scenes).has(scene) }
  claim show_all_of(coverage.scenes, old coverage.scenes, coverage.region)
  claim if covers(old coverage.scenes, coverage.region) { covers(coverage.scenes, coverage.region) }
  claim if have_different_names(old coverage.scenes) { have_different_names(coverage.scenes) }
  claim are_all_needed(coverage.scenes, coverage.region)

  ranks = greedy_ranks(coverage)

  // Unpicked ones rank last.

  // Unpicked scenes rank last.
  coverage.drop_redundant(scene => ranks.get(scene.name) else ranks.size)
}

// `patches` are the gaps that the scene showed when it was last weighed, and `gain` counts them.
data Candidate { patches: List<Patch>, gain: Int, day: Int, index: Int }

// The larger gain wins, then the newer picture.
fn is_better(a: Candidate, b: Candidate) -> Bool {
  (a.gain, a.day, b.index) > (b.gain, b.day, a.index)
}

// Keeps picking the scene that covers the most of what's left, and numbers the picks by name.
fn greedy_ranks(coverage: Coverage) -> Map<Text, Int> {
  var uncovered = DeliveryGaps.new(coverage.region)
  var ranks = Map<Text, Int>()
  var queue = Heap<Candidate>()
  for index, scene in coverage.scenes {
    patches = uncovered.clear_in(scene)
    gain = cell_count(patches)
    queue.push(Candidate { patches, gain, day: scene.taken.day_number(), index }, is_better)
  }

  // Gains only shrink, so the first in the queue is the best one if its gain is still right.
  loop {
    var candidate = queue.pop(is_better) else break
    uncovered.trim(edit candidate.patches)
    gain = cell_count(candidate.patches)
    if gain == 0 { continue }
    if gain < candidate.gain {
      candidate.gain = gain
      queue.push(candidate, is_better)
    } else {
      ranks[coverage.scenes[candidate.index].name] = ranks.size
      uncovered.cover(candidate.patches)
    }
  }

  ranks
}
