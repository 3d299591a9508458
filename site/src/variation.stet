import ./state
import ./words { percent }

// A CV, with a mark that says whether it meets the target.
pub view Variation(variation: Int) {
  <span class="variation" class.met={variation <= state.target}>
    {percent(variation)}
    if variation <= state.target {
      <span aria-label="meets the target">" ✓"</span>
    } else {
      <span aria-label="misses the target">" ✗"</span>
    }
  </span>
}
