// How many stores have finished a change, and how the rest stand.
import ../../src/products { Progress }

pub view ProgressBar(progress: Progress) {
  (done, tally) = (progress.done, progress.unfinished)
  total = done + tally.overcharging + tally.late + tally.under_way

  <div class="progress">
    <svg viewBox="0 0 {max(total, 1)} 1" preserveAspectRatio="none" aria-hidden="true">
      <rect class="part-done" x="0" width={done} height="1"/>
      <rect class="part-overcharging" x={done} width={tally.overcharging} height="1"/>
      <rect class="part-late" x={done + tally.overcharging} width={tally.late} height="1"/>
    </svg>
    <span>"{done} of {total}"</span>
  </div>
}
