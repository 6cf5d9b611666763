// The small colored mark that stands for a category, which is the same on every screen.
import ../../share/progress { Progress }

// To the customer themselves, "Silent" would be a strange thing to be called.
pub view ProgressMark(reached: Progress, is_own: Bool = false) {
  <span class="marked" class.muted={reached is :upcoming}>
    <i class="mark is-{reached.name}"></i>
    if is_own and reached is :silent { "Missed" } else { "{reached.label}" }
  </span>
}
