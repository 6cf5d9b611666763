// The small colored mark that stands for a category, which is the same on every screen.
import ../../share/progress { Progress }

pub view ProgressMark(reached: Progress) {
  <span class="marked" class.muted={reached is :upcoming}>
    <i class="mark is-{reached.name}"></i>
    {reached.label}
  </span>
}
