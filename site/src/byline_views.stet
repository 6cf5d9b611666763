// Who did something and when, which is drawn the same way on every screen.
import locale
import ../../src/bylines { Byline }

pub view WhoAndWhen(byline: Byline, ...small) {
  <small ...>"{byline.by} ({byline.address}), {locale.date_time(byline.at)}"</small>
}

// These two are for a table, which gives each its own column.
pub view Who(byline: Byline) {
  <div class="two-lines"><span>{byline.by}</span><small class="muted">{byline.address}</small></div>
}

pub view When(byline: Byline) { "{locale.date_time(byline.at)}" }
