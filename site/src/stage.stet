// How a meeting's stage is shown.
import locale
import ../../src/meeting { Stage }

pub view StageBadge(stage: Stage) {
  match stage {
    :draft => <span class="badge warning">"Draft"</span>
    :open => <span class="badge success">"Voting open"</span>
    :closed(_) => <span class="badge primary">"Counted"</span>
  }
}

pub view ClosingTime(stage: Stage, closes_at: Moment) {
  match stage {
    :draft => "To close {locale.date_time(closes_at)}"
    :open => "Closes {locale.date_time(closes_at)}"
    :closed(at) => "Closed {locale.date_time(at)}"
  }
}
