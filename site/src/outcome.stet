// How a resolution's outcome is shown.
import icons { Icon }
import ../../src/count { Outcome }

pub table words(outcome: Outcome) -> Text {
  :passed    => "Passed"
  :rejected  => "Not passed"
  :no_quorum => "No quorum"
}

pub view OutcomeBadge(outcome: Outcome) {
  match outcome {
    :passed => <span class="badge success outcome"><Icon name={icons.check}/>{words(outcome)}</span>
    :rejected => <span class="badge danger outcome"><Icon name={icons.x}/>{words(outcome)}</span>
    :no_quorum => <span class="badge warning outcome">{words(outcome)}</span>
  }
}
