// What the inspections found, as the viewer would tell it.
import icons { Icon }
import ../../src/board { Board, Finding }
import ./boards

pub view Findings(board: Board, findings: List<Finding>) {
  <ul class="findings">
    for finding in findings key (finding.round, finding.shucker_id) {
      <li class.caught={finding.verdict is not :clean}>
        <Icon name={icons.search}/><span>{tell(board, finding)}</span>
      </li>
    }
  </ul>
}

fn tell(board: Board, finding: Finding) -> Text {
  inspector = boards.seat_of(board, finding.inspector_id)
  shucker = boards.seat_of(board, finding.shucker_id)
  who = if inspector.is_you { "You" } else { inspector.name }
  whom = if shucker.is_you { "you" } else { shucker.name }
  outcome = match finding.verdict {
    :clean => "{who} inspected {whom} and found no bluff"
    :caught => "{who} caught {whom} bluffing and took a prize"
    :caught_with_no_prize => "{who} caught {whom} bluffing, with no prize to take"
  }

  entry = shucker.entries[finding.round - 1]
  figures = if (entry.shout, entry.count) is (some(shout), some(count)) {
    " ({shout} shouted, {count} opened)"
  } else {
    ""
  }

  "Round {finding.round}: {outcome}{figures}."
}
