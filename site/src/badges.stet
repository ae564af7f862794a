// A clock's verdict and its winding, coloured by how much attention they need.
import ../../share/condition { Verdict, Winding }
import ./words

table tone(verdict: Verdict) -> Literal {
  :stopped            => "danger"
  :only_looks_right   => "disguised"
  :gaining or :losing => "warning"
  :unknown            => "muted"
  :keeping_time       => "success"
}

pub view VerdictBadge(verdict: Verdict) {
  <span class="badge {tone(verdict)}">{verdict.label}</span>
}

pub view WindingDue(winding: Winding) {
  <span class.danger={winding.is_overdue()} class.warning={winding.days_left == 0}>
    {words.due(winding)}
  </span>
}
