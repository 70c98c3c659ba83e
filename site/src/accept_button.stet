// Lets a compiler count an answer that isn't the grid's as right, or stop doing so.
import messages
import ../../share/solving { Spelling }
import ../../src/findings

table Say     | text: Literal? {
  accept      | `Count it as right`
  accept_hint | `This is for a tester who had the grid's word on paper, and slipped in copying it. It will count as help to the crossing words.`
  reject      | `Count it as wrong`
}

Say is translated

pub view AcceptButton(id: Str, spelling: Spelling, is_accepted: Bool) {
  <button class="link" on.click={await Server.findings.set_accepted(id, spelling, not is_accepted)}>
    {say(if is_accepted { :reject } else { :accept })}
  </button>
  if not is_accepted { <p class="muted"><small>{say(:accept_hint)}</small></p> }
}
