// Where a compiler invites testers, lets them in, sees how far each has got, and sets reports
// aside.
import avatar { Avatar }
import browser
import calls
import messages
import widgets/dialog
import widgets/toasts
import ../../src/puzzles
import ../../src/testers { Tester }
import ./badges { StandingBadge }
import ./puzzle_layout { PuzzleLayout }

table Say                       | text: Literal? {
  testers                       | `Testers`
  nobody                        | `Nobody has asked to test this puzzle yet.`
  invite                        | `Invite testers`
  how                           | `Send this link with the printed puzzle. Whoever opens it can ask to test, and sees no clues until you let them in.`
  link                          | `Invitation link`
  copy_link                     | `Copy the link`
  copied                        | `The link is copied.`
  not_open                      | `People can only ask to test while testing is open.`
  let_in                        | `Let in`
  let_in_named(name: Text)      | `Let {name} in`
  remove                        | `Remove`
  remove_named(name: Text)      | `Remove {name}`
  remove_question(name: Text)   | `Remove {name}?`
  remove_detail                 | `Any report that they've begun will be lost.`
  remove_accept                 | `Remove them`
  is_set_aside                  | `Not counted`
  set_aside                     | `Set aside`
  set_aside_named(name: Text)   | `Set aside {name}'s report`
  count_again                   | `Count again`
  count_again_named(name: Text) | `Count {name}'s report again`
}

Say is translated

view TestersScreen(id: Text) at "/puzzles/{id}/testers" in PuzzleLayout {
  live puzzle = await Server.puzzles.one(id)
  live everyone = await Server.testers.list(id)

  <div class="columns">
    <div class="wide stack">
      if @everyone.is_empty() { <p class="empty">{say(:nobody)}</p> }
      <ul class="list" aria-label={say(:testers)} tabindex="-1">
        for tester in @everyone { <TesterRow id={id} tester={tester}/> }
      </ul>
    </div>
    <aside class="card stack">
      <h2>{say(:invite)}</h2>
      if @puzzle.stage is :testing { <InvitationLink id={id}/> } else { <p>{say(:not_open)}</p> }
    </aside>
  </div>
}

view InvitationLink(id: Str) {
  var origin = ""
  live link = "{@origin}/invitations/{id}"

  // The server may draw this view too, and only a browser has a window.
  task find_origin { @origin = window.origin }

  <p>{say(:how)}</p>
  <input aria-label={say(:link)} dir="ltr" readonly value={@link}/>
  <button on.click={if await Clipboard.write(@link) { toasts.show(say(:copied)) }}>
    {say(:copy_link)}
  </button>
}

view TesterRow(id: Str, tester: Tester) {
  live decision = calls.deciding_on(tester)

  fn remove() {
    question = say(:remove_question(tester.name))
    if await dialog.confirm(
      question,
      say(:remove_detail),
      accept: say(:remove_accept),
      is_destructive: true,
    ) {
      await Server.testers.remove(id, @decision.seen)
    }
  }

  <li>
    <Avatar name={tester.name}/>
    <div><bdi>{tester.name}</bdi><small>{tester.email}</small></div>
    <div class="row">
      <StandingBadge standing={tester.standing}/>
      if tester.is_set_aside { <span class="badge warning">{say(:is_set_aside)}</span> }
      if tester.standing is :waiting {
        <button
          class="primary small"
          aria-label={say(:let_in_named(tester.name))}
          on.click={await Server.testers.let_in(id, tester.id)}
        >
          {say(:let_in)}
        </button>
      }
      if tester.standing is :finished {
        <button
          class="ghost small"
          aria-label={say(
            if tester.is_set_aside {
              :count_again_named(tester.name)
            } else {
              :set_aside_named(tester.name)
            }
          )}
          on.click={await Server.testers.set_aside(id, tester.id, not tester.is_set_aside)}
        >
          {say(if tester.is_set_aside { :count_again } else { :set_aside })}
        </button>
      } else {
        <button
          class="ghost small"
          aria-label={say(:remove_named(tester.name))}
          on.click={await remove()}
        >
          {say(:remove)}
        </button>
      }
    </div>
  </li>
}
