// What someone sees before they've signed in.
import messages
import ./layout { VisitorFrame }
import ./sign_in { SignInForm }
import ./squares { Squares }
import ./verdicts { VerdictBadge }

table Say  | text: Literal? {
  headline | `Which clues open your arrowword?`
  about    | `Your testers solve it on paper, and report their answers in the order that they got them. You see which words came from the clue alone, which needed crossing letters, and where people got stuck.`
  example  | `See an example`
}

Say is translated

pub view Welcome() {
  <VisitorFrame>
    <div class="columns welcome">
      <div class="stack">
        <h1>{say(:headline)}</h1>
        <p class="muted">{say(:about)}</p>
        <div class="sample" aria-hidden="true">
          <Squares answer="فيروز"/><VerdictBadge verdict={:opener}/>
          <Squares answer="لبنان"/><VerdictBadge verdict={:needed_help}/>
          <Squares answer="ديجور"/><VerdictBadge verdict={:dead_end}/>
        </div>
        <a href="/example">{say(:example)}</a>
      </div>
      <div><SignInForm/></div>
    </div>
  </VisitorFrame>
}
