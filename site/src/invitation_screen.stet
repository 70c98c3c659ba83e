// What an invitation link opens. Someone asks to test here, and waits here to be let in.
import messages
import ../../src/testers
import ./layout { Shell }
import ./puzzle_layout { first_screen }

table Say             | text: Literal? {
  invited(name: Text) | `{name} is looking for people to test this arrowword.`
  solve               | `Solve it on paper, and number your answers as you get them.`
  report              | `Report them here in that order. Leave out any that you never got.`
  compare             | `Make your report final, and then see how everyone else got on.`
  volunteer           | `Ask to test it`
  shared              | `The compiler will see your name and email address.`
  waiting             | `You've asked. This page will change when the compiler lets you in.`
  closed              | `The compiler has closed testing.`
  open                | `Open the puzzle`
}

Say is translated

view InvitationScreen(id: Text) at "/invitations/{id}" in Shell {
  live puzzle = await Server.testers.invitation(id)

  <title>{@puzzle.title}</title>
  <article class="card stack invitation">
    <hgroup>
      <h1><bdi>{@puzzle.title}</bdi></h1>
      <p>{say(:invited(@puzzle.compiler))}</p>
    </hgroup>
    <ol>
      <li>{say(:solve)}</li>
      <li>{say(:report)}</li>
      <li>{say(:compare)}</li>
    </ol>
    match @puzzle.my_place {
      :stranger | :waiting if @puzzle.stage is :closed => <p class="alert">{say(:closed)}</p>
      :stranger => {
        <button class="primary" on.click={await Server.testers.volunteer(id)}>
          {say(:volunteer)}
        </button>
        <small class="muted">{say(:shared)}</small>
      }
      :waiting => <p class="alert" role="status">{say(:waiting)}</p>
      else => <a class="button primary" href={first_screen(@puzzle)}>{say(:open)}</a>
    }
  </article>
}
