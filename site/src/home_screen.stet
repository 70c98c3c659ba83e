// The first screen lists a person's puzzles, and lets them start another.
import locale
import messages
import router
import ../../src/puzzles { Summary }
import ./badges { StageBadge, StandingBadge }
import ./layout { Shell }
import ./puzzle_layout { first_screen }

table Say                              | text: Literal? {
  your_puzzles                         | `Your puzzles`
  compiling                            | `You're compiling`
  new_title                            | `Title of a new puzzle`
  create                               | `Start a draft`
  no_drafts                            | `Start a draft, list its answers and crossings, and invite people to solve it on paper.`
  testing                              | `You're testing`
  no_tests                             | `To test someone's puzzle, open the link that they sent you.`
  compiled_by(name: Text)              | `Compiled by {name}`
  reports(finished: Int, testers: Int) | `Final reports: {finished} of {testers}`
  waiting(count: Int)                  | `{count} waiting`
}

Say is translated

view HomeScreen() at "/" in Shell {
  live mine = await Server.puzzles.mine()
  live compiled = @mine.filter(it => it.my_place is :compiler)
  live tested = @mine.filter(it => it.my_place is not :compiler)

  <title>{say(:your_puzzles)}</title>
  <h1>{say(:your_puzzles)}</h1>
  <section id="compiling">
    <header>
      <h2>{say(:compiling)}</h2>
      <NewPuzzleForm/>
    </header>
    <PuzzleCards listed={@compiled} if_empty={say(:no_drafts)}/>
  </section>
  <section id="testing">
    <h2>{say(:testing)}</h2>
    <PuzzleCards listed={@tested} if_empty={say(:no_tests)}/>
  </section>
}

view NewPuzzleForm() {
  <form
    class="row"
    on.submit={
      id = await Server.puzzles.create(form)
      router.push("/puzzles/{id}/words")
    }
  >
    <div>
      <input name="title" aria-label={say(:new_title)} placeholder={say(:new_title)} required/>
    </div>
    <button class="primary">{say(:create)}</button>
  </form>
}

view PuzzleCards(listed: [Summary], if_empty: Str) {
  if listed.is_empty() {
    <p class="empty">{if_empty}</p>
  } else {
    <ul class="puzzle-cards">
      for puzzle in listed { <PuzzleCard puzzle={puzzle}/> }
    </ul>
  }
}

view PuzzleCard(puzzle: Summary) {
  <li class="card stack">
    <h3><a href={first_screen(puzzle)}><bdi>{puzzle.title}</bdi></a></h3>
    if puzzle.my_place is not :compiler {
      <p class="muted">{say(:compiled_by(puzzle.compiler))}</p>
    } else if puzzle.finished + puzzle.solving > 0 {
      <p class="muted">{say(:reports(puzzle.finished, puzzle.finished + puzzle.solving))}</p>
    }
    <div class="row">
      match puzzle.my_place {
        :waiting if puzzle.stage is :testing => <StandingBadge standing={:waiting}/>
        :solving if puzzle.stage is :testing => <StandingBadge standing={:solving}/>
        :finished => <StandingBadge standing={:finished}/>
        else => <StageBadge stage={puzzle.stage}/>
      }
      if puzzle.waiting > 0 {
        <span class="badge warning">{say(:waiting(puzzle.waiting))}</span>
      }
      if puzzle.created is some(created) {
        <small class="muted end">{locale.moment_date(created)}</small>
      }
    </div>
  </li>
}
