// The first screen lists a person's puzzles, and lets them start another.
import locale
import messages
import router
import ../../src/puzzles { Summary }
import ./badges { StageBadge }
import ./layout { Shell }

table Say      | text: Literal? {
  your_puzzles | `Your puzzles`
  compiling    | `You're compiling`
  new_title    | `Title of a new puzzle`
  create       | `Start a draft`
  no_drafts    | `Start a draft, list its answers and crossings, and invite people to solve it on paper.`
}

Say is translated

view HomeScreen() at "/" in Shell {
  live mine = await Server.puzzles.mine()

  <title>{say(:your_puzzles)}</title>
  <h1>{say(:your_puzzles)}</h1>
  <section id="compiling">
    <header>
      <h2>{say(:compiling)}</h2>
      <NewPuzzleForm/>
    </header>
    if @mine.is_empty() { <p class="empty">{say(:no_drafts)}</p> }
    <ul class="puzzle-cards">
      for puzzle in @mine { <PuzzleCard puzzle={puzzle}/> }
    </ul>
  </section>
}

view NewPuzzleForm() {
  <form
    class="row"
    on.submit={
      id = await Server.puzzles.create(form)
      router.push("/puzzles/{id}/words")
    }
  >
    <div>
      <input
        name="title"
        dir="auto"
        aria-label={say(:new_title)}
        placeholder={say(:new_title)}
        required
      />
    </div>
    <button class="primary">{say(:create)}</button>
  </form>
}

view PuzzleCard(puzzle: Summary) {
  <li class="card stack">
    <h3><a href="/puzzles/{puzzle.id}/words"><bdi>{puzzle.title}</bdi></a></h3>
    <div class="row">
      <StageBadge stage={puzzle.stage}/>
      <small class="muted end">{locale.moment_date(puzzle.created)}</small>
    </div>
  </li>
}
