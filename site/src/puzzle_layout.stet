// The heading that a puzzle's screens share.
import messages
import ../../src/puzzles
import ./badges { StageBadge }
import ./layout { Shell }
import ./puzzle_actions { PuzzleActions }

table Say                 | text: Literal? {
  compiled_by(name: Text) | `Compiled by {name}`
}

Say is translated

pub view PuzzleLayout(id: Text, children: view()) at "/puzzles/{id}" in Shell {
  live puzzle = await Server.puzzles.one(id)

  <title>{@puzzle.title}</title>
  <header>
    <hgroup>
      <h1><bdi>{@puzzle.title}</bdi></h1>
      <p class="row"><StageBadge stage={@puzzle.stage}/>{say(:compiled_by(@puzzle.compiler))}</p>
    </hgroup>
    if @puzzle.my_place is :compiler { <PuzzleActions puzzle={@puzzle}/> }
  </header>
  children()
}
