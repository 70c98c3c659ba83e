// The heading and the tabs that a puzzle's screens share.
import messages
import router
import widgets/tabs
import ../../src/puzzles { Summary }
import ./badges { StageBadge }
import ./layout { Shell }
import ./puzzle_actions { PuzzleActions }

table Say                 | text: Literal? {
  compiled_by(name: Text) | `Compiled by {name}`
  parts                   | `Parts of the puzzle`
  words                   | `Words`
  testers                 | `Testers`
  report                  | `Your report`
}

Say is translated

// Each one's name is the end of its screen's address.
table Tab | label: Say {
  words   | :words
  testers | :testers
  report  | :report
}

// The first is the one that a link to the puzzle opens.
fn tabs_for(puzzle: Summary) -> List<Tab> {
  match puzzle.my_place {
    :compiler if puzzle.stage is :drafting => [:words]
    :compiler => [:testers, :words]
    :solving | :finished => [:report]
    :stranger | :waiting => []
  }
}

pub fn first_screen(puzzle: Summary) -> Href {
  tab = tabs_for(puzzle).first() else return "/invitations/{puzzle.id}"
  "/puzzles/{puzzle.id}/{tab.name}"
}

pub view PuzzleLayout(id: Text, children: view()) at "/puzzles/{id}" in Shell {
  live puzzle = await Server.puzzles.one(id)

  <title>{@puzzle.title}</title>
  <header>
    <hgroup>
      <h1><bdi>{@puzzle.title}</bdi></h1>
      <p class="row"><StageBadge stage={@puzzle.stage}/>{say(:compiled_by(@puzzle.compiler))}</p>
    </hgroup>
    if @puzzle.my_place is :compiler { <PuzzleActions puzzle={@puzzle}/> }
  </header>
  <tabs.Tabs
    id="parts"
    aria-label={say(:parts)}
    items={tabs_for(@puzzle)}
    selected={Tab.from_name(router.segments().last() else "") else :words}
    on.select={router.push("/puzzles/{id}/{value.name}")}
  >
    view label(tab) {
      {say(tab.label)}
      if tab is :testers and @puzzle.waiting > 0 {
        <span class="badge warning">"{@puzzle.waiting}"</span>
      }
    }
  </tabs.Tabs>
  <tabs.Panel id="parts" class="stack">children()</tabs.Panel>
}
