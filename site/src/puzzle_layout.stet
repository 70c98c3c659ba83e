// The heading and the tabs that a puzzle's screens share.
import messages
import router
import widgets/tabs
import ../../src/puzzles { Summary }
import ./badges { StageBadge }
import ./layout { Shell }
import ./puzzle_actions { PuzzleActions }

table Say                 | text: Literal? {
  compiled_by(name: Text) | `Compiled by {name}`
  parts                   | `Parts of the puzzle`
  words                   | `Words`
  testers                 | `Testers`
  report                  | `Your report`
  results                 | `Results`
}

Say is translated

// Each one's name is the end of its screen's address.
table Tab | label: Say {
  words   | :words
  testers | :testers
  report  | :report
  results | :results
}

fn tabs_for(puzzle: Summary) -> List<Tab> {
  match puzzle.my_place {
    :compiler if puzzle.stage is :drafting => [:words]
    :compiler => [:words, :testers, :results]
    :solving => [:report]
    :finished => [:report, :results]
    :stranger | :waiting => []
  }
}

// The screen that someone most likely wants when they open a puzzle.
pub fn first_screen(puzzle: Summary) -> Href {
  offered = tabs_for(puzzle)
  if offered.has(:testers) and (puzzle.waiting > 0 or puzzle.finished == 0) {
    return "/puzzles/{puzzle.id}/testers"
  }

  tab = offered.last() else return "/invitations/{puzzle.id}"
  "/puzzles/{puzzle.id}/{tab.name}"
}

pub view PuzzleLayout(id: Text, children: view()) at "/puzzles/{id}" in Shell {
  live puzzle = await Server.puzzles.one(id)

  <title>{@puzzle.title}</title>
  <header>
    <hgroup>
      <h1><bdi>{@puzzle.title}</bdi></h1>
      <p class="row"><StageBadge stage={@puzzle.stage}/>{say(:compiled_by(@puzzle.compiler))}</p>
    </hgroup>
    if @puzzle.my_place is :compiler { <PuzzleActions puzzle={@puzzle}/> }
  </header>
  <tabs.Tabs
    id="parts"
    aria-label={say(:parts)}
    items={tabs_for(@puzzle)}
    selected={Tab.from_name(router.segments().last() else "") else :words}
    on.select={router.push("/puzzles/{id}/{value.name}")}
  >
    view label(tab) {
      {say(tab.label)}
      if tab is :testers and @puzzle.waiting > 0 {
        <span class="badge warning">"{@puzzle.waiting}"</span>
      }
    }
  </tabs.Tabs>
  <tabs.Panel id="parts" class="stack">children()</tabs.Panel>
}
