// What a compiler can do to a puzzle as a whole.
import calls { Seen }
import editing { Draft }
import icons { Icon }
import messages
import router
import widgets/dialog
import widgets/menus { Menu, MenuItem }
import widgets/toasts
import ../../share/grid { Grid }
import ../../src/puzzles { Summary }
import ../../src/words
import ./layout { Field }

table Say         | text: Literal? {
  start           | `Start testing`
  start_question  | `Start testing this draft?`
  start_detail    | `Every tester has to get the same puzzle, so you won't be able to change its words, clues or crossings.`
  start_accept    | `Lock it and start`
  more            | `More`
  rename          | `Rename`
  title           | `Title`
  save            | `Save`
  cancel          | `Cancel`
  close           | `Close testing`
  reopen          | `Reopen testing`
  revise          | `Copy to a new draft`
  revised         | `This is the new draft.`
  delete          | `Delete`
  delete_question | `Delete this puzzle and all its words?`
  delete_accept   | `Delete it`
}

Say is translated

pub view PuzzleActions(puzzle: Summary) {
  var is_renaming = false
  live saved = Server.words.list(puzzle.id)

  fn revise() {
    new_id = await Server.puzzles.revise(puzzle.id)
    toasts.show(say(:revised))
    router.push("/puzzles/{new_id}/words")
  }

  fn delete() {
    // These are taken before asking, since the page goes on following changes behind the question.
    // allow(unchecked-edit): a change that was shown before the question opened mustn't stop it.
    (stage, seen) = (Seen.of(puzzle.stage), Seen.of(@saved?.contents() else return))
    if await dialog.confirm(
      say(:delete_question),
      accept: say(:delete_accept),
      is_destructive: true,
    ) {
      await Server.puzzles.delete(puzzle.id, stage, seen)
      router.push("/")
    }
  }

  <div class="row">
    if puzzle.stage is :drafting { <StartButton id={puzzle.id} draft={@saved}/> }
    <Menu aria-label={say(:more)} class="icon">
      view label() { <Icon name={icons.ellipsis}/> }
      <MenuItem on.click={@is_renaming = true}>{say(:rename)}</MenuItem>
      if puzzle.stage is :testing {
        <MenuItem on.click={Server.puzzles.set_open(puzzle.id, false)}>{say(:close)}</MenuItem>
      } else if puzzle.stage is :closed {
        <MenuItem on.click={Server.puzzles.set_open(puzzle.id, true)}>{say(:reopen)}</MenuItem>
      }
      <MenuItem on.click={await revise()}>{say(:revise)}</MenuItem>
      <MenuItem class="danger" disabled={@saved is none} on.click={await delete()}>
        {say(:delete)}
      </MenuItem>
    </Menu>
    if @is_renaming {
      <Renamer key={puzzle.id} puzzle={puzzle} on.close={@is_renaming = false}/>
    }
  </div>
}

view StartButton(id: Text, draft: Grid?) {
  fn start_testing() {
    // This is taken before asking, since the page goes on following changes behind the question.
    // allow(unchecked-edit): a change that was shown before the question opened mustn't stop it.
    seen = Seen.of(draft?.contents() else return)
    if await dialog.confirm(say(:start_question), say(:start_detail), accept: say(:start_accept)) {
      await Server.puzzles.start_testing(id, seen)
      router.push("/puzzles/{id}/testers")
    }
  }

  <button class="primary" disabled={draft is none} on.click={await start_testing()}>
    {say(:start)}
  </button>
}

view Renamer(puzzle: Summary, on.close) {
  var draft = Draft.of(puzzle.title)

  <dialog.Dialog aria-label={say(:rename)} on.close={on.close()}>
    <form
      edits={edit @draft}
      key={puzzle.id}
      on.submit={
        await Server.puzzles.rename(puzzle.id, form)
        await on.close()
      }
    >
      <Field label={say(:title)} value={edit @draft} dir="auto" required/>
      <footer>
        <button class="primary">{say(:save)}</button>
        <button type="button" on.click={on.close()}>{say(:cancel)}</button>
      </footer>
    </form>
  </dialog.Dialog>
}
