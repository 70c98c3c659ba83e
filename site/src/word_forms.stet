// The forms that add a word and edit one.
import calls
import editing { Draft }
import messages
import widgets/dialog
import ../../share/grid { Word, Wording }
import ../../src/words
import ./layout { Field }

table Say    | text: Literal? {
  new_answer | `New answer`
  new_clue   | `Its clue`
  answer     | `Answer`
  clue       | `Clue`
  add        | `Add the word`
  change     | `Edit a word`
  save       | `Save`
  cancel     | `Cancel`
  remove     | `Remove the word`
}

Say is translated

pub view NewWordForm(id: Str) {
  <form
    class="card new-word"
    on.submit={
      await Server.words.add(id, form)
      form.reset()
      Window.focus("new-answer")
    }
  >
    <Field
      label={say(:new_answer)}
      id="new-answer"
      name="answer"
      dir="rtl"
      lang="ar"
      autocomplete="off"
      required
    />
    <Field label={say(:new_clue)} name="clue" dir="rtl" lang="ar" autocomplete="off"/>
    <button>{say(:add)}</button>
  </form>
}

pub view WordEditor(id: Str, word: Word, on.save, on.close) {
  var draft = Draft.of(word.wording())
  live decision = calls.deciding_on(word)

  <dialog.Dialog aria-label={say(:change)} on.close={on.close()}>
    <form
      edits={edit @draft}
      key={word.id}
      on.submit={
        await Server.words.reword(id, word.id, form)
        await on.save()
      }
    >
      <h2>{say(:change)}</h2>
      <Field label={say(:answer)} value={edit @draft.answer} dir="rtl" lang="ar" required/>
      <Field label={say(:clue)} value={edit @draft.clue} dir="rtl" lang="ar" autofocus/>
      <footer>
        <button
          type="button"
          class="ghost danger"
          on.click={await Server.words.remove(id, @decision.seen)}
        >
          {say(:remove)}
        </button>
        <button type="button" class="end" on.click={on.close()}>{say(:cancel)}</button>
        <button class="primary">{say(:save)}</button>
      </footer>
    </form>
  </dialog.Dialog>
}
