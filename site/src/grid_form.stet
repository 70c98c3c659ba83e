// Fills an empty draft from its typed grid.
import messages
import ../../src/words

table Say   | text: Literal? {
  heading   | `Start from the filled grid`
  label     | `The grid`
  how       | `Type or paste it a row to a line, with # for each square that has no letter. The answers and their crossings are found for you.`
  otherwise | `Or add the words one at a time, below.`
  read      | `Find the words`
}

Say is translated

pub view GridForm(id: Str) {
  <form class="card columns" on.submit={await Server.words.read_grid(id, form)}>
    <div class="stack">
      <h2>{say(:heading)}</h2>
      <p>{say(:how)}</p>
      <p class="muted">{say(:otherwise)}</p>
    </div>
    <div class="stack">
      <textarea
        name="rows"
        aria-label={say(:label)}
        dir="rtl"
        lang="ar"
        placeholder="بحر\nي#م\nت#ل"
        spellcheck="false"
        required
      ></textarea>
      <button class="primary">{say(:read)}</button>
    </div>
  </form>
}
