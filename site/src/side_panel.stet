// The panel beside the network. It has the word that's selected, or else the shortlists.
import messages
import ../../share/results { WordResult }
import ./layout
import ./shortlists { Shortlists }
import ./word_detail

table Say  | text: Literal? {
  show_all | `Show every word`
}

Say is translated

// `selected` is a word's id, and `detail` draws that word's WordDetail.
pub view SidePanel(words: [WordResult], edit selected: Int?, detail: view(WordResult)) {
  // A word takes the place of the shortlists, which can be far taller than it is.
  action open(word_id: Int) {
    restart if running

    @selected = word_id
    await layout.bring_into_view(word_detail.heading_id)
  }

  <aside class="card stack" tabindex="-1">
    if words.first_where(it => it.word.id == @selected) is some(chosen) {
      detail(chosen)
      <button class="small" on.click={@selected = none}>{say(:show_all)}</button>
    } else {
      <Shortlists words={words} on.select={open(value)}/>
    }
  </aside>
}
