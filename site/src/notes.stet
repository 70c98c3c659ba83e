// The notes that testers handed in, including those with a report that's set aside.
import avatar { Avatar }
import messages
import ../../share/results { Results }
import ../../share/visible

table Say | text: Literal? {
  notes   | `What the testers said`
}

Say is translated

pub view Notes(found: Results) {
  everyone = found.solves.map(it => it.remark) + found.set_aside
  remarks = everyone.filter(it => not visible.is_blank(it.note))

  if remarks.is_empty() { return }

  <h2>{say(:notes)}</h2>
  <ul class="list notes">
    for remark in remarks {
      <li>
        <Avatar name={remark.name}/>
        <div><bdi>{remark.note}</bdi><small><bdi>{remark.name}</bdi></small></div>
      </li>
    }
  </ul>
}
