// Made-up results for a small puzzle, which show a newcomer what they'd get. Nothing is saved.
import messages
import ../../share/grid { Answer, Grid, Wording }
import ../../share/results { Remark, Results, Solve }
import ../../share/solving { Entry, Mark }
import ../../share/typed_grid
import ./findings_view { Findings }
import ./layout { VisitorShell }

table Say | text: Literal? {
  title   | `An example`
  about   | `A small puzzle, and five made-up testers.`
  try_it  | `Try it with your own`
}

Say is translated

view ExampleScreen() at "/example" in VisitorShell {
  live found = example() catch _ { panic("the example is a sound grid") }

  <title>{say(:title)}</title>
  <header>
    <hgroup><h1>{say(:title)}</h1><p>{say(:about)}</p></hgroup>
    <a class="button primary" href="/">{say(:try_it)}</a>
  </header>
  <div class="stack"><Findings found={@found}/></div>
}

const rows = """
  ########س#
  ###ج#زعتر#
  #ج#ب#ي#لا#
  #بيروت##ب#
  #ي#ا#وتر##
  #لبنان#م##
  ##ح#ر##ا##
  فيروز##ناي
  """

table clue_for(answer: Str) -> Str {
  "زعتر"  => "يُدهن على المنقوشة"
  "بيروت" => "ست الدنيا"
  "وتر"   => "ضد شفع"
  "لبنان" => "قطعة سما"
  "فيروز" => "جارة القمر"
  "ناي"   => "قصبة تئنّ"
  "جبيل"  => "مدينة الحرف"
  "بحر"   => "الطويل أو الكامل"
  "جبران" => "صاحب «النبي»"
  "ارز"   => "شجر على العلم"
  "زيتون" => "ثمر يُعصر"
  "رمان"  => "ثمر الجلنار"
  "سراب"  => "آل"
  "تل"    => "صرع على الجبين"
  "لا"    => "حرف نفي"
  else    => ""
}

fn example() -> Results {
  var grid = typed_grid.read(rows, 1)
  for word in copy grid.words {
    grid = grid.reworded(word.id, Wording { answer: word.answer, clue: clue_for(word.answer) })
  }

  solves = [
    solve(grid, "هالة", "فيروز ارز+ لبنان جبران+ بيروت جبيل زعتر زيتون+ بحر وتر- لا"),
    solve(
      grid,
      "عمر",
      "زعتر بيروت زيتون+ جبران فيروز ارز لبنان جبيل تل- لا سراب=أسرة+",
      note: "ظننت أن «آل» تعني العائلة.",
    ),
    solve(
      grid,
      "ندى",
      "بيروت فيروز جبيل+ جبران لبنان ارز+ زعتر زيتون ناي رمان وتر بحر سراب- تل لا+",
    ),
    solve(
      grid,
      "زياد",
      "زعتر فيروز جبران بيروت زيتون+ لبنان ارز+ جبيل وتر تل- لا",
      note: "الزاوية السفلى بلا مدخل.",
    ),
    solve(grid, "مايا", "فيروز بيروت زعتر ارز جبران لبنان بحر زيتون لا ناي=عود"),
  ]

  Results { grid, solves, set_aside: [] }
}

// `order` lists a tester's answers. A wrong one follows the right one and an equals sign. A plus at
// the end is "Knew it", and a minus is "Letters only".
fn solve(grid: Grid, name: Str, order: Str, note: Str = "") -> Solve {
  entries = order.words().list().map(line => {
    (spelling, mark) = cut_mark(line)
    (answer, wrong) = spelling.cut('=')
    word = grid.words.first_where(it => it.answer == answer) else panic("it's in the example")
    Entry { word_id: word.id, written: wrong else answer, mark }
  })

  Solve(Remark { tester_id: name, name, note }, grid, entries)
}

fn cut_mark(line: Str) -> (Str, Mark?) {
  if line.strip_suffix("+") is some(rest) { return (rest, :knew_it) }
  if line.strip_suffix("-") is some(rest) { return (rest, :letters_only) }
  (line, none)
}
