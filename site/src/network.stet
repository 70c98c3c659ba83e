// Draws the words as a network.
import messages
import extra/zoomable { Zoomable }
import ../../share/arabic
import ../../share/grid { Grid }
import ./marks { RewriteSign }
import ./picture { Link, Node, Picture }
import ./placement { Plan, Spot, box_height }
import ./verdicts { verdict_name }

table Say                           | text: Literal? {
  network                           | `The network of words`
  not_reached                       | `Not reached yet`
  to_rewrite(word: Text)            | `{word}, with a clue to rewrite`
  helped(giver: Text, taker: Text)  | `{giver} helped with {taker}`
  mutual(giver: Text, taker: Text)  | `{giver} and {taker} helped each other equally`
  no_help(giver: Text, taker: Text) | `No help between {giver} and {taker}`
}

Say is translated

// The distance from one of a word's small squares to the next.
const pip_step = 9.0

// Text isn't measured, so a word's box allows an average width for each letter, and some padding
// that its two sides share. A letter is wider than `pip_step`, so the small squares fit too.
const letter_width = 11.0
const box_padding = 34.0

fn plan_for(grid: Grid, positions: Map<Int, Int>, is_upright: Bool) -> Plan {
  placement.plan(
    grid.words.map(word => box_padding + letter_width * F64(arabic.length(word.answer))),
    grid.crossings.map(it => (positions[it.first], positions[it.second])),
    is_upright,
  )
}

// `selected` is a word's id. The rest of the network fades, apart from the words that cross it.
pub view Network(grid: Grid, picture: Picture, edit selected: Int?) {
  live positions = Map.of(List.filled_by(grid.words.size, i => i), i => (grid.words[i].id, Int(i)))
  var is_narrow = Window.matches_media("(max-width: 600px)")
  live plan = plan_for(grid, @positions, @is_narrow)
  live near = if @selected is some(id) { grid.neighbors(id) + [id] } else { [] }

  <Zoomable label={say(:network)} class="paper">
    <svg
      class="network"
      class.dense={picture.links.size > 30}
      class.has-selection={@selected is not none}
      viewBox="0 0 {@plan.width} {@plan.height}"
    >
      <marker
        id="arrow"
        viewBox="0 0 10 10"
        refX="8"
        refY="5"
        markerWidth="13"
        markerHeight="13"
        markerUnits="userSpaceOnUse"
        orient="auto-start-reverse"
      >
        <path d="M0 0.5 10 5 0 9.5z"/>
      </marker>
      for i, link in picture.links key i {
        (from, to) = (@positions[link.giver], @positions[link.taker])
        <Arrow
          link={link}
          from={@plan.spots[from]}
          to={@plan.spots[to]}
          label={describe(link, grid.words[from].answer, grid.words[to].answer)}
          is_near={@selected == link.giver or @selected == link.taker}
        />
      }
      for i, node in picture.nodes key node.word.id {
        id = node.word.id
        <WordBox
          node={node}
          spot={@plan.spots[i]}
          is_selected={@selected == id}
          is_near={@near.has(id)}
          on.press={@selected = if @selected == id { none } else { id }}
        />
      }
    </svg>
  </Zoomable>
}

fn describe(link: Link, giver: Str, taker: Str) -> Text {
  if link.share == 0.0 { return say(:no_help(giver, taker)) }
  say(if link.is_mutual { :mutual(giver, taker) } else { :helped(giver, taker) })
}

view Arrow(link: Link, from: Spot, to: Spot, label: Str, is_near: Bool) {
  (start, end) = (from.edge_toward(to), to.edge_toward(from))

  <line
    role="img"
    aria-label={label}
    class.near={is_near}
    class.helped={link.share > 0.0}
    class.mutual={link.is_mutual}
    x1={start.0}
    y1={start.1}
    x2={end.0}
    y2={end.1}
    stroke-width={1.0 + 2.2 * link.share}
  />
}

view WordBox(node: Node, spot: Spot, is_selected: Bool, is_near: Bool, on.press) {
  live length = arabic.length(node.word.answer)
  live label = "{node.word.answer}: {node.verdict.map(verdict_name) else say(:not_reached)}"

  <g
    class="word {node.verdict?.name else "waiting"}"
    class.near={is_near}
    transform="translate({spot.x} {spot.y})"
    role="button"
    tabindex="0"
    aria-label={if node.needs_rewriting { say(:to_rewrite(@label)) } else { @label }}
    aria-pressed={is_selected}
    on.click={on.press()}
    on.keydown.enter={on.press()}
    on.keydown.space.prevent={on.press()}
  >
    <rect
      class="box"
      x={-spot.width / 2.0}
      y={-box_height / 2.0}
      width={spot.width}
      height={box_height}
      rx="7"
    />
    <text y="1" lang="ar">{node.word.answer}</text>
    for i in 0..@length {
      <rect
        class="pip"
        class.had={i < node.letters}
        x={(F64(@length) / 2.0 - F64(i + 1)) * pip_step + 1.5}
        y="11"
        width="6"
        height="6"
      />
    }
    if node.needs_rewriting {
      <g transform="translate({spot.width / 2.0 - 2.0} {2.0 - box_height / 2.0})"><RewriteSign/></g>
    }
    if node.step is some(step) {
      <g class="step" transform="translate({spot.width / 2.0 - 2.0} {2.0 - box_height / 2.0})">
        <circle r="11"/>
        <text y="4">"{step}"</text>
      </g>
    }
  </g>
}
