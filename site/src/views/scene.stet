// A picture of the bench at each step of a tray's routine.
import ../rules/routine { Step }
import ../rules/sorting { Color }
import ../rules/weighing { Weighing }

// What there is to read in practice. A real bench's picture has none, and only shows what to do.
pub data Props { contents: Weighing, seal: Text }

fn Props.description(self, step: Step) -> Text {
  match step {
    :zero => "The empty scale shows 0.00 ct."
    :weigh => "The scale shows {@contents.weight_text()}."
    :count(_) => "The pad has {(@contents.stones / 5).with_noun("row", "rows")} of five, and {@contents.stones % 5} over."
    :seal(_) => "The seal's number is {@seal}."
  }
}

// Rough stones are worn octahedra and cubes. Each of these has an outline and then its edges.
const shapes: [(Str, Str)] = [
  ("M0-11 10-2 8 3 1 11-9 3-10-2Z", "M0-11 2 1 1 11M-10-2 2 1 10-2"),
  ("M-6-9 5-10 11 0 5 9-6 9-10 0Z", "M-6-9-1-1 11 0M-1-1-6 9"),
  ("M-1-11 3-10 11 6 8 9-8 9-11 5Z", "M-1-11 0 2 11 6M0 2-8 9"),
]

pub view Scene(step: Step, color: Color, props: Props?) {
  live stones: Int? = props?.contents.stones
  live heap = @stones else 12

  <svg
    class="scene"
    viewBox="0 0 400 160"
    data-color={color}
    role="img"
    aria-hidden={props is none}
    aria-label={props?.description(step)}
  >
    match step {
      :zero => <BenchScale display="0.00 ct" stones={0}/>
      :weigh => <BenchScale display={props?.contents.weight_text() else "–.–– ct"} stones={@heap}/>
      :count(_) => <Pad stones={@stones}/>
      :seal(_) => <SealedTray seal={props?.seal else ""} stones={@heap}/>
    }
  </svg>
}

view Stone(number: Int, x: Int, y: Int) {
  (outline, edges) = shapes[number % shapes.size]

  <g class="stone" transform="translate({x} {y}) rotate({number * 47})">
    <path d={outline}/>
    <path class="edges" d={edges}/>
  </g>
}

// The stones pile up from the middle, in rows of seven.
view Heap(stones: Int, floor: Int) {
  for number in reverse 0..stones {
    (row, place) = (number / 7, number % 7)
    side = if place % 2 == 0 { -1 } else { 1 }
    <Stone
      number={number}
      x={200 + side * ((place + 1) / 2) * (17 - 3 * row)}
      y={floor - 10 - 10 * row}
    />
  }
}

view BenchScale(display: Str, stones: Int) {
  <rect class="glass" x="112" y="12" width="176" height="82" rx="6"/>
  <Heap stones={stones} floor={74}/>
  <path class="steel" d="M192 78h16v16h-16ZM128 68h144q-8 14-28 14h-88q-20 0-28-14Z"/>
  <path class="casing" d="M108 92h184l14 48q1 8-7 8h-198q-8 0-7-8Z"/>
  <rect class="screen" x="140" y="103" width="120" height="34" rx="4"/>
  <text class="display" x="251" y="127">{display}</text>
  <circle class="steel" cx="122" cy="120" r="7"/>
  <circle class="steel" cx="278" cy="120" r="7"/>
}

// With no stones of its own the pad has just one row's outline, so that it suggests no count.
view Pad(stones: Int?) {
  <rect class="casing" x="30" y="16" width="340" height="128" rx="3"/>
  if stones is some(count) {
    for number in 0..count {
      <Stone
        number={number}
        x={120 + number % 5 * 40}
        y={94 - count.ceil_div(5) * 14 + number / 5 * 28}
      />
    }
  } else {
    <g class="guide">
      for number in 0..5 { <Stone number={number} x={120 + number * 40} y={80}/> }
    </g>
  }
  <path class="steel" d="M352 30l4 2-26 98 17-82-30 78Z"/>
}

view SealedTray(seal: Str, stones: Int) {
  <rect class="glass" x="110" y="44" width="180" height="94" rx="8"/>
  <Heap stones={stones} floor={135}/>
  <rect class="steel" x="104" y="28" width="192" height="18" rx="5"/>
  <rect class="seal" x="150" y="24" width="100" height="54" rx="4"/>
  <path class="stripe" d="M150 38h100"/>
  <text class="number" x="200" y="64">{seal}</text>
}
