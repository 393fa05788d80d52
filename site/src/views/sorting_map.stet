// A drawing of how a parcel was split and regrouped. Its sizes say nothing about the figures.
import extra/zoomable { Zoomable }
import ../rules/map_layout { Point, card_height, card_width }
import ../rules/readings { TrayId }
import ../rules/sorting { Grade, Sorting }

pub type Tone = plain | emptied | current | sealed | done | flagged | wrong

// What a screen has to say about one tray.
pub data Mark { tone: Tone, detail: Text }

pub fn card_id(tray: TrayId) -> HtmlName { "tray-{tray.parcel}-{tray.tray}" }

pub view SortingMap(sorting: Sorting, number: Int, marks: [Mark]) {
  <div class="map">
    <Zoomable label="Map of {sorting.reference}">
      <Drawing sorting={sorting} number={number} marks={marks}/>
    </Zoomable>
  </div>
}

view Drawing(sorting: Sorting, number: Int, marks: [Mark]) {
  live layout = map_layout.lay_out(sorting)

  <svg
    viewBox="-4 -4 {@layout.width + 8.0} {@layout.height + 8.0}"
    style.max-width="{@layout.width + 8.0}px"
    role="group"
    aria-label="How {sorting.reference} was sorted"
  >
    for tray, placed in @layout.trays key tray {
      <path class="line" data-tone={marks[tray].tone} d={placed.path()}/>
    }
    for tray, placed in @layout.trays key tray {
      <Card
        at={placed.card}
        id={TrayId { parcel: number, tray }}
        grade={sorting.trays[tray].grade}
        mark={marks[tray]}
      />
    }
  </svg>
}

view Card(at: Point, id: TrayId, grade: Grade, mark: Mark) {
  <g
    id={card_id(id)}
    class="tray"
    data-tone={mark.tone}
    transform="translate({at.x} {at.y - card_height / 2.0})"
  >
    <rect width={card_width} height={card_height} rx="8"/>
    <path class="gem" data-color={grade.color} d="M16 9 22 16 16 23 10 16Z"/>
    <text x="28" y="20.5">
      <tspan>"{id.code()} "</tspan> if id.tray == 0 { "As issued" } else { {grade.text()} }
    </text>
    <text class="detail" x="10" y="38">{mark.detail}</text>
  </g>
}
