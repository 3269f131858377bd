// A chart of the island, with a thread between the two beds of each undecided pair.
import ../island/geography { Point }
import ../rules/forms { District }
import ../rules/people { Side }
import ../rules/tally { Tally }
import ../state/card
import ../state/sheet
import ../state/work

const outlines = District.all.map(
  district => geography.outline(district).map(point => "{point.x},{point.y}").join(" ")
)

pub view Chart() {
  live figures = District.all.map(district => tally_in(district))
  live pins = card.pair.map(pair => geography.pins(work.forms[pair.a], work.forms[pair.b]))

  <figure class="chart">
    <svg viewBox="0 0 420 260" role="group" aria-label="Map of Orrasay">
      <g class="shallows">
        for outline in outlines { <polygon points={outline}/> }
      </g>
      for district in District.all {
        <Land district={district} figures={@figures[Int(district)]}/>
      }
      for pair in work.review.undecided key (pair.a, pair.b) {
        <Thread a={spot(pair.a)} b={spot(pair.b)} class="thread"/>
      }
      if @pins is some((a, b)) { <Thread a={a} b={b} class="current"/> }
      for district in District.all {
        <Label district={district} figures={@figures[Int(district)]}/>
      }
      if @pins is some((a, b)) { <Pin side={:a} at={a}/><Pin side={:b} at={b}/> }
    </svg>
    <figcaption>"Each thread is an undecided pair. Click a district to filter."</figcaption>
  </figure>
}

view Land(district: District, figures: Tally) {
  <polygon
    class="land"
    points={outlines[Int(district)]}
    style.--doubt="{min(figures.could_fall, 50)}%"
    role="button"
    tabindex="0"
    aria-label="Show {district.label}"
    aria-pressed={sheet.is_showing_only(district)}
    on.click={sheet.toggle_district(district)}
    on.keydown.enter={sheet.toggle_district(district)}
    on.keydown.space.prevent={sheet.toggle_district(district)}
  />
}

view Label(district: District, figures: Tally) {
  at = geography.middle(district)

  <g class="label">
    <text class="name" x={at.x} y={at.y - 2}>{district.label}</text>
    <text class="count" x={at.x} y={at.y + 11}>
      if figures.could_fall > 0 { "{figures.counted - figures.could_fall} to " }
      "{figures.counted}"
    </text>
  </g>
}

view Thread(a: Point, b: Point, ...g) {
  // This can be above the top of the chart, so it isn't a Point.
  (bow_x, bow_y) = ((a.x + b.x) / 2, (a.y + b.y) / 2 - (a.x - b.x).abs() / 4)
  <g ...>
    <path d="M{a.x} {a.y} Q{bow_x} {bow_y} {b.x} {b.y}"/>
    <circle cx={a.x} cy={a.y} r="1.3"/>
    <circle cx={b.x} cy={b.y} r="1.3"/>
  </g>
}

view Pin(side: Side, at: Point) {
  <g class="pin">
    <circle cx={at.x} cy={at.y} r={geography.pin_reach - 1}/>
    <text x={at.x} y={at.y + 3}>{side.letter}</text>
  </g>
}

fn spot(row: Size) -> Point {
  geography.spot(work.forms[row].district, work.forms[row].household)
}

fn tally_in(district: District) -> Tally {
  work.tally_of(work.every_row.filter(row => work.forms[row].district == district))
}
