// The valley, with a dot for each person at their shelter and an arrow for each route of transfers.
import ../desk
import ../rules/places { District, Shelter }
import ../rules/transfers { Route }

data Point { x: F64, y: F64 }

table site_of(shelter: Shelter) -> Point {
  :school  => Point { x: 120.0, y: 118.0 }
  :arena   => Point { x: 450.0, y: 42.0 }
  :library => Point { x: 780.0, y: 114.0 }
  :hall    => Point { x: 290.0, y: 345.0 }
  :clinic  => Point { x: 690.0, y: 350.0 }
}

table center_of(district: District) -> Point {
  :millrace    => Point { x: 90.0, y: 268.0 }
  :willow_bank => Point { x: 250.0, y: 205.0 }
  :old_wharf   => Point { x: 480.0, y: 268.0 }
  :ferry_end   => Point { x: 650.0, y: 202.0 }
  :tannery_row => Point { x: 825.0, y: 252.0 }
}

const radius = 42.0

// A shelter's circle has room for this many dots. Its label always has the whole number.
const most_dots = 40

pub view ValleyMap(routes: [Route]) {
  <svg
    class="map"
    viewBox="0 -40 900 480"
    role="img"
    aria-label="Map of the shelters. The lists below give the same figures."
  >
    <defs>
      <marker
        id="arrowhead"
        viewBox="0 0 10 10"
        refX="6"
        refY="5"
        markerWidth="13"
        markerHeight="13"
        markerUnits="userSpaceOnUse"
        orient="auto"
      >
        <path d="M0 0L10 5L0 10Z"/>
      </marker>
    </defs>
    <Terrain/>
    for route in routes key (route.from, route.to) { <Arrow route={route}/> }
    for shelter in Shelter.all { <Site shelter={shelter}/> }
  </svg>
}

view Terrain() {
  <path class="hill" d="M0 -40H900V150C780 185 700 135 570 160S330 135 220 165S70 175 0 160Z"/>
  <path class="hill" d="M0 440H900V305C790 280 700 290 560 312S330 275 200 305S60 320 0 315Z"/>
  <path
    class="flood"
    d="M0 195C110 205 170 172 280 180S450 212 560 186S780 180 900 196V274C790 284 720 250 600 278S420 284 310 262S110 300 0 286Z"
  />
  <path class="river" d="M-10 236C110 250 190 226 290 228S440 252 560 236S780 220 910 228"/>
  for district in District.all {
    at = center_of(district)
    <text class="district" x={at.x} y={at.y}>{district.label}</text>
  }
}

view Site(shelter: Shelter) {
  live residents = desk.people.filter(person => person.stay.shelter == shelter)

  at = site_of(shelter)

  <g class="site" data-shelter={shelter}>
    <circle class="ground" cx={at.x} cy={at.y} r={radius}/>
    for i, person in @residents if i < most_dots {
      dot = seat(at, i, min(@residents.size, most_dots))
      <circle
        class="resident"
        class.young={person.may_be_child()}
        cx={dot.x}
        cy={dot.y}
        r={if @residents.size > 12 { 3.5 } else { 6.0 }}
      />
    }
    <text x={at.x} y={if at.y < 220.0 { at.y - radius - 12.0 } else { at.y + radius + 24.0 }}>
      "{shelter.label} · {@residents.size}"
    </text>
  </g>
}

// The dots spiral out as a sunflower's seeds do, which spaces any number of them evenly.
fn seat(center: Point, index: Int, count: Int) -> Point {
  golden_angle = 2.39996
  distance = (radius - 9.0) * ((F64(index) + 0.5) / F64(max(count, 9))).sqrt()
  angle = F64(index) * golden_angle
  Point { x: center.x + distance * angle.cos(), y: center.y + distance * angle.sin() }
}

// An arrow bends to one side of its way, so that the route back doesn't lie on top of it.
view Arrow(route: Route) {
  (from, to) = (site_of(route.from), site_of(route.to))
  halfway = Point { x: (from.x + to.x) / 2.0, y: (from.y + to.y) / 2.0 }
  bend =
    toward(halfway, Point { x: halfway.x - (to.y - from.y), y: halfway.y + (to.x - from.x) }, 34.0)
  (start, end) = (toward(from, bend, radius + 4.0), toward(to, bend, radius + 10.0))
  middle = Point {
    x: (start.x + 2.0 * bend.x + end.x) / 4.0,
    y: (start.y + 2.0 * bend.y + end.y) / 4.0,
  }

  <g class="route" data-from={route.from} data-to={route.to}>
    <path d="M{start.x} {start.y}Q{bend.x} {bend.y} {end.x} {end.y}" marker-end="url(#arrowhead)"/>
    <circle cx={middle.x} cy={middle.y} r="11"/>
    <text x={middle.x} y={middle.y + 4.5}>"{route.count}"</text>
  </g>
}

fn toward(from: Point, to: Point, distance: F64) -> Point {
  (dx, dy) = (to.x - from.x, to.y - from.y)
  scale = distance / (dx * dx + dy * dy).sqrt()
  Point { x: from.x + dx * scale, y: from.y + dy * scale }
}
