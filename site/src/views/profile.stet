// The run as seen from the side: the ground, the rods, and the level's lines of sight.
import ../rules/drawing { Spot, Stand, Station }
import ../rules/points { Point }
import ../rules/run { Run }
import ../rules/units { Precision, Units }

// A small window gets a narrower drawing, and not a shrunken one, so that its labels can be read.
// From 896 pixels, run_screen.css puts the recorder beside it.
fn fitting_width() -> F64 {
  window = Window.size().0
  room = if window >= 896 { window - 430 } else { window - 24 }
  F64(room.clamp(340, 840))
}

pub view Profile(run: Run, points: List<Point>) {
  var width = fitting_width()
  live drawn = drawing.lay_out(run, points, @width)

  task follow_window {
    loop {
      await Window.wait_for(["resize"])
      @width = fitting_width()
    }
  }

  <svg
    class="profile"
    viewBox="0 0 {@width} {drawing.height}"
    role="img"
    aria-label="The route from the side, with its heights exaggerated"
  >
    <Ground stations={@drawn.stations} width={@width}/>
    for line in @drawn.grid {
      <g class="grid-line" transform="translate(0 {line.y})">
        <line x2={@width}/>
        <text x="8" y="-4">"{line.height / 1000} {run.plan.units.symbol}"</text>
      </g>
    }
    for i, stand in @drawn.stands key i { <Level stand={stand}/> }
    for station in @drawn.stations {
      if station.has_label {
        <Label
          at={station.at}
          point={points[station.number]}
          units={run.plan.units}
          precision={run.plan.precision}
        />
      }
    }
  </svg>
}

view Ground(stations: List<Station>, width: F64) {
  line = stations.map(station => "{station.at.x.to_fixed(1)},{station.at.y.to_fixed(1)}").join(" ")
  (first, last) = (stations[0].at, stations[stations.size - 1].at)

  <polygon
    class="earth"
    points="0,{drawing.height} 0,{first.y} {line} {width},{last.y} {width},{drawing.height}"
  />
  <polyline class="route" points={line}/>
}

view Level(stand: Stand) {
  eye = stand.eye

  <line class="sight back" x1={stand.back.x} x2={eye.x} y1={eye.y} y2={eye.y}/>
  if stand.fore is some(fore) {
    <line class="sight fore" x1={eye.x} x2={fore.x} y1={eye.y} y2={eye.y}/>

    // On a long run, a setup has room for nothing but its lines of sight.
    if fore.x - stand.back.x < 26.0 { return }
    <Rod foot={fore} sight_y={eye.y}/>
  }
  <Rod foot={stand.back} sight_y={eye.y}/>

  legs = stand.ground_y - eye.y + 1.0

  <g transform="translate({eye.x} {eye.y})">
    <path class="tripod" d="M-9 {legs}L0 3L9 {legs}M0 3V{legs}"/>
    <rect class="telescope" x="-9" y="-4" width="18" height="8" rx="2"/>
  </g>
}

view Rod(foot: Spot, sight_y: F64) {
  <line class="rod" x1={foot.x} x2={foot.x} y1={foot.y} y2={sight_y - 14.0}/>
  <line class="rod-bands" x1={foot.x} x2={foot.x} y1={foot.y} y2={sight_y - 13.0}/>
}

view Label(at: Spot, point: Point, units: Units, precision: Precision) {
  <g class="station" transform="translate({at.x} {drawing.bottom})">
    <line y1={at.y - drawing.bottom} y2="10"/>
    <path d="M0 {at.y - drawing.bottom}l5 8h-10z"/>
    <text y="23">{shortened(point.name)}</text>
    if point.adjusted is some(adjusted) {
      <text class="figure final" y="37">
        {units.height().at(precision).number(adjusted.height)}
      </text>
    } else {
      <text class="figure" y="37">{units.height().number(point.height)}</text>
    }
  </g>
}

fn shortened(name: Str) -> Text {
  if name.char_count() <= 11 { name } else { "{name.first_chars(10)}…" }
}
