// The view through the telescope that the keyed readings describe. The outer wires set its scale,
// so a wrong middle reading is seen to miss the crosshair.
import ../rules/entry { Entry }
import ../rules/sight { max_reading }

// The outer wires are this far apart in the picture.
const wire_span = 84.0

// This stands in until a second wire gives the scale.
const usual_interval = 400

// The reading at the crosshair, and how much of the rod is between the outer wires.
data Aim { center: F64, interval: Int = usual_interval }

fn aim_of(keyed: Entry) -> Aim? {
  upper = try keyed.reading(:upper)
  interval = match (keyed.reading(:middle), keyed.reading(:lower)) {
    (_, some(lower)) if lower < upper => upper - lower
    (some(middle), _) if middle < upper => 2 * (upper - middle)
    else => usual_interval
  }

  Aim { center: F64(upper) - F64(interval) / 2.0, interval }
}

fn Aim.y(self, reading: Int) -> F64 { (@center - F64(reading)) * wire_span / F64(@interval) }

pub view Scope(keyed: Entry, max_gap: Int) {
  aim = aim_of(keyed)

  <svg class="scope" viewBox="-70 -70 140 140" aria-hidden="true">
    <g class="rod" class.blurred={aim is none}><Rod aim={aim else Aim { center: 1500.0 }}/></g>
    <path
      class="reticle"
      d="M-70 0h140M0 -70v140M-34 {-wire_span / 2.0}h68M-34 {wire_span / 2.0}h68"
    />
    if aim is some(it) and keyed.readings() is some((upper, middle, lower)) {
      y = it.y(middle).clamp(-56.0, 56.0)
      <path
        class="middle"
        class.astray={(upper + lower - 2 * middle).abs() > max_gap}
        transform="translate(0 {y.to_fixed(1)})"
        d="M-42 -5l9 5l-9 5zM42 -5l-9 5l9 5zM-33 0h66"
      />
    }
  </svg>
}

// The rod is painted in numbered blocks. Their size is chosen so that only a few are in view.
view Rod(aim: Aim) {
  block = [10, 50, 100, 200, 500, 2000].first_where(size => 7 * size >= aim.interval) else 20_000
  center = aim.center.to_int_clamped(0, max_reading)
  (first, last) = (max(center - aim.interval, 0) / block, (center + aim.interval) / block)

  <rect class="face" x="-27" y="-70" width="54" height={min(aim.y(0) + 70.0, 140.0)}/>
  for count in first..=last {
    foot = aim.y(count * block)
    mark = (foot - aim.y((count + 1) * block)) / 10.0
    <g class="block" class.odd={count * block / 1000 % 2 == 1} transform="translate(0 {foot})">
      <path
        transform="scale(1 {-mark})"
        d="M2 0h23v5h-23v-1h14v-1h-14v-1h14v-1h-14zM2 6h14v1h-14zM2 8h14v1h-14z"
      />
      <text x="-2" font-size={if block < 100 or center >= 9000 { "11" } else { "15" }}>
        {(F64(count * block) / 1000.0).to_fixed(if block < 100 { 2 } else { 1 })}
      </text>
    </g>
  }
}
