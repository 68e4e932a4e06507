// The clerk, her ladder and her armload.
import math { pi }
import ../rules/ladder { Ladder, kick_ticks, top_speed }
import ../rules/room
import ../rules/shift { Shift }
import ../rules/shoes { Pair }
import ../rules/sway { tipping_lean }
import ./carton { Carton }
import ./drawing { floor_line, pixels }

// How far the bottom rung is above the floor.
const step_height = 16.0

pub view Rider(shift: Shift) {
  live pile = shift.shop.stock.armload.map(id => shift.shop.stock.boxes[id].pair)

  // This runs from -1 to 1, at either of which a box falls.
  live tilt = F64(shift.lean()) / F64(tipping_lean)

  <g class="ladder" transform="translate({pixels(shift.ladder.x)} 0)">
    <Frame/>
    <Wheels turn={pixels(shift.ladder.x) * 6.0}/>
    if shift.ladder.stance == :braking and shift.ladder.speed != 0 {
      <path class="skid" d="M-30 686l-22-9M-32 689h-30M30 686l22-9M32 689h30"/>
    }
    <g class="clerk" transform="translate(0 {drawing.top(shift.ladder.height) - step_height})">
      <Legs ladder={shift.ladder}/>
      <Body wind={F64(shift.ladder.speed) / F64(top_speed)}/>
      <Head facing={shift.ladder.facing} tilt={@tilt}/>
      <Armload pile={@pile} tilt={@tilt}/>
      if shift.ladder.is_shaken() { <Stars turn={F64(shift.ladder.shaken_for) / 20.0}/> }
    </g>
  </g>
}

view Frame() {
  for rung in 0..=room.top_rung + 1 {
    <rect
      class="timber"
      x="-20"
      y={drawing.top(rung * room.rung_gap) - step_height}
      width="40"
      height="5"
    />
  }
  for x in [-24, 18] {
    <rect class="timber" x={x} y="52" width="6" height="630" rx="2"/>
  }
}

view Wheels(turn: F64) {
  for i, x in [-21, 21, -21, 21] key i {
    <g
      class="wheel"
      transform="translate({x} {if i < 2 { 49.0 } else { floor_line - 7.0 }}) rotate({turn})"
    >
      <circle r="8"/>
      <path d="M-8 0H8M0-8V8"/>
    </g>
  }
}

// The rest are drawn round the middle of the rung that she's standing on.
data Foot { x: F64, y: F64 = 0.0 }

fn feet(ladder: Ladder) -> (Foot, Foot) {
  ahead = F64(ladder.facing)
  match ladder.stance {
    :sliding => (Foot { x: -24.0, y: -6.0 }, Foot { x: 24.0, y: -6.0 })
    :braking =>
      (Foot { x: 0.0 }, Foot { x: if ladder.speed < 0 { -30.0 } else { 30.0 }, y: step_height })
    :climbing => {
      lift = 20.0 * (pi * F64(ladder.height) / F64(room.rung_gap)).sin()
      (Foot { x: -8.0, y: min(lift, 0.0) }, Foot { x: 8.0, y: min(-lift, 0.0) })
    }
    :standing if ladder.is_on_bottom_rung() => {
      swing = (pi * F64(ladder.kick_wait) / F64(kick_ticks)).sin()
      (Foot { x: 8.0 * ahead }, Foot { x: -ahead * (8.0 + 34.0 * swing), y: step_height * swing })
    }
    :standing => (Foot { x: -8.0 }, Foot { x: 8.0 })
  }
}

view Legs(ladder: Ladder) {
  (one, other) = feet(ladder)

  for i, foot in [one, other] key i {
    hip = foot.x.clamp(-6.0, 6.0)
    <path
      class="leg"
      d="M{hip} -36Q{hip + 5.0 * F64(ladder.facing)} {foot.y - 18.0} {foot.x} {foot.y - 5.0}"
    />
    <ellipse class="dress" cx={foot.x + 2.0 * F64(ladder.facing)} cy={foot.y - 3.5} rx="8" ry="4"/>
  }
}

// Her skirt and her apron strings trail in the wind, which runs from -1 to 1.
view Body(wind: F64) {
  (hand_x, hand_y) = (pixels(room.hand_offset), step_height - pixels(room.hand_height))
  trail = -12.0 * wind

  <path
    class="strings"
    d="M0-56q{trail * 2.0} -10 {trail * 4.5} -4M0-56q{trail * 2.0} 8 {trail * 4.0} 8"
  />
  for layer in 0..2 {
    <path
      class={if layer == 0 { "arms-edge" } else { "arms" }}
      d="M9-72Q26-52 {hand_x} {hand_y}M-9-72Q-20-38-52-42"
    />
  }
  <path class="dress" d="M-12-75q12-6 24 0l-2 19L{22.0 + trail} -27q-22 7-44 0L-10-56z"/>
  <path class="apron" d="M-6-72H6v16L{12.0 + trail} -31q-12 4-24 0L-6-56z"/>
  <circle class="glove" cx={hand_x} cy={hand_y} r="7"/>
}

view Head(facing: Int, tilt: F64) {
  <g transform="translate(0 -78) rotate({-14.0 * tilt}) scale({facing} 1)">
    <circle class="hair" cx="-10" cy="-32" r="9"/>
    <circle class="skin" cy="-15" r="16"/>
    <path class="hair" d="M-15-8C-24-34 12-40 16-20 8-20 0-22-3-26-4-18-9-12-15-8z"/>
    <path class="features" d="M2-16v2M11-16v2"/>
    if tilt.abs() > 0.6 {
      <ellipse class="dress" cx="6" cy="-6" rx="3" ry="4"/>
    } else {
      <path class="smile" d="M2-7q4 4 9 0"/>
    }
  </g>
}

// They circle her head while she's shaken.
view Stars(turn: F64) {
  for i in 0..3 {
    angle = turn + 2.0 * pi * F64(i) / 3.0
    <path
      class="star"
      transform="translate({28.0 * angle.cos()} {-120.0 + 8.0 * angle.sin()})"
      d="M0-12l3.5 7.5 8 1-6 5.5 1.5 8-7-4-7 4 1.5-8-6-5.5 8-1z"
    />
  }
}

// The pile bends, so that each box is further out than the one below it.
view Armload(pile: List<Pair>, tilt: F64) {
  <g class="armload">
    for i, pair in pile key i {
      x = pixels(drawing.pile_offset) + tilt * F64((i + 1) * (i + 8))
      <g transform="translate({x} {-61 - 31 * i}) rotate({tilt * F64(14 + 5 * i)}) scale(0.82)">
        <rect class="outline" x="-28" y="-20" width="56" height="40" rx="3"/>
        <Carton pair={pair}/>
      </g>
    }
  </g>
}
