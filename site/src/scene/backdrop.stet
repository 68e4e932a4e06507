// The parts of the shop that never change.
import ../rules/room
import ../rules/shoes { Style }
import ./drawing { floor_line, pixels }

pub view Backdrop() {
  <defs>
    <pattern id="wallpaper" width="36" height="48" patternUnits="userSpaceOnUse">
      <rect width="36" height="48" fill="#1f4a44"/>
      <path d="M0 0v48M36 0v48M18 17l5 7-5 7-5-7z" fill="none" stroke="#2a5c53" stroke-width="2"/>
    </pattern>
    <pattern
      id="tiles"
      width="80"
      height="34"
      y={floor_line}
      patternUnits="userSpaceOnUse"
      patternTransform="skewX(-35)"
    >
      <rect width="80" height="34" fill="#c9b78f"/>
      <path d="M0 0h40v17h40v17H40V17H0z" fill="#3d4a42"/>
    </pattern>
  </defs>

  // The wall and the floor run on past the drawing's edges, to fill a window of any shape.
  <rect x="-1280" y="-500" width="4000" height="1070" fill="url(#wallpaper)"/>
  <rect x="-1280" y="570" width="4000" height="120" fill="#173833"/>
  <rect x="-1280" y="566" width="4000" height="6" class="wood"/>
  <rect x="-1280" y={floor_line} width="4000" height="550" fill="url(#tiles)"/>
  <rect x="322" y="6" width="1096" height="684" rx="6" class="wood"/>
  for style in Style.all { <Bay style={style}/> }
  <Rail/>
  <Rug/>
}

view Bay(style: Style) {
  <g
    class="style-{style.name}"
    transform="translate({pixels(room.wall_left + Int(style) * room.bay_width)} 0)"
  >
    <rect x="8" y="14" width="164" height="32" rx="4" class="sign"/>
    <text x="90" y="36" class="sign-words">"{style.label} ${style.price}"</text>
    <rect x="1.5" y="66" width="177" height="480" fill="#24150e"/>
    for row in 0..room.rows {
      <rect y={drawing.top(room.slot_center(row).y) + 19.0} width="180" height="5" fill="#8a5a36"/>
    }
    for y in [558, 620] {
      <rect x="10" y={y} width="160" height="52" rx="3" class="drawer"/>
      <path d="M78 {y + 29}a12 9 0 0 1 24 0z" fill="#8f6c35"/>
    }
    <rect y="680" width="180" height="10" fill="#2e1b11"/>
  </g>
}

view Rail() {
  (left, right) = (pixels(room.left_bumper) - 34.0, pixels(room.right_bumper) + 34.0)

  <path d="M{left} 58H{right}" class="rail"/>
  for x in [left, right] key x.to_fixed(0) {
    <rect x={x - 6.0} y="42" width="12" height="24" rx="4" fill="#c8452f"/>
  }
}

view Rug() {
  end = pixels(room.rug_end)

  <path d="M256 690H{end}l14 42H242z" fill="#a12f2a"/>
  <path d="M261 695H{end - 5.0}l11 32H250z" class="rug-border"/>
  <text x={(256.0 + end) / 2.0} y="717" class="rug-words">"Stop to sell"</text>
}
