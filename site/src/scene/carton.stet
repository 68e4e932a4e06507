// A shoe box, and the picture on its end.
import ../rules/shoes { Pair, Style }

// Each outline fits in 30 by 20.
table outline(style: Style) -> Literal {
  :slippers => "M1 18v-3h12c1-7 10-7 14-2 2 2 2 5 0 5zM20 3a3 3 0 1 0 .1 0z"
  :sneakers => "M2 14V3l4 1 4-2c2 5 7 7 13 8 4 1 5 2 5 4zM2 15.2h26.5V18H2z"
  :loafers  => "M2 8c4 2 8 2 11 0l2-2c3 4 8 5 12 6 3 1 3 5 0 5H14l-5-1v2H2z"
  :sandals  => "M1 15h28v3H1zM3 15V5h3l10 10h-3.5l-7-7v7zM17 15c0-7 10-7 10 0h-2.5c0-4-5-4-5 0z"
  :heels    => "M4 1c3 3 7 9 13 11 4 1 9 2 11 6H16c-3-2-5-7-9-9L6 18H4L3 8C2 5 3 3 4 1z"
  :boots    => "M6 0h10l-.5 9c3 3 8 3 10 6 1 1 1 3-1 3H15l-4-1v2H5.5l1-9z"
}

pub view ShoeIcon(style: Style) {
  <svg class="shoe-icon" viewBox="0 0 30 20" aria-hidden="true"><path d={outline(style)}/></svg>
}

// The box is 54 by 38, round its origin.
pub view Carton(pair: Pair) {
  <g class="carton style-{pair.style.name}">
    <rect class="side" x="-26" y="-17" width="52" height="36" rx="2"/>
    <rect class="lid" x="-27.5" y="-19" width="55" height="9" rx="2"/>
    <path class="shoe" d={outline(pair.style)} transform="translate(-24 -4) scale(0.8)"/>
    // The longest sizes are squeezed, in case the device has no narrow font.
    size = pair.size_label()
    <text
      x="12.5"
      y="9.5"
      textLength={if size.char_count() > 2 { 22 }}
      lengthAdjust="spacingAndGlyphs"
    >
      {size}
    </text>
  </g>
}
