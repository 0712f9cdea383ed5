// The gong's rim, grooves and motionless lines, which are drawn over the painted metal.
import ./colors { color_of }
import ./gong { Gong }
import ./outlines { outline }
import ./patterns { Pattern }

const groove_radii = [0.1, 0.22, 0.35, 0.48, 0.74, 0.84]

pub view Engraving(gong: Gong) {
  live rim = outline(gong, :ring(1.0))

  for i, radius in groove_radii key i { <path class="groove" d={outline(gong, :ring(radius))}/> }
  <path class="rim-side" d={@rim} transform="translate(0 4)"/>
  <path class="rim" d={@rim}/>
  <path class="rim-glint" d={@rim} transform="translate(0 -1.5)"/>
}

// Some patterns share a line, so each one's dashes fall in the gaps of the others'.
pub view MotionlessLines(gong: Gong, featured: Pattern?) {
  for pattern in Pattern.all {
    <g
      class="lines"
      class.featured={pattern == featured}
      data-pattern={pattern.name}
      stroke={color_of(pattern)}
      stroke-dashoffset={11 * Int(pattern)}
    >
      for i, line in pattern.lines() key i { <path d={outline(gong, line)}/> }
    </g>
  }
}
