// The gong's ropes, rim, grooves and motionless lines, which are drawn over the painted metal.
import ./colors { color_of }
import ./gong { Gong }
import ./outlines { on_metal, outline }
import ./patterns { Pattern }
import ./spot { Spot }

const groove_radii = [0.1, 0.22, 0.35, 0.48, 0.74, 0.84]

pub view Engraving(gong: Gong) {
  live rim = outline(gong, :ring(1.0))

  for i, radius in groove_radii key i { <path class="groove" d={outline(gong, :ring(radius))}/> }
  <path class="rim-side" d={@rim} transform="translate(0 4)"/>
  <path class="rim" d={@rim}/>
  <path class="rim-glint" d={@rim} transform="translate(0 -1.5)"/>
}

pub view Ropes(gong: Gong) {
  for side in [-1, 1] {
    <g transform={on_metal(gong, Spot { x: F64(side) }).translation()}>
      <path class="rope" d="M0 -14L{side * 70} -1400"/>
      <path class="rope twist" d="M0 -14L{side * 70} -1400"/>
      <ellipse class="eyelet" cy="-6" rx="6" ry="11"/>
    </g>
  }
}

// Some patterns share a line, so each one's dashes fall in the gaps of the others'.
pub view MotionlessLines(gong: Gong, featured: Pattern?) {
  live paths = Pattern.all.map(pattern => pattern.lines().map(line => outline(gong, line)).join(""))

  <path class="line-bed" d={@paths.join("")}/>
  for pattern in Pattern.all {
    <path
      class="lines"
      class.featured={pattern == featured}
      data-pattern={pattern.name}
      stroke={color_of(pattern)}
      stroke-dashoffset={11 * Int(pattern)}
      d={@paths[Int(pattern)]}
    />
  }
}
