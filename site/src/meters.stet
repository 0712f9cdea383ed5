// A meter for each pattern, with the levels that the next prize needs.
import ./colors { color_of }
import ./gong { Gong }
import ./mixtures { Band, Mixture }
import ./patterns { Pattern }

pub view Meters(show_number: Int, gong: Gong, goal: Mixture?) {
  <section id="meters" aria-label="The gong's patterns">
    // A phone has the page's header out of sight, so the show is named here.
    <div class="heading">
      <h2 id="voice">{gong.voice()}</h2>
      <strong id="show">"Show {show_number}"</strong>
    </div>
    for pattern in Pattern.all {
      <Meter pattern={pattern} level={gong.level(pattern)} band={goal?.band(pattern)}/>
    }
  </section>
}

view Meter(pattern: Pattern, level: Int, band: Band?) {
  <div class="meter" data-pattern={pattern.name} style.color={color_of(pattern)}>
    <Diagram pattern={pattern}/>
    <strong>{pattern.title}</strong>
    if band is some(wanted) {
      <span class="need" class.met={wanted.has(level)}>{describe(wanted, level)}</span>
    }
    <span class="level">"{level}"</span>
    <div class="track" role="meter" aria-label={pattern.title} aria-valuenow={level}>
      <div class="fill" style.width="{level}%"></div>
      if band is some(wanted) {
        <div class="band" style.left="{wanted.low}%" style.right="{100 - wanted.high}%"></div>
      }
    </div>
  </div>
}

fn describe(band: Band, level: Int) -> Text {
  if band.has(level) { "✓ {band.in_words()}" } else { "needs {band.in_words()}" }
}

// The pattern's motionless lines, seen from above.
view Diagram(pattern: Pattern) {
  <svg viewBox="-1 -1 2 2" aria-hidden="true">
    <circle class="disc" r="1"/>
    for i, line in pattern.lines() key i {
      match line {
        :ring(radius) => <circle r={radius}/>
        :diameter(end) => <line x1={end.x} y1={end.y} x2={-end.x} y2={-end.y}/>
      }
    }
  </svg>
}
