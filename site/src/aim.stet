// The aids that are drawn on the gong: where to land, where she would land, and what that would do.
import ./camera
import ./colors { color_of }
import ./game { Game, Landing }
import ./gong { Gong }
import ./outlines { on_metal }
import ./patterns { Pattern }
import ./spot { Spot }
import ./tag_row

// This is the query of the Phone layout, and has to match the one in layouts.css.
const phone_layout = "(max-width: 600px), (max-height: 500px)"

var tag_scale = 1.0

task fit_tags_to_window {
  loop {
    @tag_scale = if Window.matches_media(phone_layout) { tag_row.phone_scale } else { 1.0 }
    await Window.wait_for(["resize"])
  }
}

pub view Marks(gong: Gong, spots: [Spot], pattern: Pattern?) {
  <g stroke={if pattern is some(marked) { color_of(marked) } else { "white" }}>
    for i, spot in spots key i {
      <g class="mark" transform={on_metal(gong, spot).translation()}>
        <path class="mark-shadow" d="M-22 -10L22 10M22 -10L-22 10"/>
        <path d="M-22 -10L22 10M22 -10L-22 10"/>
      </g>
    }
  </g>
}

pub view Shadow(game: Game) {
  ground = on_metal(game.gong, game.flea.spot)
  feet = camera.project(game.flea.spot, lift: game.flea.height)

  <g id="shadow" transform={ground.translation()}>
    <line class="plumb" y2={feet.y - ground.y}/>
    <ellipse class="shadow" rx="17" ry="7"/>
  </g>
}

// A tag for each pattern that a dive would reach. The featured one has a tag even on its own line.
pub view Forecast(landing: Landing, gong: Gong, featured: Pattern?) {
  shown =
    Pattern.all.filter(pattern => pattern == featured or not pattern.is_motionless_at(landing.spot))
  half_width = F64(shown.size) * tag_row.spacing / 2.0
  at = tag_row.place(gong, landing.spot, shown.size, @tag_scale)

  <g class="tags" transform="{at.translation()} scale({@tag_scale})">
    for i, pattern in shown key pattern {
      <g transform="translate({(F64(i) + 0.5) * tag_row.spacing - half_width} 0)">
        <Tag pattern={pattern} landing={landing} is_featured={pattern == featured}/>
      </g>
    }
  </g>
}

view Tag(pattern: Pattern, landing: Landing, is_featured: Bool) {
  change = landing.change(pattern)

  <g
    class="tag"
    class.feeds={change > 0}
    class.featured={is_featured}
    data-pattern={pattern.name}
    style.color={color_of(pattern)}
  >
    <rect x="-28" width="56" height="40" rx="9"/>
    <text class="change" y="19">
      if pattern.is_motionless_at(landing.spot) { "still" } else { "{with_arrow(change)}" }
    </text>
    <text class="name" y="33">{pattern.title}</text>
  </g>
}

fn with_arrow(change: Int) -> Text {
  if change > 0 { "▲{change}" } else if change < 0 { "▼{-change}" } else { "0" }
}

// A flash where she landed, and what her dive did to each pattern.
pub view Splash(landing: Landing, gong: Gong) {
  changed = Pattern.all.filter(pattern => landing.was_dive and landing.change(pattern) != 0)
  side = if landing.spot.x > 0.6 { -62 } else { 62 }

  <g transform={on_metal(gong, landing.spot).translation()}>
    <ellipse class="flash" class.hard={landing.was_dive} rx="30" ry="12"/>
    for i, pattern in changed key pattern {
      change = landing.change(pattern)
      <text class="outcome" x={side} y={-10 - 26 * i} fill={color_of(pattern)}>
        if change > 0 { "+{change}" } else { "−{-change}" }
      </text>
    }
  </g>
}
