// The prizes as they hang over the gong.
import ./camera
import ./gong { Gong }
import ./outlines { on_metal }
import ./prizes { Globe, PrizeState, touching_distance }
import ./trinkets { Trinket }

pub view HangingPrize(globe: Globe, state: PrizeState, is_goal: Bool) {
  // A prize from an earlier visit isn't celebrated again.
  var was_seen_hanging = false

  task notice_hanging {
    run while state != :collected

    @was_seen_hanging = true
  }

  <g
    class="prize"
    class.goal={is_goal}
    data-prize={globe.prize.name}
    transform={camera.middle_of(globe.prize, globe.spot).translation()}
  >
    <line class="thread" y1="-2000" y2="-20"/>
    match state {
      :in_glass(ticks_rung) => {
        <g class.ringing={ticks_rung > 0}>
          <Trinket prize={globe.prize}/>
          <circle class="glass" r="35"/>
          <path class="gleam" d="M-26 -10A28 28 0 0 1 -10 -26"/>
          <rect x="-7" y="-41" width="14" height="8" rx="2" fill="#c99a4b"/>
        </g>
      }
      :bare => {
        <circle class="aura" r="32"/>
        <Trinket prize={globe.prize}/>
        <Burst piece="M0 -7L4 5L-4 3Z" color="#d9f4ff"/>
      }
      :collected if not @was_seen_hanging => {}
      :collected => {
        <g class="taken"><Trinket prize={globe.prize}/></g>
        <Burst piece="M0 -9L2 -2L9 0L2 2L0 9L-2 2L-9 0L-2 -2Z" color="#ffd583"/>
      }
    }
  </g>
}

// Pieces that fly outward once, when this appears.
view Burst(piece: Str, color: Literal) {
  for i in 0..18 {
    <g transform="rotate({i * 137}) scale({0.6 + F64(i % 4) * 0.22})">
      <path class="piece" d={piece} fill={color}/>
    </g>
  }
}

// A ring on the gong under a prize, since the picture alone doesn't tell how far back it hangs.
pub view PrizeRing(globe: Globe, gong: Gong) {
  ground = on_metal(gong, globe.spot)

  <g class="prize-ring" transform={ground.translation()}>
    <line y2={camera.middle_of(globe.prize, globe.spot).y - ground.y}/>
    <ellipse rx={touching_distance * camera.across} ry={touching_distance * camera.deep}/>
  </g>
}
