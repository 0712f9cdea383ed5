// The flea, a circus artist in a tutu. She's drawn facing right, with her feet at 0, 0.
import ./camera
import ./flea { Flea }

table Pose | legs: Str {
  leaping  | "M-9 -14L-19 -3L-15 12M-1 -12L-7 -2L-4 9M8 -16L15 -12L19 -17"
  floating | "M-9 -14L-24 -13L-19 1M-1 -12L-6 -5L0 1M8 -16L14 -9L21 -11"
  diving   | "M-9 -14L-22 -13L-36 -17M-1 -12L-14 -8L-29 -11M8 -16L20 -15L31 -19"
}

fn pose_of(flea: Flea) -> Pose {
  if flea.is_diving() { :diving } else if flea.climb > 0.2 { :leaping } else { :floating }
}

pub view Acrobat(flea: Flea) {
  at = camera.project(flea.spot, lift: flea.height)
  pose = pose_of(flea)
  facing = if flea.drift.x < -0.001 { -1 } else { 1 }

  <g id="flea" data-pose={pose.name} transform={at.translation()}>
    if pose == :diving { <path class="rush" d="M-11 -50v-34M0 -62v-52M11 -50v-34"/> }
    <g transform="scale({facing} 1)">
      <g class="body {pose.name}">
        <path class="limbs outline" d={pose.legs}/>
        <path class="limbs" d={pose.legs}/>
        <ellipse
          cx="-5"
          cy="-23"
          rx="16"
          ry="12"
          fill="#c8602e"
          stroke="#2b1008"
          stroke-width="1.5"
        />
        <path
          d="M-13 -32q-4 9 0 18M-6 -34q-4 11 0 22"
          fill="none"
          stroke="#8a3818"
          stroke-width="1.5"
        />
        <path d="M5 -33l-4 -9l-3 6l-5 0l3 6l-5 4l5 4l-4 5l5 1l0 8l4 -3l4 3l1 -9z" fill="#fff1f5"/>
        <path class="limbs feelers" d="M12 -35q-2 -10 -9 -12M17 -35q2 -10 9 -11"/>
        <circle cx="13" cy="-27" r="9.5" fill="#e2803f" stroke="#2b1008" stroke-width="1.5"/>
        <circle cx="16" cy="-29" r="4.4" fill="white"/>
        <circle cx="17.2" cy="-28.6" r="2.3" fill="#1b0a05"/>
      </g>
    </g>
  </g>
}
