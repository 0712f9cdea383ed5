// Footlights on the curtain, one for each pattern, which are as bright as it's strong.
import ./colors { color_of }
import ./gong { Gong }
import ./patterns { Pattern }

pub view Lights(gong: Gong) {
  for pattern in Pattern.all {
    <div
      style.color={color_of(pattern)}
      style.left="{24 * Int(pattern) - 11}%"
      style.opacity="{gong.level(pattern) / 2}%"
    ></div>
  }
}
