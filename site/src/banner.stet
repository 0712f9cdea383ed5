// The coach's advice, above the stage.
import ./coach { Advice }
import ./colors { color_of }

pub view Banner(advice: Advice) {
  <div id="advice" role="status">
    <h2 style.color={advice.pattern().map(color_of)}>{advice.headline()}</h2>
    <p>{advice.detail()}</p>
  </div>
}
