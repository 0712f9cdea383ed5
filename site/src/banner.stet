// The words above the stage: a welcome, the coach's advice, or applause.
import ./colors { color_of }
import ./goal
import ./session
import ./shows { last_show }

pub view Banner() {
  <div id="advice" role="status">
    match session.phase {
      :welcome(had_bad_address) if had_bad_address => {
        <h2>"There's no such show."</h2>
        <p>"Shows run from 1 to {last_show}. Here's show {session.show_number} instead."</p>
      }
      :welcome(_) => {
        <h2>"One flea. One enormous gong."</h2>
        <p>"Bounce it from a whisper to a roar, shatter the glass, and take all seven prizes."</p>
      }
      :paused => {
        <h2>"Paused"</h2>
        <p>"The gong will ring on from where it stopped."</p>
      }
      :playing => {
        <h2 style.color={goal.advice.pattern().map(color_of)}>{goal.advice.headline()}</h2>
        <p>{goal.advice.detail()}</p>
      }
    }
  </div>
}
