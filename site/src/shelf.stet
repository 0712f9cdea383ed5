// The prizes that have been won, and buttons to choose which to go for next.
import widgets/tooltips
import ./prizes { Prize }
import ./session
import ./trinkets { Trinket }

pub view Shelf() {
  <section aria-label="Prizes">
    <p>
      <strong id="count">"{session.game.prize_count()} of {Prize.all.size} prizes"</strong>
      if session.goal is some(goal) { <span id="next">"Next: {goal.title}"</span> }
    </p>
    <div class="shelf">
      for prize in Prize.all {
        is_won = session.game.has(prize)
        <button
          class="plain"
          aria-label={
            if is_won {
              "{prize.title}, collected"
            } else {
              "Go for the {prize.title.lower_ascii()}"
            }
          }
          data-tip={prize.title}
          aria-pressed={prize == session.goal}
          disabled={is_won}
          on.click={session.choose(prize)}
        >
          <svg viewBox="-26 -26 52 52" aria-hidden="true"><Trinket prize={prize}/></svg>
        </button>
      }
    </div>
    <tooltips.Tooltips/>
  </section>
}
