// The applause for the last prize. It fills the empty air, and leaves the gong free to be played.
import ./clock
import ./prizes { Prize }
import ./saved
import ./session
import ./shows { number_after }
import ./trinkets { Trinket }

pub view Finale() {
  <section id="finale" aria-label="You won">
    <svg viewBox="-210 -50 420 90" aria-hidden="true">
      for i, prize in Prize.all key i {
        <g transform="translate({(i - 3) * 58} {(i - 3) * (i - 3) * 3 - 14})">
          <g class="bob" style.animation-delay="{-i * 150}ms"><Trinket prize={prize}/></g>
        </g>
      }
    </svg>
    <p>
      "All seven in {clock.format(session.game.seconds())}."
      if saved.of(session.show_number)?.best_seconds is some(best) {
        " Your best is {clock.format(best)}."
      }
    </p>
    <div class="choices">
      <button class="call-to-play" on.click={session.start_over()}>"Play again"</button>
      <button class="call-to-play" on.click={session.open(number_after(session.show_number))}>
        "Next show"
      </button>
    </div>
  </section>
}
