// The prizes that have been won, what the others need, and buttons to choose which to go for next.
import widgets/tooltips
import ./colors { color_of }
import ./goal
import ./mixtures { Mixture }
import ./patterns { Pattern }
import ./prizes { Globe, Prize }
import ./session
import ./trinkets { Trinket }

pub view Shelf() {
  <section id="prizes" aria-label="Prizes">
    <p>
      <strong id="count">"{session.game.prize_count()} of {Prize.all.size} prizes"</strong>
      if goal.prize is some(next) { <span id="next">"Next: {next.title}"</span> }
    </p>
    <div class="shelf">
      for prize in Prize.all {
        <Place
          globe={session.game.show.globe(prize)}
          is_free={session.game.state_of(prize) == :bare}
          is_won={session.game.has(prize)}
        />
      }
    </div>
    <tooltips.Tooltips/>
  </section>
}

view Place(globe: Globe, is_free: Bool, is_won: Bool) {
  prize = globe.prize
  need = if is_free { "free to grab" } else { "wants {globe.mixture.in_words()}" }

  <button
    class="plain"
    aria-label={
      if is_won { "{prize.title}, collected" } else { "Go for the {prize.title.lower_ascii()}" }
    }
    aria-description={if not is_won { need }}
    data-tip={if is_won { "{prize.title}" } else { "{prize.title}: {need}" }}
    aria-pressed={prize == goal.prize}
    disabled={is_won}
    on.click={goal.choose(prize)}
  >
    <svg class="trinket" viewBox="-26 -26 52 52" aria-hidden="true"><Trinket prize={prize}/></svg>
    if not is_won {
      if is_free { <span class="free">"Free"</span> } else { <Bars mixture={globe.mixture}/> }
    }
  </button>
}

// A bar for each pattern, which is solid up to its band and faint within it.
view Bars(mixture: Mixture) {
  <svg class="bars" viewBox="0 0 40 100" preserveAspectRatio="none" aria-hidden="true">
    for pattern in Pattern.all {
      band = mixture.band(pattern)
      <g fill={color_of(pattern)} transform="translate({10 * Int(pattern) + 1} 0)">
        <rect class="leeway" y={100 - band.high} width="8" height={band.high - band.low}/>
        <rect class="least" y={100 - band.low} width="8" height={band.low}/>
      </g>
    }
  </svg>
}
