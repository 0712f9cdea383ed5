// The prize that the player is going for, and what it takes to get it.
import ./coach { Advice, advise }
import ./mixtures { Mixture }
import ./prizes { Prize }
import ./session

const first_choice = Prize.sugar

var chosen = first_choice

pub fn choose(choice: Prize) { @chosen = choice }

pub fn forget_choice() { @chosen = first_choice }

// Once the chosen one is won, it's the easiest that's left.
pub live prize: Prize? = if session.game.has(@chosen) {
  Prize.all.first_where(other => not session.game.has(other))
} else {
  @chosen
}

// Once its glass is broken, a prize needs height and no particular mixture.
pub live mixture: Mixture? = if @prize is some(prize)
    and session.game.state_of(prize) is :in_glass(_) {
  session.game.show.globe(prize).mixture
} else {
  none
}

pub live advice: Advice = if @prize is some(prize) { advise(session.game, prize) } else { :play_on }
