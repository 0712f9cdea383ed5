# Notes

## Open questions about the spec
- **Should a roar be heard at its full strength?** To keep it from clipping, a loud gong is turned down as a whole, and a roar's notes are about three quarters of what their meters say. The mixture stays right. The alternative is a quieter game throughout.
- **Should a reload keep the gong and the broken glass?** It keeps collected prizes and the clock, so a prize that was freed but not yet touched has to be freed again. Playing in another tab does the same. The alternative is to save those too.

## Rules that must always hold
- The sound and the surface come from the same pattern strengths. So there are no sound effects.
- A landing on a pattern's motionless line adds nothing to that pattern.
- A dashed line is seen where that pattern's motionless line is, however loud the gong.
- Everything on the gong shows the same moment of its motion.
- Each prize is collected once, and only by touching it.
- Only starting over or winning takes a prize out of the save, whichever tab is played.
- A prize needs its mixture because only that mixture shatters its glass. After that, any sound that throws her high enough will do.
- No sound is the mixture of two prizes.
- A landing's place and timing decide which patterns it feeds and damps, so one landing may feed them all.

## Other rules that a player would notice
- A landing is on a line if it's within 2% of the gong's radius of it.
- Her shadow, the crosses, a prize's ring and a landing's flash are flat. Each rises and sinks with the metal under its middle.
- The tags never cover her shadow, and are wholly in view. They hold still under the lowest that it can sink, or go beside it where there's no room, as at the front edge on a phone.
- A touch screen shows the stage, the meters and the dive button without scrolling. If it's short, the stage shrinks.
- A pattern's level stops at 100, and halves in 35 seconds if it's left alone.
- A dive on metal that's only rising slowly can turn it round and leave the pattern louder, as when it's faint or at the end of its swing. The tag shows that.
- A mixture needs some patterns at the prize's level or more, and the rest at 30 or less, for 0.75 seconds. It goes by the rounded numbers on the meters.
- Any globe shatters for its mixture, whichever prize is chosen. She passes through unbroken glass and takes nothing.
- A dive goes straight down, and hits harder the longer it is, up to a limit. If it's let go early, she lands lightly. If the key stays down, she dives again from the top of the next bounce.
- On the gong, only the main mouse button dives, and only if it's the first one down. The dive is held until every button is up.
- She's thrown by how widely the metal vibrates where she lands, up to a limit, and can't leave the gong.
- Leaving the window pauses the game, and lets go of any keys. A pause freezes the metal and silences it.
- If a phone has suspended the sound, any way back into play wakes it, including starting over.
- The game runs at the same speed at 10 frames a second or more. A longer frame moves it on by only 0.1 seconds.
- Collected prizes, the clock, the best time and the sound switch outlast a reload. The gong restarts from silence, and uncollected prizes go back in their glass.
- All tabs share one game. When one of them saves, the others pause and take up its game, as they would after a reload.
- The clock stops at the last prize, and the next visit starts a new game.
