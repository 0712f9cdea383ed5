# Flea on a Gong

A game in a web page. You bounce a flea across a huge gong, and build its sound from a whisper to a roar.

The gong vibrates in four patterns, each with its own tone, color and motionless lines. The metal is shown 400 times slower than it sounds, and glows wherever a pattern is sinking. Landing on the glow feeds that pattern, and landing on its rising metal damps it, unless it's barely moving. Seven prizes hang in glass globes, and each globe shatters for a different mixture. Then the gong has to throw her high enough to touch the prize.

| | Mouse | Keys | Touch |
|-|-|-|-|
| Steer | Point at the gong | Arrows or WASD | Touch the gong |
| Dive | Hold the button | Hold Space | Hold the dive button |
| Take back the last dive | Take back | B | Take back |
| Pause | Pause | P or Escape | Pause |

The tags by her shadow say what a dive would do right now, and the words at the top say what to try next. Prizes can be won in any order: click one on the shelf to go for it. Under each is its mixture, as a bar for each pattern that's solid up to its band and faint within it.

Shows opens another of the 999 shows. The address names the one that's on, as in `?show=42`, so copy it to send that show to a friend.

It's written in Stet, whose pages are experimental. It has only been tried in Chromium. It needs a window that's at least 320 by 256, or at least 568 by 232.

    stet run --watch                  # serves it at http://127.0.0.1:8080, with Node 22.15 or later
    stet prove --thorough
    stet test --thorough --scripts    # needs Chromium and Python 3.10 or later

## The shows

There are 999 shows, with the same gong, flea and prizes. Show 1 is set by hand: each mixture wants some patterns at the prize's own level or more, and the rest at 30 or less. The others are dealt from their numbers alone.
- A dealt mixture wants each pattern hushed (30 or less), middle (40 to 60) or loud (70 or more).
- The sugar cube and the cherries each want one pattern sounding, the key and the feather two, the sapphire and the moon three, and the crown four, at least two of them loud. At least three of a show's mixtures have a middle pattern.
- No two shows have the same seven mixtures, and consecutive shows share two at most.
- Prizes keep their heights, and hang over new spots within 85% of the center. In the picture, each globe is clear of the others and of the resting gong, and no higher than show 1's crown.

The number seeds Stet's `random` generator, which gives the same numbers everywhere (deal.stet). Seven mixtures of the right kinds are drawn, and drawn again until they all differ and at least three have a middle pattern. An even show is also redrawn until it shares two at most with the odd show on either side. Then each prize in turn is given a spot, in whole percents, which is redrawn until its globe has room and it's out of touching distance of its spot in show 1. Nothing in the deal stops two distant shows from being alike, but a test shows that none are. Changing the deal, the prizes' heights or the camera would change people's shows, and fails a test.

## Rules that must always hold
- The sound and the surface come from the same pattern strengths. So there are no sound effects.
- A landing on a pattern's motionless line adds nothing to that pattern.
- A dashed line is seen where that pattern's motionless line is, however loud the gong.
- Everything on the gong shows the same moment of its motion.
- A show is the same for everyone, and can be won.
- In every show, each prize is collected once, and only by touching it where it hangs in that show.
- Nothing done in one show changes another's prizes, clock or best time, whichever tabs are open.
- Only starting a show over or winning it takes a prize out of its save, whichever tab is played.
- A prize needs its mixture because only that mixture shatters its glass. After that, any sound that throws her high enough will do.
- No sound is the mixture of two of a show's prizes.
- A landing's place and timing decide which patterns it feeds and damps, so one landing may feed them all.
- Taking back gives exactly the gong and the flea of the moment just before the last dive began, so the same dive, made at once, lands the same way.
- Taking back never lowers the clock.
- A game in which nothing is taken back plays just as it would without Take back.
- When the coach says "Grab", bouncing on its cross and steering for the ring reaches the prize before her next landing, by keys as well as by mouse or finger.
- In every window within that limit of 320 by 256 or 568 by 232, the gong can be played, and no button is covered by another.

## Other rules that a player would notice
- A landing is on a line if it's within 2% of the gong's radius of it.
- Her shadow, the crosses, a prize's ring and a landing's flash are flat. Each rises and sinks with the metal under its middle.
- The tags never cover her shadow, and are wholly in view. They hold still under the lowest that it can sink, or go beside it where there's no room, as at the front edge on a phone.
- A touch screen shows the stage, the meters, the dive button and Take back without scrolling. If it's short, the stage shrinks, but it's always at least 160 pixels wide. The panel scrolls to the rest.
- A window that's 552 by 519 or less has smaller words and narrower meters. They're in pairs under the stage if it's upright and at least 400 high, and otherwise beside the stage, which keeps half of the width.
- In high contrast, the meters' bars and the glass take the theme's text color, and the prizes are outlined. The chosen prize's glass is thicker, and a freed prize has no aura.
- A pattern's level stops at 100, and halves in 35 seconds if it's left alone.
- A dive on metal that's only rising slowly can turn it round and leave the pattern louder, as when it's faint or at the end of its swing. The tag shows that.
- A roar is turned down as a whole, so that it doesn't clip. Its notes are about three quarters of what their meters say, and the mixture stays right.
- A mixture needs every pattern in its band for 0.75 seconds. It goes by the rounded numbers on the meters. The coach says to feed a pattern that's under its band, and to hush one that's over.
- The coach says "Grab" only if a bounce would throw her as high as the prize, with time to get there by keys, however she's being steered. Otherwise it says "Louder!". It tries the center and seven spots near the rim on the prize's side, and marks the liveliest one that will do.
- That advice is for the gong as it is now, and for a plain bounce. If a landing changes the mixture, or it fades until that spot won't do, the cross may move, or "Grab" turn to "Louder!".
- The shelf pictures each mixture that's still in glass, and gives it in words to a tooltip and a screen reader. A freed prize is marked as free instead.
- Any globe shatters for its mixture, whichever prize is chosen. She passes through unbroken glass and takes nothing.
- A dive goes straight down, and hits harder the longer it is, up to a limit. If it's let go early, she lands lightly. If the key stays down, she dives again from the top of the next bounce.
- Only the last dive can be taken back, only once, and with no time limit. A dive counts from the moment it begins, even if it's let go early or comes from a key that stayed down. Her ordinary bounces don't count.
- Taking back mends the glass that has shattered since. Glass that was already ringing as the dive began rings on from where it was.
- A prize that was collected since the dive stays collected, because each is collected once and never leaves its save. So a win stands too.
- After taking back, a dive that's still held is ignored until it's pressed afresh. Held keys go on steering, but she waits for the mouse or a finger to point again.
- Take back is disabled whenever it would do nothing, as in a pause. A reload, Start over, Play again, changing show and taking up another tab's game each leave nothing to take back.
- On the gong, only the main mouse button dives, and only if it's the first one down. The dive is held until every button is up.
- She's thrown by how widely the metal vibrates where she lands, up to a limit, and can't leave the gong.
- Leaving the window pauses the game, and lets go of any keys. A pause freezes the metal and silences it.
- B and P need a keyboard layout with Latin letters. The buttons work with any.
- Pause and the shelf ignore a second finger, such as a tap while a thumb is on the gong.
- If a tooltip is open, Escape closes it, and only the next press pauses.
- If a phone has suspended the sound, any way back into play wakes it, including starting over.
- The game runs at the same speed at 10 frames a second or more. A longer frame moves it on by only 0.1 seconds.
- Each show's collected prizes, clock and best time outlast a reload, and so does the sound switch. A reload silences the gong, and puts freed prizes back in their glass.
- Tabs on the same show share its game. When one of them saves, the others pause and take up its game, as they would after a reload. Tabs on different shows leave each other alone.
- After another tab has played the same show, the pause still says that the gong will ring on, though it's silent.
- The clock stops at the last prize, and the next visit to that show starts a new game. Start over, Play again and winning affect only the show that's on.
- Shows pauses the game, and takes a typed number or a pick from the shows that have been begun or won. Anything but a whole number from 1 to 999 is refused with a message. The finale's Next show leads from 999 to 1.
- Changing show doesn't ask first, and opens it as a reload would: silent, and waiting for Play. Picking the show that's on changes nothing.
- The address names the show, and holds no progress. One with no show opens the show last played, or show 1. One with a bad number does the same, and says so.
- A show counts as begun, and as the last played, once Play is pressed in it. The list gives a won show's best time, and the prizes of its next game once the finale is left.
- Changing show adds no step to the browser's history, so Back leaves the page.
- A touch screen has no tooltips. Tapping a prize puts its mixture in words on the meters.
- Before any show's save is overwritten, it's copied aside if it can't be read or has a detail that the page doesn't know. The latest of each kind is kept, if the browser has room, under the save's key with `.unread` or `.replaced` added.
- A save from before there were shows is show 1's. If the browser can't save, the page says so. Shows can still be changed and played, and keep their progress until the page is closed or reloaded.

## What's proved, and what's tested

The game moves on in ticks, 120 to a second. Distances are in percent of the gong's radius, and a proof about one allows a billionth of the radius for rounding.

No proof says what's drawn, so what the stage, the meters, the shelf and the clock show is only tested.

**The sound and the visible surface come from the same pattern strengths.** One value holds them, and the page makes no sound but the gong's.
- Proved: whenever the page sets the speaker's volumes, each pattern's note gets that pattern's strength at that moment. The proof leaves out the high overtones. The page asks for no note in a pause or with the sound off. A pattern that's moving the metal has a volume above zero, and its level is its strength, rounded.
- Checked by the compiler: only speaker.stet can use the browser's audio, only sound.stet can give it volumes, and no markup can load a recording.
- Only tested: that the speaker is told of every change, and what it then does. A script listens to the built game from a whisper to a roar. Each note is at its own pitch and as loud as its meter says, to within about 2 levels, except that a loud gong is turned down as a whole. Each one's strongest overtone is measured too, but not the rest. A pause, leaving and the sound switch bring silence.
- Only tested: the metal's height, its paint and its outlines follow the strengths. Each pattern glows in its own color where it's sinking, which is where a landing feeds it.

**A landing on a pattern's motionless line adds nothing to that pattern.**
- Proved: a spot on the gong counts as being on a line just when it's within 2% of it. Halo's is a ring at 62%, and Seesaw, Clover and Star have one, two and three diameters, evenly spaced. A pattern doesn't move the metal along the middle of its lines, and does move every spot that's off them.
- Proved: a landing on a line leaves the pattern exactly as it was. In play, a pattern grows only when the game counts a landing, and never while she's over one of its lines. Taking back is the exception: it restores the earlier strengths wherever she is.
- Only tested: the game counts a landing only when she reaches the metal, and the lines are drawn in those places. A landing anywhere else does feed or damp the pattern, and the gong rings and fades, as a plain model of four springs does.

**Everything on the gong shows the same moment of its motion,** so a dashed line is seen where its pattern is motionless, however loud the gong.
- Only tested: in consecutive frames of the built game, from a whisper to a roar, each line, groove, rope, cross, ring, flash and shadow stays within 1 unit of its spot of the metal, in a picture 1000 wide. The painted metal ends within 3 of the rim.

**Each prize is collected once, and only by touching it.**
- Proved: she touches a prize just when she's within 9% of where it hangs in the game's show, in a straight line, and never from a height of 35% or less.
- Proved: in play, a prize is collected exactly when it's out of its glass and she touches it, and then it stays collected. Nothing within a game, including Take back, can change its show, cost her a prize or give her one that she isn't touching.
- Proved: a new game has no prizes. A game's list of prizes for saving has just the collected ones, and a game resumed from such a list has just those.
- Only tested: her own hop is 26%, and prizes are drawn where they hang.
- Only tested: that the list reaches the browser's storage and comes back, and when the page swaps one game for another. Starting over asks first, and tabs on one show share its game, so that an old tab can't erase a prize.

**Each prize needs a different mixture.**
- Proved: glass breaks on the 90th tick in a row that the gong sounds its mixture, and at no other time. Taking back returns its count of ticks to what it was before the dive.
- Proved: in any show, no sound is the mixture of two prizes. For a dealt show, that's because the deal checks each hand, and draws again if it fails.
- Only tested: which patterns and levels make up each mixture, and that the shelf, the meters and the coach give them.

**A show is the same for everyone, and can be won.**
- Only tested, but for every show: the deal ends and keeps all of its rules, its mixtures and places are the ones that were first dealt, and a simulated player who obeys the coach wins from silence. Three shows are also read back from the page.

**Nothing done in one show changes another's prizes, clock or best time.**
- Proved: when a tab saves a game or copies a save aside, it writes only under the storage keys of the show that it has on. None of those is the key of another show's save.
- Checked by the compiler: the page's own code writes to storage in only two other places, for the sound switch and the last show played. That those two leave the saves alone is only tested.
- Only tested: what's written under a show's keys, including its clock, its best time and the copy of a save.
- Only tested: each show opens with its own save, an old save opens as show 1, and tabs on different shows don't pause each other.

**Taking back gives exactly the gong and the flea of the moment before the last dive, and never lowers the clock.**
- Proved: the game remembers the gong, the flea and the glass from just before each dive, until the next dive begins. Taking back restores them exactly, except that a collected prize stays collected. It wins no prize, breaks no glass, and leaves nothing more to take back. A new or resumed game has nothing to take back.
- Proved: taking back leaves the clock as it is, and nothing within a game lowers it.
- Proved: what the gong and the flea do next depends only on how they are now and on the controls. So the same dive lands the same way, if it begins on the first tick after taking back. Play doesn't wait for it, and a later dive meets the metal further on in its swing.
- Only tested: which presses begin a dive, that the button and the B key work in play and not in a pause, that a held dive is ignored afterward, and that the picture and the sound follow. Three whole games with nothing taken back end just as they did before there was a Take back.

**When the coach says "Grab", doing as it says reaches the prize.**
- Only tested: a simulated player takes the prize from the cross in one bounce, by keys and by pointer, though a quarter of a second late and 3% off the cross. That's tried for every prize of every show as its mixture fades, and for random sounds. The coach doesn't say "Louder!" when a bounce would easily do. One grab by keys is played on the page.

**In every window within the limit, the gong can be played, and no button is covered by another.**
- Only tested, in about 290 sizes that include both sides of each limit in the style sheets: the stage is at least 160 pixels wide, and the banner, Play, Resume and the finale's time and buttons are whole and clear of each other. On a touch screen, the meters, the dive button and Take back are in view. That's with the test machine's fonts, at their usual size.

**She can't leave the gong, and the clock stops at the last prize.**
- Proved: she's always within 95% of the gong's center, even after taking back, as long as she's steered by numbers under a million. The clock counts every tick until the last prize, and none after it.
- Only tested: the steering that keys and pointers give, which is by numbers up to 1, and that there are 120 ticks in a second at slow and fast frame rates.

The rest is only tested: the flea's flight, pausing, the coach's other advice, the address, choosing a show, the tags' forecast, that they're clear of her shadow and in view, the controls, and what's seen in high contrast. Checked at run time: that the gong never rings backward in time, and the indexes and ranges that the compiler couldn't prove.

The proofs about what the page gives the speaker and where it saves assume Stet's experimental model of a page. The others are about plain functions.

## The code

The game is all in site/src.

| | |
|-|-|
| Rules, with no vars or views | spot, patterns, gong, flea, mixtures, prizes, first_show, deal, shows, game, coach |
| From the rules to pictures and sound | camera, colors, metal, outlines, tag_row, tones, clock |
| State | session, input, saved, sound, speaker |
| Views | app, which starts the page, and the other files |

The scripts in site/test drive Chromium themselves, to check what a page test can't. To run one alone, use `stet build` and then `SITE=site/tmp/site site/test/listen.py`.

| | |
|-|-|
| contrast.py | Forces a dark theme's colors and a light one's, and reads the bars, the boxes and the glass from the screen's pixels. |
| frames.py | Reads each frame as it's shown. A page test finishes every CSS transition first, so it can't see a drawing that lags. |
| listen.py | Renders the game's own Web Audio graph offline, and measures its notes. No real loudspeaker or phone is involved, so a phone's suspending of the sound is imitated. |
| timing.py | Gives frames exact lengths, and sends the events for leaving the window and hiding the page one at a time. |

The page uses Stet's look, icons, dialog, tooltips and data_table, and a toast for a save that fails. Other news is in the coach's banner, where the player is already looking. It leaves out widgets/shortcuts, which reports presses where the game needs held keys, and widgets/combobox, since any number can be typed and the list of shows needs columns. It saves shows with `Storage`, since a slot's key can't change and `storage.records` isn't ready when the page opens. The tags don't use widgets/floating, which follows its anchor and keeps to the window, where they hold still inside the picture.
