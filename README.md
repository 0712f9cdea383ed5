# Flea on a Gong

This is a game in a web page. You bounce a flea across a huge gong, and build its sound from a whisper to a roar, until it throws her high enough to take seven hanging prizes.

The gong vibrates in four patterns: Halo, Seesaw, Clover and Star. Each has its own tone, color and dashed motionless lines. The metal is shown 400 times slower than it sounds, and glows wherever a pattern is sinking. Landing on the glow feeds that pattern, and landing on its rising metal damps it. Each prize hangs in a glass globe, which shatters for one mixture of the four.

## Start it

You need Stet, whose pages are experimental, and Node 22.15 or later. Run this in the project's folder, and open http://127.0.0.1:8080.

    stet run --watch

The game has only been tried in Chromium. It needs a window that's at least 320 by 256, or at least 568 by 232.

| | Mouse | Keys | Touch |
|-|-|-|-|
| Steer | Point at the gong | Arrows or WASD | Touch the gong |
| Dive | Hold the button | Hold Space | Hold the dive button |
| Take back the last dive | Take back | B | Take back |
| Pause | Pause | P or Escape | Pause |

## Win the first prize

1. Open http://127.0.0.1:8080/?show=1 and press Play. The coach, at the top, says "Feed Halo", and marks the center with a cross. Keep her over it.
2. Watch the tag by her shadow, which says what a dive would do right now. When it shows ▲7 or more, hold Space until she lands.
3. Do that about four times, until Halo's meter stays above 40. The sugar cube's glass shatters, and the coach says "Grab the sugar cube".
4. Let her bounce on the cross. As she rises, point at the cube, or steer to the ring under it. She floats down onto it, and the shelf says "1 of 7 prizes".

The coach leads you to the other six, or you can click any prize on the shelf to go for that one. The bars under a prize show its mixture: each is solid up to that pattern's band of levels, and faint within it.

You can also ask what a prize wants without playing. This command prints the line that follows it.

    $ stet eval site/src/shows.stet 'Show(1).globe(:sugar).mixture.in_words()'
    Show(1).globe(:sugar).mixture.in_words() => "Halo at 40 or more, and Seesaw, Clover and Star at 30 or less"

## The shows

There are 999 shows, with the same gong, flea and prizes. The Shows button opens another, and you can copy the address to send one to a friend. Show 1 is set by hand, and the others are dealt from their numbers alone.

A dealt mixture wants each pattern hushed (30 or less), middle (40 to 60) or loud (70 or more). The sugar cube and the cherries want one pattern sounding, the key and the feather two, the sapphire and the moon three, and the crown four, at least two of them loud. At least three mixtures have a middle pattern. No two shows have the same seven, and consecutive shows share two at most.

Dealt prizes keep their heights, and hang over new spots within 85% of the center. Each globe is drawn clear of the others and of the resting gong, and no higher than show 1's crown.

## Rules that must always hold

**The gong**
- The sound and the surface come from the same pattern strengths, so there are no sound effects.
- A landing on a pattern's motionless line adds nothing to that pattern. Elsewhere, its place and timing decide which patterns it feeds and damps, so one landing may feed them all.
- Everything on the gong shows the same moment of its motion, so a dashed line is seen where its pattern is motionless, however loud the gong.

**Prizes**
- Each prize is collected once, and only by touching it where it hangs in that show.
- Only a prize's own mixture shatters its glass, and no sound is the mixture of two of a show's prizes. After that, any sound that throws her high enough will do.
- When the coach says "Grab", bouncing on its cross and steering for the ring reaches the prize before her next landing, by keys, mouse or finger.

**Shows and saves**
- A show is the same for everyone, and can be won.
- Whichever tabs are open, nothing done in one show changes another's prizes, clock or best time, and only starting a show over or winning it takes a prize out of its save.

**Controls**
- Taking back gives exactly the gong and the flea of the moment before the last dive began, so the same dive, made at once, lands the same way. It never lowers the clock.
- In every window within the limit above, the gong can be played, and no button is covered by another.

## Other rules

**The gong and the flea**
- A pattern's level stops at 100, and halves in 35 seconds if it's left alone. A dive on metal that's only rising slowly can turn it round and leave the pattern louder, as the tag shows.
- A roar is turned down as a whole, to about three quarters, so that it doesn't clip.
- A dive goes straight down, and hits harder the longer it is, up to a limit. Letting go early lands her lightly, and holding on dives again from the top of the next bounce.
- She's thrown by how widely the metal vibrates where she lands, up to a limit, and can't leave the gong.

**Prizes and the coach**
- Any globe shatters, chosen or not, once the meters' rounded numbers have been in its bands for 0.75 seconds. She passes through unbroken glass.
- The coach says to feed a pattern that's under its band, and to hush one that's over.
- It says "Grab" only if a plain bounce on the gong as it is now would throw her as high as the prize, with time to get there by keys. It marks the liveliest spot that will do, of the center and seven near the rim on the prize's side. Otherwise it says "Louder!".
- The shelf marks a freed prize as free. It gives any other's mixture in words to a tooltip and a screen reader. A touch screen has no tooltips, but a tap puts the words on the meters.

**Taking back**
- Only the last dive can be taken back, once, and with no time limit. A dive counts from the moment it begins, even if it's let go early or comes from a key that stayed down.
- Glass returns to how it was, whole or ringing, but a collected prize stays collected, and a win stands.
- Afterward, a held dive is ignored until it's pressed afresh. Held keys go on steering, but the mouse or a finger has to point again.
- The button is disabled whenever it would do nothing, as in a pause, or once the game has been reloaded, begun again or swapped for another.

**Controls and pausing**
- Only the main mouse button dives, and only if it's the first one down. The dive is held until every button is up.
- B and P need a keyboard layout with Latin letters. Escape closes an open tooltip before it pauses. Pause and the shelf ignore a second finger.
- A pause freezes the metal and silences it. Opening Shows pauses, and so does leaving the window, which also lets go of any keys. Any way back into play wakes a sound that a phone has suspended.
- The game keeps its speed at 10 frames a second or more. A longer frame moves it on by only 0.1 seconds.

**Changing show**
- Shows takes a whole number from 1 to 999, and refuses anything else with a message. It lists the shows in which Play has been pressed, with their prizes and best times. The finale's Next show leads from 999 to 1.
- Another show opens as a reload would, without asking or adding to the browser's history. Picking the show that's on changes nothing.
- The address holds no progress. One with no show opens the show last played, or show 1. One with a bad number does the same, and says so.

**Saves and tabs**
- Each show's prizes, clock and best time outlast a reload, and so does the sound switch. A reload silences the gong, puts freed prizes back in their glass, and waits for Play.
- The clock stops at the last prize. Once the finale is left, that show has a new game. Start over asks first.
- Tabs on the same show share its game, and tabs on different shows leave each other alone. When one saves, the others on its show pause and take up its game, as after a reload. Their pause still says that the gong will ring on, though it's silent.
- Before a save that can't be read, or has an unknown detail, is overwritten, it's copied to its key plus `.unread` or `.replaced`, if there's room. The latest of each kind is kept. A save from before there were shows is show 1's.
- If the browser can't save, the page says so, and each show keeps its progress until the page is closed or reloaded.

**The picture**
- Her shadow, the crosses, a prize's ring and a landing's flash are flat, and ride the metal under their middles.
- The tags are wholly in view, and never cover her shadow. They hold still under the lowest that it can sink, or go beside it where there's no room.
- The stage is at least 160 pixels wide. A touch screen shows it, the meters, the dive button and Take back without scrolling, and the panel scrolls to the rest.
- A window that's 552 by 519 or less has smaller words and narrower meters. They're in pairs under the stage if it's upright and at least 400 high, and otherwise the stage keeps half of the width.
- In high contrast, the bars and the glass take the theme's text color, and the prizes are outlined. The chosen prize's glass is thicker, and a freed prize has no aura.

## What's proved, and what's only tested

The first command checks the proofs. The second runs the tests, which need Chromium and Python 3.10 or later, and take about ten minutes.

    stet prove --thorough
    stet test --thorough --scripts

The game moves on in ticks, 120 to a second. Distances are in percent of the gong's radius, and the proofs allow a billionth of it for rounding. Those about the speaker and storage assume Stet's experimental model of a page.

**These are proved.**
- Whenever the page sets the speaker's volumes, each pattern's note gets that pattern's strength, leaving aside the high overtones. It asks for no note in a pause or with the sound off. A pattern that moves the metal has a volume above zero, and its level is its strength, rounded.
- A spot is on a line just when it's within 2% of it. A pattern doesn't move the middle of its lines, and moves every spot that's off them. A landing on a line leaves that pattern exactly as it was. Except by taking back, a pattern grows only when the game counts a landing, and never while she's over one of its lines.
- Glass breaks on the 90th tick in a row of its mixture, and at no other time. No sound is the mixture of two of a show's prizes, which holds for a dealt show because the deal checks each hand, and draws again if it fails.
- In play, a prize is collected exactly when it's out of its glass and she's within 9% of it, which she never is from a height of 35% or less. Nothing within a game can cost her a prize, give her one that she isn't touching, or change the show. A new game has no prizes, and a game's list for saving has just the collected ones, as does a game resumed from it.
- Taking back restores the gong, the flea and the glass from just before the last dive, once, and neither wins nor loses a prize. What the gong and the flea do next depends only on them and the controls, so the same dive on the first tick lands the same way.
- The clock counts every tick until the last prize and none after it, and nothing within a game lowers it. She stays within 95% of the center, as long as she's steered by numbers under a million.
- A tab saves, or copies a save aside, only under the keys of the show that it has on, and none of those is the key of another show's save.

The compiler also checks that only speaker.stet can use the browser's audio, that only sound.stet can give it volumes, and that no markup loads a recording. The page's only other writes to storage are for the sound switch and the last show played. That the gong never rings backward in time is checked as the game runs, as are any indexes and ranges that the compiler couldn't prove.

**Everything else is only tested,** including these.
- No proof says what's drawn, or what the speaker does with its volumes. Scripts watch the built game's frames, and measure its notes and their strongest overtones, from a whisper to a roar. No real loudspeaker or phone is involved.
- Tests cover her flight and steering, when the game counts a landing, and what a landing off the lines does, which is compared with a plain model of four springs.
- Tests cover which levels make up each mixture. In all 999 shows, the deal ends, keeps its rules and is unchanged, a simulated player who obeys the coach wins, and "Grab" works for one who's a quarter of a second late and 3% off the cross.
- Tests cover what a save holds and that it comes back, tabs, changing show, and which presses dive, take back or pause.
- The layout is tested in about 290 sizes of window, with one set of fonts.

## The code

The game is in site/src. A file's tests are beside it, and the files named `*helpers.tests` have what they share.

| | |
|-|-|
| Rules, with no vars or views | spot, patterns, gong, flea, mixtures, prizes, first_show, deal, shows, game, coach |
| From the rules to pictures and sound | camera, colors, metal, outlines, tag_row, tones, clock |
| State and tasks | session, goal, input, frame_loop, address, autosave, saved, sound, speaker |
| Views | app, which starts the page, and the other files |

Every style that depends on the window's size is in site/layouts.css, which names the layouts. Changing the deal, the prizes' heights or the camera would change people's shows, and fails a test.

The scripts in site/test drive Chromium to check what a page test can't, and each begins by saying what. To run one alone, use `stet build` and then `SITE=site/tmp/site site/test/mouse.py`.

The page uses Stet's look, icons, dialog, tooltips and data_table. It has a toast only for a save that fails, since the player is already looking at the coach's banner. It leaves out widgets/shortcuts, which reports presses where the game needs held keys, and widgets/combobox, since the list of shows needs columns. The tags hold still inside the picture, so they don't use widgets/floating. Shows are saved with `Storage`, since a slot's key can't change and `storage.records` isn't ready when the page opens.
