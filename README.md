# Flea on a Gong

A game in a web page. You bounce a flea across a huge gong, and build its sound from a whisper to a roar.

The gong vibrates in four patterns, each with its own tone, color and motionless lines. The metal is shown 400 times slower than it sounds, and glows wherever a pattern is sinking. Landing on the glow feeds that pattern, and landing on its rising metal damps it, unless it's barely moving. Seven prizes hang in glass globes, and each globe shatters for a different mixture. Then the gong has to throw her high enough to touch the prize.

| | Mouse | Keys | Touch |
|-|-|-|-|
| Steer | Point at the gong | Arrows or WASD | Touch the gong |
| Dive | Hold the button | Hold Space | Hold the dive button |
| Pause | Pause | P or Escape | Pause |

The tags by her shadow say what a dive would do right now, and the words at the top say what to try next. Prizes can be won in any order: click one on the shelf to go for it.

It's written in Stet, whose pages are experimental. It has only been tried in Chromium.

    stet run --watch                  # serves it at http://127.0.0.1:8080, with Node 22.15 or later
    stet prove --thorough
    stet test --thorough --scripts    # needs Chromium and Python 3.10 or later

## The rules that it keeps

Distances are in percent of the gong's radius. A proof about one allows a billionth of the radius for rounding.

**The sound and the visible surface come from the same pattern strengths.** One value holds them, and the page makes no sound but the gong's.
- Proved: whenever the page gives the speaker its volumes, each pattern's is that pattern's strength in the game at that moment. It gives none in a pause or with the sound off. A volume is above zero whenever its wave lifts or lowers the metal, and a meter's level is the strength, rounded.
- Checked by the compiler: only speaker.stet can use the browser's audio, only sound.stet can give it volumes, and no markup can load a recording.
- Only tested: that the speaker is told of every change, and what it then does. A script listens to the built game from a whisper to a roar. Each note is at its own pitch and as loud as its meter says, to within about 2 levels, except that a loud gong is turned down as a whole. Each one's strongest overtone is measured too, but not the rest. A pause, leaving and the sound switch bring silence.
- Only tested: the metal's height, its paint and its outlines follow the strengths. Each pattern glows in its own color where it's sinking, which is where a landing feeds it.

**A landing on a pattern's motionless line adds nothing to that pattern.**
- Proved: a spot on the gong counts as being on a line just when it's within 2% of it. Halo's is a ring at 62%, and Seesaw, Clover and Star have one, two and three diameters, evenly spaced. A pattern's shape is still on its lines, and moves everywhere that doesn't count as one.
- Proved: a landing on a line leaves the pattern exactly as it was. Whatever the player does, no pattern grows in a tick that ends with the flea over one of its lines, or in a tick that counts no landing.
- Only tested: the lines are drawn in those places. A landing anywhere else does feed or damp the pattern, and the gong rings and fades, as a plain model of four springs does.

**Everything on the gong shows the same moment of its motion,** so a dashed line is seen where its pattern is motionless, however loud the gong.
- Only tested: in consecutive frames of the built game, from a whisper to a roar, each line, groove, rope, cross, ring, flash and shadow stays within 1 unit of its spot of the metal, in a picture 1000 wide. The painted metal ends within 3 of the rim.

**Each prize is collected once, and only by touching it.**
- Proved: she touches a prize just when she's within 9% of it in a straight line, and never from a height of 35% or less.
- Proved: in play, a prize is collected exactly when it's out of its glass and she touches it, and then it stays collected. No method of a game, even a later one, can take a prize back or give one that she isn't touching. A new game has none. The progress that's made for saving lists just the collected prizes, and a resumed game has just those listed.
- Only tested: her own hop is 26%, prizes are drawn where they hang, and the shelf counts them.
- Only tested: what's saved, and when the page swaps one game for another. Starting over asks first, and tabs share one game, so that an old tab can't erase a prize.

**Each prize needs a different mixture.**
- Proved: glass breaks on the 90th tick in a row that the gong sounds its mixture, and at no other time. No sound is the mixture of two prizes.
- Only tested: which patterns and levels make up each mixture, and that every prize can be won. A simulated player who obeys the coach wins all seven.

**She can't leave the gong, and the clock stops at the last prize.**
- Proved: she starts over the gong and stays within 95% of its center, for any steering whose numbers are under a million. The clock counts every tick until the last prize, and none after it.
- Only tested: the steering that keys and pointers give, and that there are 120 ticks in a second at slow and fast frame rates.

The rest is only tested: the flea's flight, pausing, the coach, the tags' forecast, that they're clear of her shadow and in view, the controls and the layout on phones and tablets. Checked at run time: that the gong never rings backward in time, and the indexes and ranges that the compiler couldn't prove.

The two proofs about what the page gives the speaker assume Stet's experimental model of a page. The others are about plain functions.

## The code

The game is all in site/src.

| | |
|-|-|
| Rules, with no vars or views | spot, patterns, gong, flea, prizes, game, coach |
| From the rules to pictures and sound | camera, colors, metal, outlines, tag_row, tones, clock |
| State | session, input, saved, sound, speaker |
| Views | app, which starts the page, and the other files |

The scripts in site/test drive Chromium themselves, to check what a page test can't. To run one alone, use `stet build` and then `SITE=site/tmp/site site/test/listen.py`.

| | |
|-|-|
| frames.py | Reads each frame as it's shown. A page test finishes every CSS transition first, so it can't see a drawing that lags. |
| listen.py | Renders the game's own Web Audio graph offline, and measures its notes. No real loudspeaker or phone is involved, so a phone's suspending of the sound is imitated. |
| timing.py | Gives frames exact lengths, and sends the events for leaving the window and hiding the page one at a time. |

The page uses Stet's look, icons, dialog and tooltips. It leaves out widgets/shortcuts, which reports presses where the game needs held keys, and widgets/toasts, since the coach's banner gives the news where the player is already looking. The tags don't use widgets/floating, which follows its anchor and keeps to the window, where they hold still inside the picture.
