# Flea on a Gong

A game in a web page. You bounce a flea across a huge gong, and build its sound from a whisper to a roar.

The gong vibrates in four patterns, each with its own tone, color and motionless lines. The metal is shown 400 times slower than it sounds, and glows wherever a pattern is sinking. Landing on the glow feeds that pattern, and landing on its rising metal damps it. Seven prizes hang in glass globes, and each globe shatters for a different mixture. Then the gong has to throw her high enough to touch the prize.

| | Mouse | Keys | Touch |
|-|-|-|-|
| Steer | Point at the gong | Arrows or WASD | Touch the gong |
| Dive | Hold the button | Hold Space | Hold the dive button |
| Pause | Pause | P or Escape | Pause |

The tags by her shadow say what a dive would do right now, and the words at the top say what to try next. Prizes can be won in any order: click one on the shelf to go for it.

It's written in Stet, whose pages are experimental. It has only been tried in Chromium.

    stet run --watch                  # serves it at http://127.0.0.1:8080, with Node 22.15 or later
    stet prove --thorough
    stet test --thorough --scripts    # needs Chromium and Python 3.10 or later

## The rules that it keeps

**The sound and the visible surface come from the same pattern strengths.** One value holds them, and the page makes no sound but the gong's.
- Proved: the volume that's worked out for a pattern's note equals its strength, and is above zero whenever its wave lifts or lowers the metal.
- Only tested: the speaker is given the levels that the meters show, and the painted metal and its outlines lie where the strengths put them. No test listens to the oscillators.

**A landing on a pattern's motionless line adds nothing to that pattern.**
- Proved: such a landing leaves the pattern exactly as it was. Whatever the player does, no pattern grows in a tick that ends with the flea over one of its lines.
- Only tested: which spots count as being on a line, that the metal is still there, and that the lines are drawn there.

**Everything on the gong shows the same moment of its motion,** so a dashed line is seen where its pattern is motionless, however loud the gong.
- Only tested: in consecutive frames of the built game, from a whisper to a roar, each line, groove, rope, cross, ring, flash and shadow stays within 1 unit of its spot of the metal, in a picture 1000 wide. The painted metal ends within 3 of the rim.

**Each prize is collected once, and only by touching it.**
- Proved: in play, a prize is collected exactly when it's out of its glass and the flea touches it, and then it stays collected. A new game has none. The progress that's made for saving lists just the collected prizes, and a resumed game has just those listed.
- Only tested: how close counts as touching, the count on the shelf, and the trip through the browser's storage.

**Each prize needs a different mixture.**
- Proved: glass breaks only while the gong sounds its mixture, and no sound is the mixture of two prizes.
- Only tested: the right mixture does break the glass, and every prize can be won. A simulated player who obeys the coach wins all seven.

The rest is only tested: feeding and damping, the flea's flight, the tags' forecast, that they're clear of her shadow and in view, the controls and the layout on a phone.

## The code

The game is all in site/src.

| | |
|-|-|
| Rules, with no vars or views | spot, patterns, gong, flea, prizes, game, coach |
| From the rules to pictures and sound | camera, colors, metal, outlines, tag_row, tones, clock |
| State | session, input, saved, sound, speaker |
| Views | app, which starts the page, and the other files |

Page tests finish every CSS transition before they measure, so they can't see a drawing that lags. site/test/frames.py can, since it drives Chromium itself and reads each frame as it's shown.

The page uses Stet's look, icons, dialog and tooltips. It leaves out widgets/shortcuts, which reports presses where the game needs held keys, and widgets/toasts, since the coach's banner gives the news where the player is already looking. The tags don't use widgets/floating, which follows its anchor and keeps to the window, where they hold still inside the picture.
