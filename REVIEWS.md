# Reviews

## 2027-01-09, at 7c06a74

Two small bugs, both of layout on the smallest phones. I found none in the rules, Take back, the sound's volumes or the saves.

### What I tried

All of it was on the built page, in Chromium, with phones emulated.
- **Whole games.** A script that reads the coach and the tags won shows 1, 317 and 998, beginning the last two with the moon and the crown. It took back 102 dives. Each time the flea, the metal, the meters and the glass were restored, the clock stayed, and the same dive landed the same way.
- **Take back** by key, mouse and touch: with Space, an arrow or another finger held, in a pause, in a dialog, after a prize and after a win. The speaker's volumes followed the meters, and were zero in a pause, in a hidden tab and with the sound off.
- **Saves:** unknown details, an unknown prize, one cut short, an empty one, the largest clock, full and blocked storage, and one written by the build from before the shows.
- **Tabs:** two windows playing at once, on one show and on two, a frozen tab, and Start over on a page that Back had restored.
- **The rest:** 14 odd addresses, a list of all 999 shows, and about 20 sizes of touch screen.

### Bugs

1. **On a small upright phone, the finale's buttons cover Resume.**
   - Input: on a touch screen of 320 by 454, as a 320 by 568 phone is between the browser's bars, win a show and press Pause. Tap Resume 20 pixels left of its middle.
   - Right answer: the gong rings on, as the banner says it will. The tests mean the finale to be clear of Resume "on any touch screen".
   - What happened: Play again and Next show cover the top 28 of Resume's 44 pixels, and most of its label. The tap pressed Play again, which silenced the gong and began a new game. The best time was kept. The buttons also overlap at 320 by 480, and are clear at 360 by 512.
2. **On a short sideways phone, the dive button and Take back are cut off.**
   - Input: press Play on a touch screen of 568 by 232, which is that phone on its side.
   - Right answer: both are in view. README.md says that a touch screen shows them without scrolling, and gives no least size.
   - What happened: both run from 209 to 276 pixels down, so only the top third shows, and neither label does. They're cut off less at 568 by 260 and 667 by 265, and fit at 640 by 280.

### For the owner to decide

README.md states the first four, so they look deliberate.
1. **Should a dive that's held too long lose the chance to take it back?** With Halo at 56, I held Space for 1.2 seconds. The bad dive left 40, and she dived again by herself from the top of the bounce. B gave 39, and 56 was gone.
2. **Should a prize that was collected since the dive be kept?** With Halo at 27, I dived, shattered the sugar cube's glass, took the cube and pressed B. Halo was 27 again, and the cube stayed mine. The ticket says that glass which has shattered since is whole again, and doesn't mention prizes.
3. **Should a save be overwritten when there's no room for its copy?** With storage full, I played a save that had the key, 0:58 and 3 medals. It was overwritten with no copy and no message, so the medals were lost.
4. **Should the player be told when a save can't be read?** One with the key, an unknown prize and a best of 3:20 opened as a new game, with no message. It was copied aside, but nothing on the page brings it back.
5. **Should B and P work on a layout with no Latin letters?** When those keys send Russian letters, they do nothing. The buttons still work.

## 2027-01-09, second review, at 0b1022f

Four small bugs: one in the coach's advice, two of display, and one in a message. I found none in the spec's three rules, Take back, the sound or the saves.

### What I tried

I looked where the review above didn't, on the built page in Chromium. Phones, zoom and high contrast were emulated.
- **Keys alone:** steering to prizes in shows 1, 47, 96 and 998, and the focus through both dialogs, a tooltip and a change of show.
- **Fifteen minutes in real time,** measuring the live audio output each minute. The four notes kept the meters' proportions, no peak that I measured passed 0.63 of full scale, and a pause was silent. Memory stayed at about 34 MB.
- **All 999 shows,** read back from the page. They all differ, and each dealt show keeps the rules on its mixtures, its neighbors, the 85% limit and the room between globes.
- **Pointers and timing:** a pen, a button let go over the panel, a cancelled touch, turning the phone in a dive, and 13 to 360 frames a second. A dive repeated up to 0.3 seconds after Take back ended within 2 levels of the first.
- **Display:** high contrast, zoom to 400%, large text, split screens and long best times.
- **Saves:** nested, null and empty unknown details, and JSON of the wrong shape. Each was copied aside. Clearing the site's data in play pauses the game and empties it.

### Bugs

1. **By keys, the coach's cross can be too far from the prize to reach it.**
   - Input: in show 96, feed Seesaw to about 45, which frees the sugar cube at the far left. The coach says "Grab the sugar cube. Bounce on the cross, then steer to the ring under the prize." Do that with the arrows, holding Left and Up from the moment that she bounces.
   - Right answer: she takes the cube. The coach has "Louder!" for a throw that won't do, and README.md offers keys as a way to steer, and says that a player who obeys the coach wins.
   - What happened: the only cross was at the far right. A script with no reaction time bounced on it with Seesaw at 43, 38 and 37. Each time she sank below the cube while 29% to 47% of the gong's radius away, and the coach went on saying "Grab". After 14 seconds it said "Louder!", and a louder gong did get her there. The mouse gets it at the first try, and so do the keys from the unmarked spot opposite the cross. Shows 998 and 47 (the cherries) also miss by keys.
2. **In a small, nearly square window, the stage all but vanishes.**
   - Input: open the page on a touch screen of 360 by 330, like half of a phone's split screen, or at 320 by 256, which is a 1280 by 1024 window at 400% zoom.
   - Right answer: a gong that can be played. README.md says that a touch screen shows the stage, and that it shrinks if the screen is short. These are short of width, unlike the screen in the earlier review's bug 2.
   - What happened: the stage is 56 pixels wide on the first, and 16 on the second, while the panel keeps 304. Play is cut off on both sides. On the first, the welcome runs down the edge a word to a line, cut off and over Play. At 412 by 380 the stage is 108 wide.
3. **In high contrast, the meters have no bars.**
   - Input: turn on forced colors, as a Windows contrast theme does, and feed Halo to 35.
   - Right answer: Halo's bar reaches 35. The help says "Get every bar into its box".
   - What happened: the boxes are drawn, and the bars never are, in a dark theme or a light one. The numbers and the checkmarks still show.
4. **The pause promises a sound that another tab has already silenced.**
   - Input: feed Halo to 50, which frees the sugar cube, and pause. Play the same show for a second in another tab, close it, and go back to the first.
   - Right answer: words that are true. README.md says that this tab takes up the other's game as after a reload, and a reload makes no such promise.
   - What happened: it still says "The gong will ring on from where it stopped." Resume gives silence, with the cube back in its glass, and nothing says why.

### For the owner to decide

1. **Should Pause and the shelf work while a thumb is on the gong?** With one finger steering, a tap on Pause did nothing and the clock ran on. A tap on a prize didn't choose it. That's usual for a browser's buttons, but Take back and the dive button do answer a second finger.
2. **Should Escape pause while a tooltip is showing?** With a prize's tooltip open, the first Escape only closed it, and play went on. The second one paused.
