# Reviews

## 2027-01-09, at 7c06a74

Two small bugs, both of layout on the smallest phones. I found none in the rules, Take back, the sound's volumes or the saves.

### What I tried

All of it was on the built page, in Chromium, with phones emulated.
- **Whole games.** A script that reads the coach and the tags won shows 1, 317 and 998, beginning the last two with the moon and the crown. It took back 102 dives. Each time the flea, the metal, the meters and the glass were restored, the clock stayed, and the same dive landed the same way.
- **Take back** by key, mouse and touch: with Space, an arrow or another finger held, in a pause, in a dialog, after a prize and after a win. The speaker's volumes followed the meters, and were zero in a pause, in a hidden tab and with the sound off.
- **Saves:** unknown details, an unknown prize, one cut short, an empty one, the largest clock, full and blocked storage, and one written by the build from before the shows.
- **Tabs:** two windows playing at once, on one show and on two, a frozen tab, and Start over on a page that Back had restored.
- **The rest:** 14 odd addresses, a list of all 999 shows, and about 20 sizes of touch screen.

### Bugs

1. **On a small upright phone, the finale's buttons cover Resume.**
   - Input: on a touch screen of 320 by 454, as a 320 by 568 phone is between the browser's bars, win a show and press Pause. Tap Resume 20 pixels left of its middle.
   - Right answer: the gong rings on, as the banner says it will. The tests mean the finale to be clear of Resume "on any touch screen".
   - What happened: Play again and Next show cover the top 28 of Resume's 44 pixels, and most of its label. The tap pressed Play again, which silenced the gong and began a new game. The best time was kept. The buttons also overlap at 320 by 480, and are clear at 360 by 512.
2. **On a short sideways phone, the dive button and Take back are cut off.**
   - Input: press Play on a touch screen of 568 by 232, which is that phone on its side.
   - Right answer: both are in view. README.md says that a touch screen shows them without scrolling, and gives no least size.
   - What happened: both run from 209 to 276 pixels down, so only the top third shows, and neither label does. They're cut off less at 568 by 260 and 667 by 265, and fit at 640 by 280.

### For the owner to decide

README.md states the first four, so they look deliberate.
1. **Should a dive that's held too long lose the chance to take it back?** With Halo at 56, I held Space for 1.2 seconds. The bad dive left 40, and she dived again by herself from the top of the bounce. B gave 39, and 56 was gone.
2. **Should a prize that was collected since the dive be kept?** With Halo at 27, I dived, shattered the sugar cube's glass, took the cube and pressed B. Halo was 27 again, and the cube stayed mine. The ticket says that glass which has shattered since is whole again, and doesn't mention prizes.
3. **Should a save be overwritten when there's no room for its copy?** With storage full, I played a save that had the key, 0:58 and 3 medals. It was overwritten with no copy and no message, so the medals were lost.
4. **Should the player be told when a save can't be read?** One with the key, an unknown prize and a best of 3:20 opened as a new game, with no message. It was copied aside, but nothing on the page brings it back.
5. **Should B and P work on a layout with no Latin letters?** When those keys send Russian letters, they do nothing. The buttons still work.
