# Reviews

The bugs in both reviews of 2027-01-09 have been fixed, and so have the second's two points about an
upright phone. The owner has settled their other questions as limits, which README.md gives.

## 2027-01-09, at 062594d

I built the page and played it in Chromium. There are two small bugs, both in what the notes show. I
found no wrong mark, wrong puzzle or panic.

### Bugs

1. **On a phone, a new warning is out of sight if the list of guesses has been scrolled.**
   - Input: at 667 by 375, by touch, on a blank Haze 1, press Pencil and Boat. Mark E1, D2 and E3 at
     11 pm, E2, D2 and D3 at midnight, and D2, C2 and D4 at 1 am. Swipe the notes up to read the last
     guesses. Then mark D5 at 3 am.
   - Right: the warning shows, with "Pencil the opposite will mark a cross on D5 at 3 am". The ticket
     says that the button is "in sight with the warning on a phone, upright or on its side".
   - Seen: the red frame and the button appear, but the notes show only guesses 3 to 10 and "You can
     also rub one out, or drop them all". The warning, and what the button will mark, are wholly out
     of sight until you swipe back. It also happens upright, at 390 by 664 with sixteen guesses.
   - The button itself does it too. At 667 by 375, guess boats on E1 at 11 pm, E2 at midnight, B3 at
     4 am, E6 at 1 am and D5 at 3 am, swipe to the last guess, and press Pencil the opposite. The next
     warning, that E6 is stranded, is out of sight.

2. **A logbook that's cut short names one lost night, and doesn't say that others may have gone.**
   - Input: solve Haze 1, and make a mark on each of Haze 2, 3, 4 and 5. Cut the saved text 40
     characters after the start of `haze-2`, and reload.
   - Right: README.md says that "the notes say what was lost". The later nights' names are gone, but
     the notes should say that more may be missing, as they do when they can name no night.
   - Seen: "The logbook was damaged. Haze 2 couldn't be read, so it's not begun." That's all, though
     Haze 3, 4 and 5 are not begun either.

### Known gaps, for the owner to decide

I tried each limit that README.md names. The owner has let them stand, but these can cost a player
something.

- **A tab on an older page doesn't do what README.md says.** Leave a tab open on the page from before
  Pencil the opposite (d5e8f65), and use that button in a new tab. The old tab doesn't drop the
  supposition. It fails to save, even on another night, and says "Your changes couldn't be saved on
  this device". Its new marks are gone after a reload. The page from before the pencil fails to save
  too. The supposition is dropped, without a word, when the older page is opened last, as after a
  rollback. Should Limits say so?
- **Pencil that can't be read costs the night its ink and its star.** I changed `"opposite"` to
  `"opposit"` in a starred night that was being played again. It became not begun, and the notes said
  so. Should only the pencil go?
- **A spoiled field name isn't noticed.** With `was_solved` misspelled, a night loses its star, and with
  `nested_pencil` misspelled, its supposition. The notes say nothing.
- Two tabs that were marked in the same millisecond lost a mark, six times out of six. A night that
  was solved a second before the browser crashed came back blank.

### What else I tried

- All ninety nights, read from the page and given to a solver of my own. Each has one set of tracks,
  needs every report, and has fog that splits and rejoins. Hints finish each on those tracks.
- 4,500 random clicks, drags, buoys, endings, Undos, reloads and changes of tab, with 848 presses of
  Pencil the opposite. The marks, fog, guesses and buttons matched a model of README.md's rules, and so
  did whether there was a warning.
- A search with 1,795 opposites on Murk 15. No step took over 100 ms.
- Double clicks, double taps and a held Enter on Pencil the opposite. None pressed the next button.
- Tabs that hadn't heard of another's ink, pencil or Drop it, a page brought back by Back, and a mark
  in another tab while Start over was asking.
- Storage that's full or blocked, with and without damage. The page says that it couldn't save.
- Five kinds of warning at fifteen phone sizes. The buttons were always in sight. At 360 by 560, the
  last line of what Pencil the opposite will mark is cut in half until you scroll.
- Odd addresses, which open the night that they name or else Haze 1.

### What's called proved

README.md called it proved that nothing is pencilled from a supposition whose ink another tab has
changed. The claim in `Logbook.save_draft` leaves out a supposition that's over a blank sheet. In a
scratch copy I let such pencil be saved over the other tab's ink, and logbook.stet still proved,
though a test in shelf.tests failed. The page does keep the rule, and README.md now says which part
of it is proved.

## 2027-01-09, a second review, at baf6829

I built the page and played it in Chromium, looking where the review above didn't: odd windows, solved
nights, hints from many sheets, and other kinds of input. There's one more bug, in the layout. I found
no wrong mark, wrong hint or panic. The code hasn't changed, so the two bugs above still stand.

### Bug

1. **In a small window that's wider than it's tall, the notes cover part of every chart, and the night
   can't be played by touch or mouse.** An upright phone in split screen has such a window.
   - Input: open Haze 1 at 412 by 380, by touch. Scroll until the chart for 11 pm is at the top, and
     try to mark its boat on E1. Then cross out C2 at midnight, and tap E2 at midnight.
   - Right: every square and buoy can be seen and tapped, as they can at 412 by 413. README.md says
     that the notes go down the right "so that a hint's whole chart is in sight with them".
   - Seen: columns E and F of all six charts are under the notes, with four of the seven reports, and
     the page doesn't scroll sideways. The charts show through the toolbar, so the tap on E2 presses
     Undo, and the cross on C2 goes. F2 is under Start over.
   - At 390 by 350, columns D to F are lost, and at 360 by 320, C to F. At 320 by 256, which is a
     desktop at 400% zoom, it's B to F. With the browser's font set to 24 pixels, column F is lost on
     an ordinary phone on its side, at 667 by 375.

### For the owner to decide

README.md promises nothing about these, but a player could be put out by them.

- **On an upright phone, a solved night can show false tracks with no words in sight.** At 390 by 844,
  solve Haze 1, scroll to the top, and tap the buoy at E2–F3 at 11 pm. The boats move, the buoy turns
  red and the chart gets the red frame, as if the answer were wrong. "If that buoy had been silent" and
  Back to the true tracks are below the window. So is "The fog lifts", if the last mark is at 11 pm.
- **On an upright phone, a long hint hides Mark it until the notes are scrolled.** Try Murk 28's eighth
  hint at 390 by 664. At 360 by 560, its conclusion is hidden too. On a phone on its side, both stay put.
- **In high contrast (forced colors), there's no red frame, and a hint's squares aren't ringed.** The
  notes still give the words.
- **On a very wide screen, the rules are squeezed.** At 3840 by 2160, "What you know" has a word or two
  on each line.
- With a Russian keyboard layout, the keys for P and X do nothing.

### What else I tried

- All ninety nights in one logbook, solved by hints and following "On to…" to the last night's words.
  On each I clicked every buoy, 1,069 in all, and checked the tracks that it showed with code of my
  own. They keep the rules and break only that report, and the drawing, the rings and the words agree.
- Whether there's always a hint, which is only tested. In a scratch copy, hints finished each night from
  3,000 random sheets of right marks, and the project's proofreader passed every sentence.
- 312 changed numbers in a saved night with ink, pencil and an opposite, from -1 to 2^63 - 1, each
  followed by a buoy, O, D and H. None caused a panic or blanked a chart.
- Double clicks or taps on Mark it, Ink it and Ink the opposite at nine sizes, and on the logbook's
  links and Start over's answers. None made a stray mark or left the night.
- Quick taps on neighboring squares, a wide fingertip on every foggy square and buoy of Murk 1, a swipe,
  a stylus, a right click during a drag, held Enter and Space, a capital P, and keys behind each dialog.
- Back and Forward with a hint on show, and How to play during a supposition. No hint leaked into
  another night, and Undo outlasted How to play.
- About thirty window sizes, from 280 by 653 to 5120 by 2700, and fonts of 20 and 24 pixels.
- The time to go to each night. The slowest, Murk 15, took 0.2 seconds.
