# Reviews

## 2027-01-09, at 062594d

I built the page and played it in Chromium. There are two small bugs, both in what the notes show. I
found no wrong mark, wrong puzzle or panic.

### Bugs

1. **On a phone, a new warning is out of sight if the list of guesses has been scrolled.**
   - Input: at 667 by 375, by touch, on a blank Haze 1, press Pencil and Boat. Mark E1, D2 and E3 at
     11 pm, E2, D2 and D3 at midnight, and D2, C2 and D4 at 1 am. Swipe the notes up to read the last
     guesses. Then mark D5 at 3 am.
   - Right: the warning shows, with "Pencil the opposite will mark a cross on D5 at 3 am". The ticket
     says that the button is "in sight with the warning on a phone, upright or on its side".
   - Seen: the red frame and the button appear, but the notes show only guesses 3 to 10 and "You can
     also rub one out, or drop them all". The warning, and what the button will mark, are wholly out
     of sight until you swipe back. It also happens upright, at 390 by 664 with sixteen guesses.
   - The button itself does it too. At 667 by 375, guess boats on E1 at 11 pm, E2 at midnight, B3 at
     4 am, E6 at 1 am and D5 at 3 am, swipe to the last guess, and press Pencil the opposite. The next
     warning, that E6 is stranded, is out of sight.

2. **A logbook that's cut short names one lost night, and doesn't say that others may have gone.**
   - Input: solve Haze 1, and make a mark on each of Haze 2, 3, 4 and 5. Cut the saved text 40
     characters after the start of `haze-2`, and reload.
   - Right: README.md says that "the notes say what was lost". The later nights' names are gone, but
     the notes should say that more may be missing, as they do when they can name no night.
   - Seen: "The logbook was damaged. Haze 2 couldn't be read, so it's not begun." That's all, though
     Haze 3, 4 and 5 are not begun either.

### Known gaps, for the owner to decide

I tried each limit that README.md names. The owner has let them stand, but these can cost a player
something.

- **A tab on an older page doesn't do what README.md says.** Leave a tab open on the page from before
  Pencil the opposite (d5e8f65), and use that button in a new tab. The old tab doesn't drop the
  supposition. It fails to save, even on another night, and says "Your changes couldn't be saved on
  this device". Its new marks are gone after a reload. The page from before the pencil fails to save
  too. The supposition is dropped, without a word, when the older page is opened last, as after a
  rollback. Should Limits say so?
- **Pencil that can't be read costs the night its ink and its star.** I changed `"opposite"` to
  `"opposit"` in a starred night that was being played again. It became not begun, and the notes said
  so. Should only the pencil go?
- **A spoiled field name isn't noticed.** With `was_solved` misspelled, a night loses its star, and with
  `nested_pencil` misspelled, its supposition. The notes say nothing.
- Two tabs that were marked in the same millisecond lost a mark, six times out of six. A night that
  was solved a second before the browser crashed came back blank.

### What else I tried

- All ninety nights, read from the page and given to a solver of my own. Each has one set of tracks,
  needs every report, and has fog that splits and rejoins. Hints finish each on those tracks.
- 4,500 random clicks, drags, buoys, endings, Undos, reloads and changes of tab, with 848 presses of
  Pencil the opposite. The marks, fog, guesses and buttons matched a model of README.md's rules, and so
  did whether there was a warning.
- A search with 1,795 opposites on Murk 15. No step took over 100 ms.
- Double clicks, double taps and a held Enter on Pencil the opposite. None pressed the next button.
- Tabs that hadn't heard of another's ink, pencil or Drop it, a page brought back by Back, and a mark
  in another tab while Start over was asking.
- Storage that's full or blocked, with and without damage. The page says that it couldn't save.
- Five kinds of warning at fifteen phone sizes. The buttons were always in sight. At 360 by 560, the
  last line of what Pencil the opposite will mark is cut in half until you scroll.
- Odd addresses, which open the night that they name or else Haze 1.

### What's called proved

README.md called it proved that nothing is pencilled from a supposition whose ink another tab has
changed. The claim in `Logbook.save_draft` leaves out a supposition that's over a blank sheet. In a
scratch copy I let such pencil be saved over the other tab's ink, and logbook.stet still proved,
though a test in shelf.tests failed. The page does keep the rule, and README.md now says which part
of it is proved.
