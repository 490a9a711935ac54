# Boats Inside the Fog

This is a deduction puzzle that you play in a browser. You're a harbor clerk with six charts, one for
each hour of the night. Three smugglers crossed the harbor inside a fog bank that drifted, split and
rejoined, and buoys counted them at certain hours. Your job is to find where they went. Cross out a
square and the charts before and after it narrow, until the fog lifts on three tracks.

There are ninety nights, thirty in each of Haze, Mist and Murk, and none needs a guess.

## Starting it

You need Stet, and Node 22.15 or later. Run this in the project's folder, and then open
http://127.0.0.1:8080.

    stet run --watch

Stet's pages are experimental, and this one has only been tried in Chromium.

## How to play

These are the rules of the sea.

- There are three boats, and each is on a foggy square of every chart.
- From one hour to the next, a boat waits or moves one square north, south, east or west. It never
  moves diagonally.
- Two boats never share a square or swap places.
- A buoy is moored where four squares meet, and those four are beside it. When it shows a number,
  that's how many boats were on them at that hour.

Mark the squares that had a boat, or cross out those that didn't. A mark doesn't say which boat it is,
and crosses alone or boats alone can solve a night.

### Your first moves

A first visit opens Haze 1. The columns of a chart are lettered A to F, and its rows are numbered 1
to 6.

1. On the chart for midnight, the buoy shows 3. Only three of its four squares have fog, so each has a
   boat. Right-click D2, E2 and D3 to mark them. The rest of that chart clears, and at 1 am only C2,
   D2 and D4 stay foggy.
2. At 11 pm, E4 and F4 have cleared too. Click E4 there, and the notes under the charts say why: "A
   boat on E4 at 11 pm would have had nowhere to go at midnight."
3. Still at 11 pm, the buoy between E3 and F4 shows 1, and E3 is the only fog that's left beside it.
   Click that buoy, and it marks the boat for you.
4. At 3 am, the buoy between C5 and D6 shows 0. Click C5 and D5 to cross them out. That clears B5 and
   C5 at 4 am, since no boat could now reach them.

Go on like that until every chart is down to three squares, and the fog lifts. If you're stuck, press
Hint, though only a night that's solved without hints gets a star.

### The controls

- **Click** a foggy square to cross it out, or drag a mouse over several. Click again to rub it out.
- **Right-click** to mark a boat, or choose Boat and then click or tap. A third boat clears the rest of
  its chart.
- **Point** at a square to see its reach an hour before and after. Click one that has cleared to
  learn why it did.
- **Click a buoy** to make the marks that its report forces on its four squares. Once the night is
  solved, that shows the other tracks that would have fitted without the report.
- **Hint** explains the next step, or names a wrong mark. **Keys** lists the keyboard's controls.
- **The logbook** opens from the night's name at the top, and lists the nights. Your marks are kept in
  the browser. The address names the night, so a friend who opens it gets the same puzzle.

### Trying a guess

**Pencil**, or P, lets you suppose. Your other marks are ink, and stay as they are until you end the
supposition in one of three ways.

- **Drop it** (D) rubs out all the pencil.
- **Ink it** (I) turns all the pencil to ink. It's offered when there's some, and no warning.
- **Ink the opposite** (O) is offered when your one guess has led to a warning. It rubs out the pencil,
  and inks a cross for a guessed boat, or a boat for a guessed cross.

**Pencil the opposite** (O) is for a guess inside a guess. It's offered when two or more guesses have
led to a warning. It rubs out the last guess and the pencil that came after it, and pencils the
opposite mark on that square. That mark isn't a guess, and the supposition goes on. At the next
warning you can press it again, or Ink the opposite if one guess is left.

## What's proved, and what's only tested

The proofs cover the functions that work out what to show and save, as long as they finish. It's only
tested that the page gives them the right night and the right marks, draws their answers, and puts
them into the right words. A voyage, below, is the three boats' tracks through one night.

### Proved

- **Boats keep the rules of the sea, and no others.** In every voyage, each moves at most one square
  an hour, and no two share a square or swap places. Any three tracks that keep those rules are a
  voyage. A move is one of the five that those rules give, and a buoy counts just its four squares.
  (voyage.stet, grid.stet, evidence.stet)
- **A puzzle has just one set of tracks.** This follows from two checks that each puzzle has to pass:
  that deduction settles every chart, and that the squares join up in only one way. (puzzle.stet,
  tracks.stet)
- **Carrying a cross never removes a true position,** forward or backward. So if your marks are
  right, so is every square that the page clears from them. (carry.stet, sheet.stet)
- **A cross narrows the other charts as far as it can for a lone boat.** A square stays foggy exactly
  when one boat could pass through it and last the night. That boat has to stay in the fog and off your
  crosses, and where you've marked three boats, it has to be one of them. (carry.stet, sheet.stet)
- **The reason for a cleared square is true of the charts on show.** With "no way in" or "no way
  out", no square is left within a move on that side, and two squares never give each other as their
  reason. With "all boats are elsewhere", at least three are marked on other squares. That holds in
  pencil too. (sheet.stet, overlay.stet)
- **The fog lifts exactly when no ink is wrong and it brings every chart down to three squares.** It
  never lifts while your marks leave a choice, and boats alone or crosses alone will do. (sheet.stet)
- **No warning is raised over right marks.** There's a warning exactly when the charts show a
  contradiction that the page looks for, and it's about one that they do show. When several charts are
  short of squares, it's about the one that the red frame's rule picks. Which of several contradictions
  comes first is otherwise only tested. (trouble.stet, passage.stet)
- **Once ink brings every chart down to three squares, either the fog lifts or there's a warning.**
  Before that, a wrong mark can go unnoticed until you ask for a hint. (finished_sheet.stet)
- **A hint names a wrong mark exactly when you have one.** Any other hint is about squares that are
  still in doubt, and its marks are right. If your marks are right, so are those that a click on a
  buoy makes. That there's always a hint to give is only tested. (deduction.stet, hint.stet)
- **The tracks that a buoy shows on a solved night fit the fog and every report but its own.** No buoy
  has two different reports for one hour. (puzzle.stet, evidence.stet)
- **If your ink is right, it's still right after Ink the opposite,** whatever was pencilled, and even
  if the saved pencil was tampered with. That ending changes just the guessed square. The notes never
  blame ink that's right, or say that right ink and right guesses clash. (overlay.stet,
  supposition.stet)
- **If your ink and the listed guesses are right, so is all the pencil,** including the marks of
  Pencil the opposite. Such a mark is checked every time: the page plays the rubbed-out guess and
  pencil again, and only makes the mark if they still bring a warning. That the button does make its
  mark, and what it rubs out, are only tested. (overlay.stet)
- **Each ending, and Pencil the opposite, is offered exactly when its rules say.** Those rules
  depend on which marks are guesses, and on what was marked before the first guess. Keeping track of
  that is only tested. (supposition.stet)
- **Drop it leaves the ink as it was, and Ink it leaves just the marks on show.** When the pencil all
  fits, Ink it lifts the fog. (supposition.stet, finished_sheet.stet)
- **Pencil covers no ink, and saving it changes no ink, star or solved night.** The functions that work
  out what a supposition shows aren't given the answer. (overlay.stet, logbook.stet)
- **Nothing is inked or pencilled from a supposition whose ink another tab has changed.** It can only
  rub out ink, as Start over does. (logbook.stet)
- **A save changes no ink but the squares that you changed,** even if another tab has marked that
  night unseen. A mark or a hint on one night leaves every other night alone. Keeping two tabs' pencil
  together is only tested. (logbook.stet, night.stet)
- **A night is logged as solved exactly when ink that solves it is saved.** It then stays solved, and
  neither gains nor loses its star. (logbook.stet)

No proof covers the browser's storage, whose [limits](#limits) are below.

### Checked each time a puzzle is set

The setter proposes puzzles at random, and it's proved that only one that passes these checks can be
made.

- The boats stay in the fog, and every report is true.
- Deduction settles every chart, with no guessing.
- Every report is needed. The puzzle keeps, for each, a voyage that only that report rules out.
- The fog is one bank at the first and last hours, and more than one in between. Counting its
  pieces is only tested.

### Only tested

- The setter finds a puzzle for each of the ninety nights. A separate, plain count finds just one
  voyage for each, and for six of them it finds more when any report is taken away.
- The ninety puzzles don't change. Their digests are taken from native code, and each night's fog and
  reports are compared with what the page shows.
- Hints can finish every night, and can do so from a random choice of right marks. Each of those hints
  is proofread from its words alone: its counts, squares and hours have to be true of the charts, and
  its conclusion has to follow from them. (proofreader.tests)
- What's said of a cleared square is true, and a buoy that makes no mark has none to make. Those
  remarks are proofread too.
- Warnings have the right words and stay on show. The count of fog that's ruled out is right, and so is
  the night that's offered next.
- A pencil click or Pencil the opposite makes its mark, the right marks are listed as guesses in the
  right order, and rubbing one out takes the right ones with it. These are compared with a plain list
  of marks.
- Saving works, with two tabs that take turns on two nights, and with two that share a supposition.
- Logbooks still open from the first version, from before the pencil and from before Pencil the
  opposite. The page from before that button can read the ink under its mark, which is tried with a
  copy of the types that it reads.
- A damaged logbook is read as far as it can be. Damage to one night's entry costs no other night
  anything, then or at the next save, and the notes tell it from a text that's cut short at any letter.
- A drag makes the same marks along a straight path, however fast it goes.
- The drawing, the pointer, touch, the keys, Undo, Start over and the first moves above all work as
  they're described here.
- The notes cover no square in some forty windows, from 320 by 256 up. New words are in sight after
  random scrolling, and so are a solved night's from every chart and buoy of Haze 1. Every hint of one
  night is tried on six phones, upright and on their sides. A test can't set the browser's font, so a
  smaller window stands in for a larger one.

## The rules in full

The brief, SPEC.md, left some things open. The sections above settle some of them, and these are the
rest.

### Puzzles

- A report is needed only if a second set of tracks would fit without it. It isn't enough that the
  page's own solver would get stuck.
- A night's puzzle never changes, since people have saved marks for it. Tests hold its fog, its
  reports and its answer fixed.

### Marks and Undo

- A drag takes every square on the straight line from one position of the pointer to the next, but
  not one whose corner it only grazes. It keeps to the chart where it began, and leaves boats alone.
  One that begins on a cross rubs out.
- A click on a buoy marks only its own four squares, even if it counted all three boats.
- Each mark or drag is one step for Undo. So are beginning a supposition, Pencil the opposite and each
  ending.
- Start over rubs out ink and pencil, and ends any supposition. It asks first, unless the fog has
  lifted. Keeping the marks is the default, and Escape keeps them. Undo takes it back.
- Undo and a hint last until you leave the night, or another tab changes that night's marks.

### Warnings and hints

- The last three squares of a chart count as boats, marked or not, when a buoy's report is judged.
- A warning stays in the notes for as long as it's true, unless a hint is naming the wrong mark.
- The red frame shows where to look, and the wrong mark may be elsewhere. When several charts are
  left with fewer than three squares, it goes on the one of them whose own marks, before any carrying,
  leave it the fewest, or the earliest on a tie. That warning comes before any other, and if it names
  an hour, it's that chart's.
- Wherever a hint goes from a buoy's count to a smaller number, that sentence says that the rest are
  marked already.

### The pencil

- Until a supposition ends, every mark is in pencil, ink can't be changed, and Hint is off. Pressing
  Pencil again only says how to get out. One can't begin once the fog has lifted. Pencil never costs
  the star, and never lifts the fog.
- Carrying, a third boat, buoys, warnings and the red frame treat ink and pencil as one sheet. The
  count of fog that's ruled out, and the mist over the town, are the ink's alone.
- Pencil marks, and the squares that clear only because of them, are hatched, and their labels say
  "in pencil". A square that the ink has cleared keeps its symbol and its reason.
- Each square that you pencil yourself is a guess. A buoy's marks aren't, and nor is the mark that
  Pencil the opposite makes. The notes list the guesses in order, and a drag's in the order that it
  passed them.
- Rubbing out or changing a pencil mark rubs out all that were made in the same step or later. A
  changed mark is a new guess, even if a buoy or Pencil the opposite had made it. A drag that rubs out
  passes over ink.
- If a warning came before any guess, the notes say that some ink is wrong, and only Drop it is
  offered. Otherwise they say what follows from a single guess, or that several and the ink can't all
  be right, and what Pencil the opposite will mark.
- If the last guess ended a drag, Pencil the opposite leaves the rest of that drag as guesses, since
  its mark rests on them. Rubbing its mark out doesn't bring the guess back, but Undo does.

### Saving, and other tabs

- Only a mark or a hint saves the logbook. Which night was last opened is kept apart from it.
- A supposition that has marks is saved with its night, which is then begun, and other tabs show it.
  One with no marks belongs to its tab, and lasts until you reload, leave the night, or another tab
  marks it.
- If another tab changes the ink, the supposition is dropped. A tab that hasn't heard of that yet
  can't pencil on it or ink anything from it.
- If another tab has only pencilled unseen, your marks go after its marks. Pencil the opposite rubs
  out unseen pencil that came after its guess, and makes no mark if its warning needed a guess that's
  no longer there.

### A damaged logbook

- Every night that can be read is kept, with its marks and its star, even if the text is no longer
  JSON. A night that can't be read is not begun. The pencil is part of its night's entry, so if it
  can't be read, nor can that night.
- The notes say what was lost, until the next save. If the text is cut short, they name the nights
  that they can, and say that others may be missing.
- That save keeps the old text in the browser's storage, under "boats-inside-the-fog.unread". If an
  earlier one is there, ".2" is added to that name, and so on.

### The screen

- The smallest window that works is 320 by 256 pixels. In any from there up, every square, buoy and
  button can be scrolled into sight and tapped, and no chart shows through the notes or the tools.
  With a large font in a small window, the notes and the tools may have to be scrolled together.
- From a width of 1120 pixels, the six charts are in one row, with the notes below them. In a narrower
  window, such as an upright phone's, the notes stay at its foot. On a phone on its side, which is a
  window that's wider than it's tall and under 512 pixels high, they go down the right, so that a hint's
  whole chart is in sight with them. That takes a width of 440 pixels. These sizes grow with the font.
- What the notes have just said is in sight, with the chart that it's about.
  - A new warning, hint or reason is scrolled into sight from its first line, and so is one that you
    ask for again. A reason comes below a warning, and if there's no room for both, it's the reason
    that's shown. The page doesn't scroll during a drag, and a guess that brings nothing new scrolls
    nothing.
  - On a phone, either way up, only the long part scrolls. A hint's reasons do, while its conclusion
    and Mark it stay in sight with its chart. If there's no room for the whole chart, its ringed squares
    come first.
  - When the fog lifts on a phone, the list of tracks scrolls between the heading and the button. The
    notes stay in sight as all six charts scroll past them, and a buoy that shows other tracks brings
    its chart into sight too.
- Two things are left out when there's no room. The town under the notes goes unless all of it fits.
  On the smallest phones, a warning's heading gives way to what Pencil the opposite will mark.

## Limits

### In saving

- A browser that's killed may lose its last minute of marks, and a night that was solved in it.
- If two tabs are marked within a few milliseconds, one of the marks may be lost.
- A newer page may save pencil that an older page doesn't know (any pencil, or an opposite). A tab that
  was already open on the older page then says that it can't save, and loses its new marks. One that's
  opened afterward drops that supposition without a word when it saves, and keeps the ink.

### In reading a damaged logbook

- Damage that leaves a readable logbook, such as a changed digit, isn't noticed.
- A misspelled name in the saved text, a night's or a field's, usually isn't noticed, so that night,
  or its marks, star or supposition, can go without a word.
- If damage gives two entries the same night's name, nothing says which is that night's, and the one
  that got further is kept.
- A damaged text is only kept aside if the browser's storage has room for it.

### On some screens and keyboards

- In high contrast (forced colors), there's no red frame and a hint's squares aren't ringed, though
  the notes still give the words.
- On a very wide screen, such as 3840 by 2160, "What you know" is squeezed to a word or two on a line.
- On a keyboard layout without Latin letters, such as Russian, the single-letter keys do nothing.

## The code

    stet test       # runs the tests, some of them in Chromium
    stet prove      # proves the claims
    stet release    # writes the site to site/dist

The program is in site/src, with each file's tests and styles beside it. The colors are in
site/style.css, and the three layouts are in site/layouts.css.

| For | Files |
|-|-|
| The rules of the sea | grid, voyage, tracks, carry, evidence, board |
| Deduction and warnings | deduction, solver, hint, trouble, passage, finished_sheet |
| Setting a puzzle | night, fog, rival, setter, puzzle |
| Ink and pencil | sheet, overlay, supposition, draft |
| The logbook | logbook, saved_pencil, salvage, and shelf, which keeps it in the browser |
| Words | wording, explanation |
| What the page knows | tonight (the night that's open), history (its marks, and Undo), aside (what was asked), game (what follows from those) |
| What the player does | marking, pencil, pen, line, commands |
| The charts | chart, square_button, scenery, symbols, smugglers, lookout |
| The notes | contents (what they say), notes, verdict, news (scrolling), toolbar, pencil_bar, skyline |
| The rest of the page | app, guide, night_picker |

A few test files have no .stet file beside them.

| For | Files |
|-|-|
| Playing in small windows | windows |
| Playing in two tabs | tabs, tabs_in_pencil |
| Checking a hint from its words alone | proofreader |
| Helpers for the other tests | page_helpers, samples, damage, old_saves |

The page uses Stet's look, icons, dialog, shortcuts and undo. It leaves out toasts and tooltips,
because an explanation has to stay in view while you study the charts, and work on a touch screen. The
clerk's notes do that job. It leaves out tabs, because the six hours have to be seen side by side, and
list_keys, because that moves along one line, and the squares are a grid.
