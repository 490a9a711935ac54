# Boats Inside the Fog

A deduction puzzle. You're a harbor clerk with six charts, one for each hour of the night. Three
smugglers crossed the harbor inside a fog bank that drifted, split and rejoined, and buoys counted
them at certain hours. Cross out a square and the charts before and after it narrow, until the fog
lifts on three tracks. There are ninety nights, in three weathers, and none needs a guess.

It's written in Stet, whose pages are experimental. It has only been tried in Chromium.

    stet run --watch    # serves it at http://127.0.0.1:8080, with Node 22.15 or later
    stet test           # runs the tests, some of them in Chromium
    stet prove          # proves the claims
    stet release        # writes the site to site/dist

## How to play

- **Click** a foggy square to cross it out, or drag a mouse over several. Click again to rub it out.
- **Right-click** to mark a boat, or choose Boat. A third boat clears the rest of its chart.
- **Point** at a square to see its reach an hour before and after. Click one that has cleared to
  learn why it did.
- **Click a buoy** to make the marks that its report forces. Once the night is solved, that shows
  the other tracks that would have fitted without the report.
- **Hint** explains the next step, or names a wrong mark. **Keys** lists the keyboard's controls.
- The logbook, at the top, lists the nights. Marks are kept in the browser, and the address names
  the night, so a friend who opens it gets the same puzzle.

## The rules that it keeps

The brief left some things open, and this is how they were settled.

- A move is one square north, south, east or west, or none. There are no diagonal moves.
- A buoy is moored where four squares meet, and those four are beside it.
- A mark doesn't say which boat it is. Crosses alone or boats alone can solve a night.
- A report is needed only if a second set of tracks would fit without it. It isn't enough that the
  page's own solver would get stuck.
- A night's puzzle never changes, since people have saved marks for it. A test holds it fixed.

### Proved

- **Boats keep the rules of the sea.** In every voyage, each moves at most one square an hour, and no
  two share a square or swap places. (voyage.stet)
- **Carrying a cross never removes a true position,** forward or backward. It never brings a square
  back, and each square that it leaves has a way in and a way out. (carry.stet)
- **If your marks are right, so is every square that the page clears from them,** and no buoy's
  report is judged to be broken. (sheet.stet, trouble.stet)
- **A hint's marks are right,** and a mark that it calls wrong is wrong. The sentences that explain
  it are only tested. (deduction.stet, hint.stet)
- **A puzzle has just one set of tracks.** This follows from two checks that each puzzle has to pass:
  that deduction settles every chart, and that the squares join up in only one way. (puzzle.stet,
  tracks.stet)

### Checked each time a puzzle is set

The setter proposes puzzles at random, and it's proved that only one that passes these checks can be
made.

- The boats stay in the fog, and every report is true.
- Deduction settles every chart, with no guessing.
- Every report is needed. The puzzle keeps, for each, a voyage that only that report rules out.
- The fog is one bank at the first and last hours, and more than one in between. Counting its
  pieces is only tested.

### Only tested

- That the setter finds a puzzle for each of the ninety nights. A separate, plain count finds just
  one voyage for each, and for six of them it finds more when any report is taken away.
- That hints can finish every night, and can do so from a random choice of right marks.
- The other warnings, such as a stranded boat, and when a night counts as solved.
- What "one square" and "beside a buoy" mean, since the claims share those definitions with the code.
- All that's drawn and said, the pointer, touch and keys, Undo, saving, two tabs at once, and the
  layout at three sizes.

## The code

It's all in site/src, with each file's tests and styles beside it.

| For | Files |
|-|-|
| The rules | grid, voyage, tracks, carry, evidence, board |
| Deduction | deduction, solver, hint, trouble |
| Setting a puzzle | night, fog, rival, setter, puzzle |
| The player's marks | sheet, logbook |
| Words | wording, explanation |
| State and input | game, pen, commands |
| Views | app, chart, square_button, scenery, symbols, smugglers, lookout, notes, verdict, toolbar, guide, night_picker, skyline |

It uses Stet's look, icons, dialog, shortcuts and undo. It leaves out these parts:

- toasts and tooltips, because an explanation has to stay in view while you study the charts, and
  work on a touch screen. The clerk's notes do that job.
- tabs, because the six hours have to be seen side by side.
- list_keys, because it moves along one line, and the squares are a grid.
