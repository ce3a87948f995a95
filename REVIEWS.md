# Reviews

Each review describes the page as it was then. Bugs 1, 2, 5 and 6 have since been mended, and so have
"A row that begins with `#` can lose a collapse" and "A tie can close the gap at a blockage". The rest
are open.

## 2027-01-08, at c707c36

The examples are on a 100 m tunnel from A to B, with one run from A unless they say otherwise. A slash
separates a log's lines. Everything here was seen on the page or in its exports.

### What I tried

- About 60 logs, pasted into the form in Chromium: odd headers, marks, quotes, `#`, and one log twice.
- 99 generated tunnels of up to 30 km, with pins, ties and runs from both shafts. In the CSV, every
  defect's and connection's distance and clock position, and every gap, matched a separate model. Each
  report added up, kept the findings in order, and printed no gap as sound.
- Reversing a pinned run twice, undo, two tabs, full or damaged storage, bad slip limits and odd names.
- Two 3,000-line runs in one tunnel, and a job of 300 tunnels. Loading, reversing and exporting took
  under 10 s in all for either.

### Bugs, worst first

**1. A column's title is read as a start or finish mark, so a defect is put on the wrong pipe.**
- Input: `Distance,End (m),Code / 0,,ST / 20,60,DES / 100,,FH`.
- Right answer: deposits at 20.00 m, with "End (m): 60" in the notes. README.md names this very title,
  under "A second distance or code", and says that it goes in the remark with no query. The crew logged
  nothing before 20 m.
- It did: **D1 Deposits from 0.00 to 20.00, and Sound from 20.00 to 100.00**, on the page and in the
  report. The one query says that line 3 "has no start". `Finish (m)` does the same.
- `Distance,End (m),Code,CD / 0,0,ST, / 70,70,CL, / 100,100,FH,` makes a crack at one spot 70 m long.
- `Distance,Code,Start time / 0,ST,09:00 / 20,CL,09:12 / 100,FH,09:40` runs the crack from 20 to 100 m.
- It can happen with no query. In
  `Distance,Code,CD,End time / 0,ST,,09:00 / 20,DES,S,09:10 / 30,DES,,09:15 / 100,FH,,09:40` the
  deposits have no finish, so they should run to 100 m, with a query. They stop at 30 m, and the rest is
  Sound.

**2. If a sheet's first column is titled `#`, its row numbers can be taken for metres.**
- Input: `#,Code,Clock,Distance / 0,ST,,0 / 1,CL,3,20.5 / 2,XP,,61 / 3,FH,,100`.
- Right answer: a crack at 20.50 m and a collapse at 61.00 m, or else a refusal, as `#,Distance,Code`
  gets. README.md lets a line that begins with `#` be skipped, but the sheet says which column is the
  distance, and no owner would want a collapse put 59 m from where it was logged.
- It did: saved the log, with **the crack at 1.00 m, the collapse at 2.00 m**, 97 m not surveyed, and no
  query. If the rows count from 1, the only query is about zeroing the counter.

**3. A typed line can be taken for a header, and dropped.** This needs an unlucky remark.
- Input: `0 ST / 10 JN / 20 OB, cable, defect`.
- Right answer: an obstruction at 20.00 m, or a refusal. The line has a reading and a code, and README.md
  says that nothing a crew logged is dropped.
- It did: saved the log, with no defects, no row for that line and no query. If another line follows, as
  in `0 ST / 20 OB, cable, defect / 100 FH`, that good line is the one that's refused.

**4. Undo stops after 100 changes, and nothing says so.**
- Input: add a tunnel, delete it, press Reverse 100 times on another tunnel's run, and undo everything.
- Right answer: the tunnel comes back. README.md says that changes can be undone until you reload or
  another tab makes one, and the page says "Undo brings it back".
- It did: disabled Undo after 100 presses, and the tunnel was gone.

### For the owner to decide

These follow README.md's rules, but could hurt someone. None of them has a query unless it says so.

- **A row that begins with `#` can lose a collapse.** `Photo,Distance,Code / ,0,ST / #P2,20,XP / ,100,FH`
  has no defects, and is sound throughout.
- **A long defect can be called sound along its whole length.** `20 DES 5-7 silt start` and
  `60 DES 5-7 silt end` are two spots, with sound pipe between. So are `begin` and `finished`, `[S1]` and
  `[F1]`, and `S1/S2` and `F1/F2`. An extent under `Until (m)` or `Length (m)` is only a note, and will be
  under `End (m)` too once bug 1 is mended.
- **A lost view can come back too soon.** `0 ST / 20 CU under water start / 21 JN / 60 CU under water end /
  100 FH` is sound from 21 to 60 m. `0 ST / 20 CU / 21 RF felt / 100 FH` is sound from 21 m. A query says
  how long the view was taken to be lost.
- **A tie can close the gap at a blockage.** Take `0 ST / 57.5 OB / 58 SA / 58.5 REM rod pushed on`, and
  `0 ST / 39.6 OB / 40 SA` from B. The note lets the obstructions be tied, and then the 2 m that nobody saw
  are gone, and the tunnel is sound throughout.
- **An unmapped abandonment leaves pipe sound.** `0 ST / 20 ABN / 50 JN / 100 MH` is sound from 50 m, and
  `0 ST / 101 JN / 105 ABN` throughout. A query names the code.
- **Correcting a crew's name drops its codes' meanings from that run.** With SC mapped to Crack,
  `0 ST / 20 SC S / 60 SC F / 100 MH` has a 40 m crack. Rename the crew, and it's sound throughout.
- **A shaft's number can be lost.** From B, `0 MH 1204` is a shaft at "8 to 12" o'clock, and 1204 is
  nowhere in the schedule. `MH 1305` keeps its number.
- **The report's lengths and totals can be out by more than 0.1 m,** which the ticket may not allow. A gap
  from 50.09 to 50.11 has a length of 0.2. Nine like it total 1.8 m, where the page has 0.18 m. It errs
  toward "not surveyed". A crack from 30.05 to 30.14 errs the other way, and is a spot with 100.0 m sound.
- **One reference can cover opposite walls.** If three runs log `50 CL`, `50.1 CL 3` and `50.2 CL 9`, all
  are D1, and the count is one defect.
- **Some work goes without a question.** A deleted tunnel is lost at the next reload. With no tunnels left,
  Start empty also drops the codes' meanings.

## 2027-01-08, at a3c6978

This looks where the review above didn't, and its bugs are numbered on from there. The examples are
written the same way, and everything was seen in Chromium.

### What I tried

- Matching with three runs, crossing marks, punctuation in remarks, and older jobs whose lines are now
  refused.
- Changing earlier entries: a pinned log, the shafts' names, landmarks, and a pinned run's direction.
- The drawings, and the tables' pages, sorting, search and filter. Zooming and filtering changed no export.
- Log files with a byte-order mark, other line endings or other encodings, odd dates, and double clicks.
- 1,100 random presses, half of them shared between two tabs, and 300 tunnels of junk logs. Nothing
  panicked. In one tab, undoing and redoing it all gave the same jobs back. A run that was saved just
  before the browser was killed came back.
- A real paste of 3,000 lines took half a second, and 200 pins with 150 ties were no trouble. A job of
  90,000 lines took about 3 s for each change.

### Bugs, worst first

**5. Reversing twice can take out a pin, and then a gap is called sound.** This needs a job that was
saved before 4daa428, or any other saved log with a pinned line that's now refused.
- Input: open a job whose Run 1 is `Distance,To (m),Code / 0,,ST / 50,55,DES / 60,,XP / 62,,SA`, with 50
  pinned to a landmark at 46 m. Run 2 is `0 ST / 39 SA`, from B. Press Reverse twice on Run 1. Then mend
  its refused line by retitling To (m) as Until.
- Right answer: the collapse at 56.00 m, and 58.00 to 61.00 m not surveyed, which is what you get without
  the two presses. SPEC.md says that reversing twice restores a run.
- It did: dropped the pin with no warning. **The collapse is at 60.00 m, the tunnel is sound throughout,**
  and there's no query.

**6. A size becomes a clock position if a full stop or a semicolon follows its unit.**
- Input: `0 ST / 20 CL 5 mm. / 100 FH`, from B.
- Right answer: a crack with no clock position and the remark "5 mm.", as `CL 5 mm` and `CL 5 mm, wet`
  get. README.md says that a number with a unit after it is a size.
- It did: **put the crack at 7 o'clock, with the note "As seen from B: mm."**, on the page and in the CSV.
  The width is gone, and there's no query. `CL 5 mm; wet`, `DES 10 %.` and the row `40,CL,5,mm` go the
  same way.
- It can count a defect twice, too. If one run logs `50 CL 5 mm.` and another `50 CL 12`, they're D1 and D2.

**7. With three runs, two sightings that are 10 cm apart can be two defects.**
- Input: `0 ST / 50 CL 3 / 100 FH` and `0 ST / 50.5 CL 3 / 100 FH` from A, and `0 ST / 49.4 CL 9 / 100 FH`
  from B.
- Right answer: the last two share a reference, and the pipe between them is defective. README.md says
  so of any two runs' sightings within half a metre, if their kinds and clock positions agree.
- It did: listed D1 at 50.00 and 50.50, **Sound from 50.50 to 50.60, and D2 at 50.60**. Delete the first
  run, and those two become one defect. A test's plain model matches in the same way, so the owner may
  prefer to change README.md.

### For the owner to decide

README.md's rules allow these, but they could hurt someone. None has a query unless it says so.

- **A line with no code can turn the schedule inside out.** `0 ST / 20 start of silt / 60 end of silt /
  100 FH` has no defects. The silt's 40 m are the only sound pipe, and the rest is not surveyed, since
  START and END are usual codes.
- **Two cracks on opposite walls swap ends.** `10 CL 3 S / 20 CL 9 S / 30 CL 3 F / 40 CL 9 F` gives 10 to
  40 m at "3, then 9" and 20 to 30 m at "9, then 3". The crew meant 10 to 30 at 3, and 20 to 40 at 9.
- **Ordinary words can join two spots.** `20 CL 3 crack starts at joint` and `70 CL 9 crack ends at joint`
  are one crack, 50 m long.
- **A photo's name can end a defect, even if the sheet has a CD column.** `Distance,Code,CD,Photo / 0,ST,, /
  20,DES,S1, / 30,DES,,F1 / 100,FH,,` is sound from 30 m, though no finish was logged.
- **A second code under another title is only a note.** `Distance,Code,Code 2 / 0,ST, / 20,JN,XP / 100,FH,`
  has no defects, though XP is a collapse.
- **A mark's number can become a clock position.** From B, `20 DES S 1` and `60 DES F 1` are deposits at
  11 o'clock.
- **Deleting a landmark takes its pins with no question or notice, and can close a gap.** Take
  `0 ST / 55 JN / 60 SA`, with 55 pinned to a landmark at 50 m, and `0 ST / 41 SA` from B. Delete the
  landmark, and the 4 m that weren't surveyed are sound.
- **Correcting a log can hand a pin to another line.** Pin 20 in `0 ST / 20 JN / 22 XP / 100 FH` to a drain
  at 19 m, and then take 2 m off the later readings. The collapse is now pinned to the drain.
- **Swapping the shafts' names moves every run to the other end.** A crew that went in by A is then said
  to have gone in by B, and a crack that was 20 m from A is 20 m from B.
- **Reversing a run that's pinned to its far shaft piles its defects there.** With `0 ST / 20 CL 3 /
  60 XP / 102 MH`, and 102 pinned to B, both defects go to 100 m. Where another run saw nothing, the pipe
  is then sound. A query says that the run begins 102 m outside B.
- **The drawing can hide a collapse.** In `0 ST / 40 CU S / 55 XP 12 / 70 CU F / 100 FH`, the gap's label
  covers its mark. A structural defect that's all round hides any others inside it. Their names still
  show, unless they're crowded: of ten defects 2 m apart in a 1 km tunnel, the export names six cracks and
  not the collapse. Four landmarks in that tunnel's last 40 m push out the last shaft's name.
- **A log that's being typed can be lost.** Load a file replaces it without asking, and Ctrl+Z doesn't bring
  it back. Edit run closes without a word if another tab deletes that run.
