# Reviews

## Jan 7, 2027, at 15994a7
Cases use the sample catalog with May 1, Oct 15 and 300, unless they say otherwise.

### Bug: a group in place of the epithet can load, and hides a clash
- **Input:** On line 16, change Fordhook Giant's species to `Beta Cicla Group 'Fordhook Giant'`. Choose
  Chioggia beet, and then Fordhook Giant chard.
- **Right answer:** The file is refused at line 16, as it is for plain `Beta Cicla Group`. NOTES.md says
  that a species is refused if a group stands where its epithet should.
- **What it did:** The file loads, with the chard as "Beta cicla". The screen says "You can add this.
  Nothing in your basket would cross with it." The plan has the chard in flower May 31-Jul 4, 2028 and
  the beet Jun 5-Jul 9, 2028, with no warning, so both lots of seed would be crossed.
- `Beta Cicla Group (chard)` does the same. So does a group of two words, `Beta Leaf Beet Group`, which
  loads as "Beta leaf".

### For the owner to decide
These follow the tickets or the stated limits, but could hurt a borrower.
1. **Should a plant that's sown in the frosts be called ripe?** Golden Bantam, mine and sown `Oct 14`,
   "won't ripen before frost". Sown `Oct 15`, it's read as 2026, is "ripe by Feb 2, 2027", and isn't
   counted as at risk. Waltham Butternut, sown `Nov 20`, is "ripe by Mar 30, 2027". Only the season's
   first frost is checked, and not the winter before it.
2. **Should an annual be allowed to be `wintered`?** Bloomsdale spinach, next door and sown `Nov 20`, is
   taken to flower Jan 19-Feb 12. So my own Bloomsdale is to flower May 19-Jun 25 with no warning,
   though spinach that has wintered would bolt in spring. A blank date is the only careful answer, and
   a plant of mine can't have one.
3. **Should last fall's date for a biennial bring a hint?** Purple Top White Globe turnip, mine and sown
   `Nov 20`, is printed as sown in 2026 and in flower in 2028. Sorrento is then to flower from May 25,
   2027, with no warning, while a wintered turnip flowers until Jun 4. This limit is settled and in
   README.md, but nothing warns her once she has typed the date.
4. **Species that README.md says get through do give crossed plans.** `Cucurbita maxima Duchesne x
   moschata` flowers Jul 9-Sep 4 along with Waltham Butternut. Sorrento as `Brassica campestris`, a
   synonym, overlaps Prize Choy. Neither plan has a warning.
5. **Removing what blocks `u` forgets the first removal.** Remove Chioggia and choose Fordhook Giant.
   `u` names the chard as in the way, but once that's removed, `u` brings back the chard and not the
   beet. This is the open question in NOTES.md.
6. **Should two extra columns be allowed one name?** A file with two `notes` columns is refused with
   "two columns have the same name, on line 1", though README.md says that other columns are ignored.

### What was tried, and found right
- 2,000 random sessions on the built program, against a model written for this review. They chose,
  removed, undid, entered plants and changed the garden, in northern, southern and year-long seasons.
  The plans had the right choices, plants and warnings, with workable dates that were as early as the
  others allowed. A last `x` and `u` never changed the plan.
- Files with a byte order mark, CRLF, stray quotes, missing columns, odd names and odd species, and ones
  that were cut short, doubled, reached by a link or deleted while in use.
- Odd spaces in the form, up to the largest number. A plan sent to a full disk.
- Keys in the questions, pasted text, a tiny screen, and a refused `u` among 30 rivals at 80 by 24.
- An empty catalog. If `f` passes through one while the basket has a plant, the focus moves to the
  basket and stays there. The help line shows that, so it isn't counted as a bug.
- Crowded species: 100 picks among 500 beans took under 4 seconds in all, and 60 picks of
  short-flowering varieties around three growing plants took under 2.
