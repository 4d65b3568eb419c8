# Reviews

## Jan 7, 2027, at 15994a7
Cases use the sample catalog with May 1, Oct 15 and 300, unless they say otherwise.

### Bug: a group in place of the epithet can load, and hides a clash
- **Input:** On line 16, change Fordhook Giant's species to `Beta Cicla Group 'Fordhook Giant'`. Choose
  Chioggia beet, and then Fordhook Giant chard.
- **Right answer:** The file is refused at line 16, as it is for plain `Beta Cicla Group`. NOTES.md says
  that a species is refused if a group stands where its epithet should.
- **What it did:** The file loads, with the chard as "Beta cicla". The screen says "You can add this.
  Nothing in your basket would cross with it." The plan has the chard in flower May 31-Jul 4, 2028 and
  the beet Jun 5-Jul 9, 2028, with no warning, so both lots of seed would be crossed.
- `Beta Cicla Group (chard)` does the same. So does a group of two words, `Beta Leaf Beet Group`, which
  loads as "Beta leaf".

### For the owner to decide
These follow the tickets or the stated limits, but could hurt a borrower.
1. **Should a plant that's sown in the frosts be called ripe?** Golden Bantam, mine and sown `Oct 14`,
   "won't ripen before frost". Sown `Oct 15`, it's read as 2026, is "ripe by Feb 2, 2027", and isn't
   counted as at risk. Waltham Butternut, sown `Nov 20`, is "ripe by Mar 30, 2027". Only the season's
   first frost is checked, and not the winter before it.
2. **Should an annual be allowed to be `wintered`?** Bloomsdale spinach, next door and sown `Nov 20`, is
   taken to flower Jan 19-Feb 12. So my own Bloomsdale is to flower May 19-Jun 25 with no warning,
   though spinach that has wintered would bolt in spring. A blank date is the only careful answer, and
   a plant of mine can't have one.
3. **Should last fall's date for a biennial bring a hint?** Purple Top White Globe turnip, mine and sown
   `Nov 20`, is printed as sown in 2026 and in flower in 2028. Sorrento is then to flower from May 25,
   2027, with no warning, while a wintered turnip flowers until Jun 4. This limit is settled and in
   README.md, but nothing warns her once she has typed the date.
4. **Species that README.md says get through do give crossed plans.** `Cucurbita maxima Duchesne x
   moschata` flowers Jul 9-Sep 4 along with Waltham Butternut. Sorrento as `Brassica campestris`, a
   synonym, overlaps Prize Choy. Neither plan has a warning.
5. **Removing what blocks `u` forgets the first removal.** Remove Chioggia and choose Fordhook Giant.
   `u` names the chard as in the way, but once that's removed, `u` brings back the chard and not the
   beet. This is the open question in NOTES.md.
6. **Should two extra columns be allowed one name?** A file with two `notes` columns is refused with
   "two columns have the same name, on line 1", though README.md says that other columns are ignored.

### What was tried, and found right
- 2,000 random sessions on the built program, against a model written for this review. They chose,
  removed, undid, entered plants and changed the garden, in northern, southern and year-long seasons.
  The plans had the right choices, plants and warnings, with workable dates that were as early as the
  others allowed. A last `x` and `u` never changed the plan.
- Files with a byte order mark, CRLF, stray quotes, missing columns, odd names and odd species, and ones
  that were cut short, doubled, reached by a link or deleted while in use.
- Odd spaces in the form, up to the largest number. A plan sent to a full disk.
- Keys in the questions, pasted text, a tiny screen, and a refused `u` among 30 rivals at 80 by 24.
- An empty catalog. If `f` passes through one while the basket has a plant, the focus moves to the
  basket and stays there. The help line shows that, so it isn't counted as a bug.
- Crowded species: 100 picks among 500 beans took under 4 seconds in all, and 60 picks of
  short-flowering varieties around three growing plants took under 2.

## Jan 7, 2027, a second look, at 0eaf67a
Cases use the sample catalog with May 1, Oct 15 and 300, unless they say otherwise. No code has changed
since the review above, so its bug and its six questions still stand.

### Bug: a stand-in or a rank in place of the epithet can load, and hides a clash
This is close kin to the bug above, but has no group in it.
- **Input:** Add this as line 59, and choose it and Waltham Butternut:
  `Squash,Cucurbita interspecific hybrid,Tetsukabuto,insect,,14,55,45,130,5,16`
- **Right answer:** The file is refused at line 59. NOTES.md says that a species is refused if a rank or
  a word such as `hybrid` stands where its epithet should.
- **What it did:** It loads as "Cucurbita interspecific". The plan has both squashes in flower
  Jul 9-Sep 4, with no warning, though Tetsukabuto is half moschata.
- Fordhook Giant as `Beta subvar cicla` loads as "Beta subvar", and is planned to flower with Chioggia.
  `Cucurbita varieties`, `Cucurbita mixture` and `Beta cultivars` load too.

### Bug, minor: a full species is refused as lacking its genus and epithet
- **Input:** On line 16, change Fordhook Giant's species to `"Beta vulgaris, Cicla Group"`, in quotes.
- **Right answer:** It loads as Beta vulgaris. README.md says that a subspecies or a group after the
  epithet is ignored, and so is anything else there but the six words and signs that it lists.
- **What it did:** It exits with 1, and says "line 16: the species needs its genus and epithet in full,
  as in Beta vulgaris".
- So it does for `Beta vulgaris(Cicla Group)`, and for a no-break space after the genus or the epithet,
  as in a name that's pasted from a web page. That cell looks just like the message's own example.

### For the owner to decide
These follow the tickets or the stated limits, but could hurt a borrower.
1. **Should she be told when a new start moves her growing plants by a year?** Enter Purple Top White
   Globe turnip as mine, sown `Jul 1`. It flowers May 6-Jun 4, 2028. Change the start to `Oct 16`, to
   plan 2028. With no question, the turnip is now sown in 2028 and flowers in 2029. Sorrento is then to
   flower from May 25, 2028, with no warning, while the turnip that she meant is in flower.
2. **Should a start that has just passed mean today?** On Jan 7, a start of `Jan 1` gives a plan for
   2028. NOTES.md has the rule, but README.md doesn't, and the only sign on the screen is the year.
3. **Should an epithet that no other row shares be questioned?** `Cucurbita maxima-moschata` is planned
   to flower with Waltham Butternut, and `Beta Fordhook Giant` with Chioggia, with no warning. A common
   name such as `Swiss chard` loads as a species too. README.md's limits name none of these forms.
4. **Is the wait acceptable when the flowers last for weeks?** README.md warns of varieties that flower
   for only a few days. With 500 beans that flower for 7 to 21 days, nearly half of them by insects, a
   season of Feb 1 to Dec 15 and three beans next door, one pick took 9 seconds on a busy machine, with
   30 chosen. That was the worst of 68 generated catalogs, and most never took a second.

### Blemishes on the screen
- A scrolled basket can begin with a "ripe by" line whose plant is out of sight.
- With a last frost of Apr 24, the chart is headed "Apr  Jun", so flowers on May 11 begin under "Apr".

### What was tried, and found right
- The mouse, which is on though README.md doesn't mention it. Clicks and the wheel select the right
  rows, and a click outside a question changes nothing.
- 100 random sessions of 144 actions in a real terminal, with clicks, the wheel and resizing among the
  keys. The marks agreed with the verdicts below them. The basket's counts, its "at risk" and the space
  left agreed with the printed plan.
- Ctrl-Z and `fg` with the plan sent to a file, a plan sent down a pipe, and resizing during a question.
- Thirteen time zone settings, including one where it's already tomorrow. An unknown one is refused.
- Numbers as spreadsheets write them, such as `0,5`, `1,500`, `20.0` and `1e1`. Each is read rightly or
  refused. Blank columns, headers that differ only in capitals, cells of several lines, semicolons,
  UTF-16, Latin-1, and names that are invisible or hold an escape.
- A file of 20,000 species, from loading to the plan, in under 2 seconds.
