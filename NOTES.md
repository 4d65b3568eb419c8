# Notes

## Open questions
None.

## Rules that must always hold
1. Nothing that I choose flowers together with a choice or a growing plant that it can cross with,
   whatever their crops are called, and whichever of the printed days I sow on. That includes an
   annual that's sown too early.
2. I'm only offered a variety whose seed can ripen before my first frost. It does ripen from every
   sowing day that I'm given, and none of those is before it can stand it, or before I can start.
3. The minimum plant counts in my basket, with those of my growing plants, always fit the bed, which
   has exactly the space that I typed, with commas or without.
4. I'm not refused a variety that I could have saved beside what's growing, whatever order I choose
   in.
5. Nothing leaves my basket unless I agree to it, and what's printed is what's in my basket.
6. A growing plant's dates never move to make way for a choice, and no change of garden moves it to
   another year unless I agree.
7. If a growing plant of mine will cross or won't ripen, I'm told, and never otherwise. An annual
   that's sown too early is never called ripe: I'm told that it's too early, in place of whether it
   will ripen.
8. If I remove something and press `u` straight away, my basket and my plan are exactly as they were.
   Unless I press `u`, what I've removed counts for nothing in my marks or my plan.
9. No file that loads has two species that are one slip apart, whatever the order of its rows.

## Other rules
### The garden
- A date is typed as `May 10` or `10 May`. Feb 29 is refused, and so is one day for both frosts.
- Today is the day on which she last submitted the form, however long the program has run. A basket
  keeps its dates until she submits it again, even if some of them have passed.
- The season is the one that ends at the next first frost after the start. If the first frost comes
  earlier in the year than the last, it runs through New Year.
- Space is in square feet. It may have no commas, or all those that the screen would give it, as in
  `1,200.5`. Any other comma is refused, since `12,5` may mean twelve and a half.

### Choices
- A self-pollinator can clash with a wind- or insect-pollinated variety of its species.
- Biennials take two years, with the same frost dates in both. So they clash with each other, but not
  with an annual that flowered the year before, even one that's sown too early.
- Seed that would be ripe on the day of the first frost is too late.
- Every variety holds its space all season, even if another is sown after it.
- A variety that both clashes and doesn't fit is marked as a clash.
- Adding or removing a choice, or a growing plant, may move the dates of her choices of that species.
- Each variety is sown as early as the others allow. It gets 14 days to be sown in, or fewer if the
  frost is near. Those of a crowded species get 7, 3 or 1.
- The screen and the plan warn of the same rivals: the choices and growing plants that could cross
  with this variety and, on some sowing days that the frosts allow, flower without a clear week
  between them. The screen gives their number, and the first names that fit in up to seven rows. The
  plan lists them all, for each variety that's in the basket. The same goes for the plants that will
  cross with a growing one of hers.

### Growing plants
- `a` enters the variety that's described below the catalog, whichever list has the focus. `wintered`
  may have capitals.
- Two growing plants may cross with each other, even two of one name, and both are accepted.
- A plant with a blank date, whose earliest flower would come after the first frost, never flowers,
  and so crosses with nothing.
- If her growing plants alone wouldn't fit, the new plant or the smaller space is refused, and she's
  told what they need.
- When the garden changes, growing plants all stay, and their answers are read for the new season.
- The chart widens to hold a growing plant's flowers, even those outside the frosts.

### Asking her
- When the garden changes or a plant is entered, earlier choices are kept before later ones. The
  question says how many would go, and Page Down shows the rest of a long list.
- She's asked about plants that would move to another year before she's asked about any choices. `x`
  agrees to one question at a time, and a click outside it does nothing.
- Esc at either question forgets what she had agreed to, and takes her back to the form. If the
  question followed a new plant, that isn't entered, and she's back at the catalog.

### Undoing
- A removal is a choice or a growing plant that goes by `x`, Delete, Backspace, Enter or Space. It's
  forgotten once it's been undone.
- What `u` brings back goes behind those that were ahead of it and have stayed, and ahead of the
  rest. The focus stays in the list that had it.
- A choice that she has chosen again keeps its new place. A plant counts as entered again however its
  date was typed, but one just like it that was there before the removal doesn't count.
- What `u` did is shown until the next key. In the form and the questions, it undoes nothing.

### The plan
- The plan has the choices in order of sowing, and then the growing plants in the order entered. With
  neither, nothing is printed. Neither is kept between runs.
- If the plan can't be written, it goes to standard error, and the exit code is 1.

### The file
- If standard input isn't a terminal, it says so and exits with 1, without reading the catalog.
- One bad row refuses the whole file, with its line number and exit code 1. That includes a variety
  that's listed twice, and seed that's ripe no later than the first flower.
- A file with several mistakes is refused for the first that's met, reading down. A slip is met at the
  later of its two spellings, and is shown beside the earliest species that's one slip from it. A
  file that isn't UTF-8 is refused for that, before any row is read.
- A count of days is from 1 to 365, and `sow_from` is from -365 to 365. A plant count and a plant's
  square feet are above 0 and at most a million.
- The space between a genus and its epithet isn't a letter, so moving it isn't a slip.
- A space in a species is whatever Unicode calls white space. A character of no width isn't one, since
  it may be inside a word, so it refuses a genus or an epithet.
- The opening brackets are `(`, `[` and `{`. A sign that's stuck to an epithet is named only if both
  names are in full, and the row isn't refused for naming a second species.
- After an epithet with a capital, `Group` counts as a word if no letter is next to it. So it does in
  `(Beet group)` and `Beet-Group`, but not in `Subgroup`.
- After an epithet, `x`, `or` and `and` count as words only if a space of any kind, one of the three
  signs or the cell's end is on each side. So an author's initial, as in `X. Li`, is ignored. A word
  or a sign refuses the row even if no second name follows it.
