# Seeds That Stay True

A seed library's catalog for the terminal. Give it your frost dates and bed space, and it offers the
varieties whose seed you can ripen. As you fill a basket it marks what would cross with your choices,
even under another name, as chard does with beets. If two varieties can be kept true by sowing them
apart, it works out the dates. When you quit, it prints your sowing plan.

    stet build
    tmp/main catalog.csv               # prints the plan on the terminal
    tmp/main catalog.csv > plan.txt    # or saves it

Try `May 1`, `Oct 15` and `300`, choose a beet, and look at chard. Then choose both Golden Bantam and
Painted Mountain corn. The screen is laid out for 80 by 24 or more. Keys are read from standard
input, so that has to be a terminal, and the catalog can't be piped in.

Sowing starts today, unless you give another start. A start that has passed means next year's, so on
Jan 7 a start of `Jan 1` plans next year.

| Key | What it does |
|-|-|
| Arrows | Move among crops, species and varieties. The number beside a name is how many of its varieties you can still add. |
| Enter, Space | On a variety, adds it to the basket or puts it back. |
| a | Enters the variety as already growing, in your garden or next door. |
| Tab | Goes between the catalog and the basket, where x removes a choice or a growing plant. |
| u | Brings back the last choice or growing plant that you removed. |
| f | Shows what can ripen, then only what you can add, then the whole file. |
| s | Groups by species first, to show which crops are related, or by crop again. |
| g | Changes the frost dates or the space. |
| q | Prints the plan and quits. Ctrl-C quits without it. |

## Undoing a removal
After you remove something, a line above the keys offers `u`. That brings it back to its old place in
the order, with your answers if it's a growing plant, and selects its row in the basket. Whatever
you've chosen, entered or changed since then stays done. So if it would no longer ripen, stay true or
fit, or would cost you a choice, nothing comes back and you're told why. You can change the garden and
try again, but `u` never offers to give up choices.

If you've chosen it again, or entered that variety with the same two answers, `u` isn't offered, and
pressing it says that it's there already.

Only the last removal is remembered. Giving up choices at "Take these out of your basket?" isn't one.

## What's already growing
Press `a` on any variety, then `m` if it's yours or `n` if it's next door, and say when it's sown:

| Answer | What it means |
|-|-|
| A date, such as `May 8` | The last such day before the season's first frost. The plant flowers as a choice sown that day would, so a biennial flowers next year. |
| `wintered` | A biennial that flowers this season. Its days count from the last frost. |
| Blank | An annual next door whose date you don't know. It counts as in flower from its earliest possible day through the first frost. |

Your choices are then dated around it, and you're asked first if it would cost you any. It counts as
another variety even beside one of the same name. Each of yours takes the space of its minimum plant
count. The basket and the plan say when its seed is ripe, or that it won't ripen, and which other
growing plants will cross with it. The basket's title counts those that won't ripen, will cross or are
sown too early as "at risk".

A change of garden can make a date mean another year, as a start of `Oct 16` does for a turnip that's
sown `Jul 1`. You're asked first, and shown each such plant's old and new dates. If you agree they all
move, so remove a biennial from the season before and enter it again as `wintered`. If the change
would also cost you choices, nothing changes until you've agreed to both. You aren't asked about a
plant that you've removed, whose answers `u` reads for the new season.

**An annual is sown too early** if its date is before the file's earliest sowing day, and would also put
its first flower before the last frost. It's still accepted, but the screen and the plan say that it's
"sown too early to date". Its flowers begin as its date gives, and last at least through the first
frost, so spinach that's sown next door on Nov 20 clashes with yours. If it's yours, its seed is at
risk, and you're told neither that it's ripe nor that it won't ripen.

A date has three limits:
- An annual that meets only one of those two conditions is dated as usual, as if the frosts did it no
  harm and didn't slow it. With a last frost of May 1, a Golden Bantam that's sown on Mar 6 is too
  early, but one that's sown on Mar 7 is ripe by Jun 25.
- Frost doesn't cut short the flowers of a plant with a date, since frost dates are only averages.
  So a corn sown on Oct 1 is shown in flower in December, and a beet that's sown too late to ripen
  still clashes with next year's chard.
- A biennial with a date flowers next year, even if that date is last fall, as `Nov 20` is. For this
  year's flowers, type `wintered`.

## The library's file
It's CSV in UTF-8, with a row for each variety and these columns in any order. Other columns are
ignored, but two columns can't share a name, even ignored ones. catalog.csv is a sample with rough
figures, so replace them with your library's own.

| Column | What it holds |
|-|-|
| crop, variety | The everyday names, such as Chard and Fordhook Giant. |
| species | The genus and epithet in full, such as Beta vulgaris. A subspecies or a group after them is ignored, since those cross. Any kind of space counts as a space, even a no-break one. |
| pollination | `self`, `insect` or `wind`. |
| first_year_days | Blank for an annual. For a biennial, how long it has to grow before the first frost. |
| sow_from | The earliest sowing, in days after the last frost. It's negative for a hardy crop, or one that's started indoors. |
| days_to_flower, days_to_seed | Days to the first flower and to ripe seed. They count from sowing, or for a biennial from the last frost of its second spring. |
| flowering_days | How long it stays in flower. |
| min_plants, sq_ft_per_plant | The fewest plants to save seed from, and the space for each, to two decimal places. |

**Give each species its epithet.** A row without one would clash with nothing, so the file is refused
if:
- The epithet begins with a capital and the word `Group`, in any capitals, comes anywhere after it, as
  in `Beta Leaf Beet Group`. Write `Beta vulgaris Leaf Beet Group`, with the epithet in small letters.
- `Group` is all that follows it, as in `Beta cicla group`.
- The genus or the epithet has under three letters, or anything but the letters a to z and hyphens.
- The epithet is one of these words, in any capitals: `aff`, `convar`, `cultivar`, `cultivars`,
  `forma`, `group`, `hybrid`, `hybrids`, `interspecific`, `mix`, `mixed`, `mixture`, `species`, `spp`,
  `ssp`, `subsp`, `subspecies`, `subvar`, `unknown`, `var`, `varieties` or `variety`.

Any other word is taken for an epithet, as in `Swiss chard` or `Cucurbita maxima-moschata`. Each of
those loads as a species of its own, and its clashes are missed.

**Give each row one species.** The file is refused if the first thing after an epithet is the word
`x`, `or` or `and`, or the sign `×`, `/` or `&`. A hybrid's own name, such as `Fragaria x ananassa`,
is fine. A comma, a semicolon or an opening bracket that's stuck to the epithet is refused too, since
a second species may follow, and the message names the sign. So write `Beta vulgaris (Cicla Group)`,
and not `Beta vulgaris(Cicla Group)` or `Beta vulgaris, Cicla Group`.

Anything else after the epithet and a space is ignored, so `Cucurbita maxima (x moschata)` and
`Cucurbita maxima Duchesne x moschata` are read as plain Cucurbita maxima, and their clashes with a
moschata are missed. Two genera with no epithet, such as `Cucurbita and Cucumis` or
`Cucurbita x Cucumis`, load as a species of their own, which clashes with neither.

**Spell each species one way.** The file is refused if two of its species are one slip apart: one
letter added, dropped or changed, or two neighboring letters swapped. Only the genus and epithet are
compared, whatever their capitals, and a hyphen counts as a letter. The message gives both spellings
and the line on which each first appears. There's no list of good names, so this has limits:
- Synonyms and worse misspellings still get through. Each counts as another species, so its clashes
  are missed. Press s to look over the species.
- Two real names that are one slip apart can't share a file.
- Every pair of species is compared, which takes about a second for 20,000 different ones.

## What's proved
These rules hold for any garden and any basket, going by the figures and species that were read from
the file. They're proved of what the program works out. Taking your keys, and showing the answers on
the screen and in the plan, are only tested.

**The file:** if it loads, no two of its species are one slip apart.

**Your choices,** whichever of their sowing days you use:
- Two choices of one species have a clear week between their flowers, unless both pollinate
  themselves. So do a choice and a growing plant.
- Each one's seed is ripe before the first frost, which for a biennial is next year's. None is sown
  before its earliest day, or before you can start.
- Their minimum plant counts fit the bed, with those of your growing plants. None is chosen twice.
- A choice's flowering days run from its first possible flower to its last. Its "ripe by" day is the
  first on which its seed is sure to be ripe.

**Choosing:**
- A variety is refused only if it's already chosen, or if you have no room or no sowing days to save it
  along with your choices and what's growing. So if you could save a whole list, you can choose it in
  any order.
- It's marked "chosen" exactly when it is, and "can't ripen" exactly when no sowing day would ripen it.
  It's marked "clashes" only when no sowing days would avoid a cross, and "no room" only when more
  space would be enough.
- The catalog always lists your choices and all that you can add. It lists clashes unless you hide
  them, and what can't ripen only with the whole file. That each is under the right headings, and that
  the marks are renewed after each change, are only tested.
- A variety's warnings name exactly the choices and growing plants that it could cross with, on any
  sowing days that your season allows.
- Adding or removing a choice keeps the others, though their dates may move. The search always finds
  those dates, and can't crash unless memory or the stack runs out.
- How long the search takes isn't proved. It can take many seconds if you choose dozens of varieties of
  one species that each flower for only a few days, and longer among growing plants of that species.

**Growing plants:**
- A plant's flowering days come from your answer and the season, and your choices never move them.
  Which answers are refused is only tested.
- One of yours has a "ripe by" day exactly when it isn't sown too early, and has enough days to ripen
  before the first frost. That's the first day on which it's ripe.
- An annual is marked as sown too early exactly when it is. No choice that can cross with it flowers
  between your last and first frosts, or within a week of them.
- An annual that's sown before the file's earliest day is never said to be over, or ripe, before the
  last frost.
- One of yours is said to cross with exactly those other growing plants that can cross with it, and
  that flower without a clear week between.
- A new plant is refused if your growing plants alone wouldn't fit the bed. Otherwise it's entered if
  all your choices would still grow. If they wouldn't, you're asked first, as for a change of garden.
- Removing one keeps the others and all your choices. That your choices then get the days that it
  frees is only tested.
- Submitting the garden form keeps them all, each in its year, and entering another plant moves none.
  Those that the new garden would move to another year are listed exactly, and wait for you to agree.
  If it would also cost choices, agreeing once changes nothing.

**Undoing:**
- Removing a choice or a plant remembers it and its place, and adding a choice leaves that as it is.
  That it's still remembered, in the right place, after you browse, enter a plant, change the garden or
  give up choices is only tested.
- Undoing puts that one thing in the remembered place, and then forgets it. The other choices and
  plants, their order, the frost dates and the space all stay.
- A plant comes back only if you'd then have no more of it, with the same answers, than you had before
  you removed it.
- It's refused only for that, or if no basket could hold it with all the rest, and then nothing changes.
  That you're given the right reason is only tested.
- So straight after a removal it's never refused, and gives back the same choices and plants in the
  same order. That they get the same sowing days, and so the same plan, is only tested.

**The garden:**
- It has the space, the frost dates and the start that you typed. If your answers can all be read, and
  the two frosts differ, it's refused only when your growing plants wouldn't fit.
- A date has the day and month that you wrote, and the space is your number without its commas. Which
  answers can be read is only tested, for all 365 dates and for commas such as the one in 1,200.
- The season ends at the next first frost after the start, and a biennial's second year at the one
  after that. In each year, the last frost comes before the first.
- When the garden changes, a choice is kept exactly if it can be grown with the earlier ones that were
  kept. Nothing goes if all of it would still grow, and nothing goes that could be put back.
- Submitting the form takes nothing from the basket. The choices that it would cost are listed exactly,
  and wait for you to agree.

## What's only tested
- That each variety is sown as early as the others allow, and how many days it gets to be sown in.
- Reading the file, finding the genus and epithet in a row, and refusing a row of two species.
- That a file isn't refused for a slip that it doesn't have, and which lines a refusal names.
- The screen and its keys, and today's date.
- The printed page. A test reads it back, in northern and southern seasons, and checks its dates
  against the file.

That the start is in the years 1 to 9997 is checked at run time.
