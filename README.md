# Seeds That Stay True

This is a seed library's catalog for the terminal. It's for a borrower who has promised to bring back
seed, which has to ripen before the frost and mustn't have crossed with another variety.

You give it your frost dates and your bed space, and it offers the varieties whose seed you can ripen.
As you fill a basket, it marks what would cross with your choices, even under another name, as chard
does with beets. If two varieties can be kept true by sowing them apart, it works out the dates. When
you quit, it prints your sowing plan.

## Making a plan
Build the program, and run it on the sample catalog, in a terminal of 80 by 24 or more:

    stet build
    tmp/main catalog.csv

1. Type `May 1` for the last frost, `Oct 15` for the first frost and `300` for the space, and press
   Enter after each. Press Enter once more to start sowing today.
2. Press Down three times to reach Beet, Right twice to reach Chioggia, and Enter to choose it. Chard
   is now marked ✗, since it would cross with your beet.
3. Press Left twice to go back to the crops, Down six times to reach Corn, and Right twice.
4. Press Down and Enter to choose Golden Bantam, and Down and Enter to choose Painted Mountain.
5. Press `q` to quit and print the plan.

This was run on Jan 7, 2027, and printed the plan below. Sowing starts from the day that you run it,
so on another day you may get other dates and other varieties.

    SEEDS THAT STAY TRUE: your sowing plan
    Last frost May 1, 2027. First frost Oct 15, 2027.
    Bed space: 130 sq ft of 300 sq ft.

    Painted Mountain (Corn), Zea mays
      Sow      May 1-14, 2027
      Grow     at least 50 plants, in 50 sq ft
      Flowers  Jun 15-Jul 9, 2027
      Seed     ripe by Aug 17, 2027
      Careful  keep to these dates, or it may cross with Golden Bantam (Corn)

    Golden Bantam (Corn), Zea mays
      Sow      May 23-Jun 5, 2027
      Grow     at least 50 plants, in 50 sq ft
      Flowers  Jul 17-Aug 10, 2027
      Seed     ripe by Sep 23, 2027
      Careful  keep to these dates, or it may cross with Painted Mountain (Corn)

    Chioggia (Beet), Beta vulgaris
      Sow      Jun 15-28, 2027
      Grow     at least 20 plants, in 30 sq ft
      Winter   keep the plants alive, to flower next year
      Flowers  Jun 5-Jul 9, 2028
      Seed     ripe by Aug 19, 2028

To save the plan in a file, run `tmp/main catalog.csv > plan.txt`.

## The keys
| Key | What it does |
|-|-|
| Arrows | Move among crops, species and varieties. The number beside a name is how many of its varieties you can still add. |
| Enter, Space | On a variety, adds it to the basket or puts it back. |
| a | Enters the variety as already growing, in your garden or next door. |
| Tab | Goes between the catalog and the basket, where x removes a choice or a growing plant. |
| u | Brings back the last choice or growing plant that you removed. |
| f | Shows what can ripen, then only what you can add, then the whole file. |
| s | Groups by species first, to show which crops are related, or by crop again. |
| g | Changes the frost dates, the space or the start. |
| q | Prints the plan and quits. Ctrl-C quits without it. |

The mouse works too. A click or the wheel selects a row, but it takes Enter to choose a variety.

A variety that you can't add is marked "chosen", "clashes", "no room" or "can't ripen", and the lines
below the catalog say why.

## What's already growing
Press `a` on any variety, then `m` if it's yours or `n` if it's next door, and say when it's sown:

| Answer | What it means |
|-|-|
| A date, such as `May 8` | The last such day before the season's first frost. The plant flowers as a choice sown that day would, so a biennial flowers next year. |
| `wintered` | A biennial that flowers this season. Its days count from the last frost. |
| Blank | An annual next door whose date you don't know. It counts as in flower from its earliest possible day through the first frost. |

Your choices are then dated around it, and you're asked first if it would cost you any. It counts as
another variety even beside one of the same name. Each of yours takes the space of its minimum plant
count. The basket and the plan say when its seed is ripe, or that it won't ripen, and which other
growing plants will cross with it. The basket's title counts those that won't ripen, will cross or are
sown too early as "at risk".

## What's proved
The compiler proves these rules for any garden and any basket. They're about what the program works
out from the figures and species that it has read, and they trust Stet's own libraries.

- **Your choices don't cross.** Whichever of its sowing days you use, a choice has a clear week between
  its flowers and those of any choice or growing plant of its species, unless both pollinate
  themselves.
- **Their seed ripens.** From any of those days, it's ripe by its "ripe by" day, and before the first
  frost, which for a biennial is next year's. None is sown before its earliest day, or your start.
- **They fit.** Their minimum plant counts fit the bed, along with those of your growing plants. The
  garden has the space, the frost dates and the start that you typed.
- **You aren't refused what you could save.** A variety is refused only if it's already chosen, or if
  you have no room or no sowing days to save it with the rest. So if you could save a whole list, you
  can choose it in any order. The catalog never leaves out a variety that you can add.
- **A new garden or plant waits for you.** It takes no choice from your basket, and moves no growing
  plant to another year, until you agree. It lists exactly the ones that it would take or move.
- **The warnings are exact.** A variety's warnings name just the choices and growing plants that it
  could cross with. A growing plant of yours is said to cross with just the plants that it will. It has
  a "ripe by" day exactly when it will ripen before the frost and isn't sown too early.
- **Undoing brings back just what you removed.** Straight after a removal, it gives back the same
  choices and plants in the same order. Later, it's refused only if that one is back already, or
  can't be grown with the rest.
- **A file that loads has no two species that are one slip of spelling apart.**

## What's only tested
- The screen, the keys, the mouse and today's date are only tested. That includes the headings that
  varieties are under, and that the marks are renewed after each change.
- So is the printed page. A test reads it back, in northern and southern seasons, and checks its dates
  against the file.
- Tests check that each variety is sown as early as the others allow, how many days it gets to be sown
  in, and that it gets the days that a removal frees.
- They check which dates and numbers you can type, and which answers about a growing plant are refused.
- They check that a removal is still remembered in the right place after you browse, enter a plant or
  change the garden. They also check that `u` gives the right reason when it refuses, and that straight
  after a removal it gives the same plan.
- Reading the file is only tested. That includes finding a row's genus and epithet, refusing a row of
  two species, which lines a refusal names, and that no file is refused for a slip that it doesn't have.

That the start is in the years 1 to 9997 is checked at run time.

## The finer rules
### The start
Sowing starts today, unless you give another start. A start that has passed means next year's, so on
Jan 7 a start of `Jan 1` plans next year.

### Undoing a removal
After you remove something, a line above the keys offers `u`. That brings it back to its old place in
the order, with your answers if it's a growing plant, and selects its row in the basket. Whatever
you've chosen, entered or changed since then stays done. So if it would no longer ripen, stay true or
fit, or would cost you a choice, nothing comes back and you're told why. You can change the garden and
try again, but `u` never offers to give up choices.

If you've chosen it again, or entered that variety with the same two answers, `u` isn't offered, and
pressing it says that it's there already.

Only the last removal is remembered. Giving up choices at "Take these out of your basket?" isn't one.

### A growing plant's date
A change of garden can make a date mean another year, as a start of `Oct 16` does for a turnip that's
sown `Jul 1`. You're asked first, and shown each such plant's old and new dates. If you agree they all
move, so remove a biennial from the season before and enter it again as `wintered`. If the change
would also cost you choices, nothing changes until you've agreed to both. You aren't asked about a
plant that you've removed, whose answers `u` reads for the new season.

**An annual is sown too early** if its date is before the file's earliest sowing day, and would also put
its first flower before the last frost. It's still accepted, but the screen and the plan say that it's
"sown too early to date". Its flowers begin as its date gives, and last at least through the first
frost, so spinach that's sown next door on Nov 20 clashes with yours. If it's yours, its seed is at
risk, and you're told neither that it's ripe nor that it won't ripen.

## The library's file
The file is CSV in UTF-8, with a row for each variety and these columns in any order. Other columns are
ignored. Two columns can't share a name, even ignored ones, but several may have blank names.
catalog.csv is a sample with rough figures, so replace them with your library's own.

| Column | What it holds |
|-|-|
| crop, variety | The everyday names, such as Chard and Fordhook Giant. |
| species | The genus and epithet in full, such as Beta vulgaris. A subspecies or a group after them is ignored, since those cross. Any kind of space counts as a space, even a no-break one. |
| pollination | `self`, `insect` or `wind`. |
| first_year_days | Blank for an annual. For a biennial, how long it has to grow before the first frost. |
| sow_from | The earliest sowing, in days after the last frost. It's negative for a hardy crop, or one that's started indoors. |
| days_to_flower, days_to_seed | Days to the first flower and to ripe seed. They count from sowing, or for a biennial from the last frost of its second spring. |
| flowering_days | How long it stays in flower. |
| min_plants, sq_ft_per_plant | The fewest plants to save seed from, and the space for each, to two decimal places. |

**Give each species its epithet.** A row without one would clash with nothing, so the file is refused
if:
- The epithet begins with a capital and the word `Group`, in any capitals, comes anywhere after it, as
  in `Beta Leaf Beet Group`. Write `Beta vulgaris Leaf Beet Group`, with the epithet in small letters.
- `Group` is all that follows it, as in `Beta cicla group`.
- The genus or the epithet has under three letters, or anything but the letters a to z and hyphens.
- The epithet is one of these words, in any capitals: `aff`, `convar`, `cultivar`, `cultivars`,
  `forma`, `group`, `hybrid`, `hybrids`, `interspecific`, `mix`, `mixed`, `mixture`, `species`, `spp`,
  `ssp`, `subsp`, `subspecies`, `subvar`, `unknown`, `var`, `varieties` or `variety`.

**Give each row one species.** The file is refused if the first thing after an epithet is the word
`x`, `or` or `and`, or the sign `×`, `/` or `&`. A hybrid's own name, such as `Fragaria x ananassa`,
is fine. A comma, a semicolon or an opening bracket that's stuck to the epithet is refused too, since
a second species may follow, and the message names the sign. So write `Beta vulgaris (Cicla Group)`,
and not `Beta vulgaris(Cicla Group)` or `Beta vulgaris, Cicla Group`.

**Spell each species one way.** The file is refused if two of its species are one slip apart: one
letter added, dropped or changed, or two neighboring letters swapped. Only the genus and epithet are
compared, whatever their capitals, and a hyphen counts as a letter. The message gives both spellings
and the line on which each first appears.

## Known limits
**Some names load as the wrong species,** since the program has no list of good ones. Their clashes
are then missed, so press `s` to look over the species in a new file.
- Any word that isn't refused above is taken for an epithet. So `Swiss chard`,
  `Cucurbita maxima-moschata` and `Beta cicla group (chard)` each load as a species of their own. So do
  two genera with no epithet, such as `Cucurbita and Cucumis` or `Cucurbita x Cucumis`.
- Anything else after the epithet and a space is ignored, so `Cucurbita maxima (x moschata)` and
  `Cucurbita maxima Duchesne x moschata` are read as plain Cucurbita maxima.
- A synonym, or a misspelling that's worse than one slip, counts as another species.
- On the other hand, two real names that are one slip apart can't share a file.

**A growing plant's dates are simpler than the weather.**
- An annual that meets only one of the two conditions for being too early is dated as usual, as if
  the frosts did it no harm and didn't slow it. With a last frost of May 1, a Golden Bantam that's
  sown on Mar 6 is too early, but one that's sown on Mar 7 is ripe by Jun 25.
- Frost doesn't cut short the flowers of a plant with a date, since frost dates are only averages.
  So a corn sown on Oct 1 is shown in flower in December, and a beet that's sown too late to ripen
  still clashes with next year's chard.
- A biennial with a date flowers next year, even if that date is last fall, as `Nov 20` is. For this
  year's flowers, type `wintered`.

**Some work is slow.**
- The search for sowing days has no time limit, and the screen waits for it. It can take many seconds
  if you choose dozens of varieties of one species that each flower for only a few days or weeks, and
  longer among growing plants of that species.
- Every pair of species in the file is compared, which takes about a second for 20,000 different ones.

**The screen has two blemishes.**
- A scrolled basket can begin with a "ripe by" line whose plant is out of sight.
- The chart can skip a month's name. With a last frost of Apr 24, it's headed "Apr  Jun", so flowers on
  May 11 begin under "Apr".

**The catalog can't be piped in.** Keys are read from standard input, so that has to be a terminal.
