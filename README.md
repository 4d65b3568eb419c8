# Seeds That Stay True

A seed library's catalog for the terminal. Give it your frost dates and bed space, and it offers the
varieties whose seed you can ripen. As you fill a basket it marks what would cross with your choices,
even under another name, as chard does with beets. If two varieties can be kept true by sowing them
apart, it works out the dates. When you quit, it prints your sowing plan.

    stet build
    tmp/main catalog.csv               # prints the plan on the terminal
    tmp/main catalog.csv > plan.txt    # or saves it

Try `May 1`, `Oct 15` and `300`, choose a beet, and look at chard. Then choose both Golden Bantam and
Painted Mountain corn. The screen is laid out for 80 by 24 or more.

| Key | What it does |
|-|-|
| Arrows | Move among crops, species and varieties. The number beside a name is how many of its varieties you can still add. |
| Enter, Space | On a variety, adds it to the basket or puts it back. |
| Tab | Goes between the catalog and the basket, where x removes a choice. |
| f | Shows what can ripen, then only what you can add, then the whole file. |
| s | Groups by species first, to show which crops are related, or by crop again. |
| g | Changes the frost dates or the space. |
| q | Prints the plan and quits. Ctrl-C quits without it. |

## The library's file
It's CSV in UTF-8, with a row for each variety and these columns in any order. Other columns are
ignored. catalog.csv is a sample with rough figures, so replace them with your library's own.

| Column | What it holds |
|-|-|
| crop, variety | The everyday names, such as Chard and Fordhook Giant. |
| species | The genus and epithet in full, such as Beta vulgaris. What follows them is ignored, since subspecies cross. |
| pollination | `self`, `insect` or `wind`. |
| first_year_days | Blank for an annual. For a biennial, how long it has to grow before the first frost. |
| sow_from | The earliest sowing, in days after the last frost. It's negative for a hardy crop, or one that's started indoors. |
| days_to_flower, days_to_seed | Days to the first flower and to ripe seed. They count from sowing, or for a biennial from the last frost of its second spring. |
| flowering_days | How long it stays in flower. |
| min_plants, sq_ft_per_plant | The fewest plants to save seed from, and the space for each, to two decimal places. |

## What's proved
For any basket, going by the file's figures and whichever of its sowing days you use:
- Two varieties of one species have a clear week between their flowers, unless both pollinate
  themselves.
- Every variety's seed is ripe before the first frost, and none is sown before its earliest day or
  before you can start.
- The minimum plant counts fit the bed.

Adding or removing a variety leaves the others in the basket, though their dates may move. A variety
is called too slow exactly when no sowing day would ripen it. One that ripens, fits and has nothing
to cross with is never refused, unless it's already chosen.

## What's only tested
- That a clash is reported only when no sowing dates would avoid it. This is compared with a model
  that tries every day. The search is exhaustive, so it can take many seconds if a basket has dozens
  of varieties of one species that each flower for only a few days.
- Reading the file, matching the spellings of a species, and turning your frost dates into a season.
- Which choices are kept when the garden changes.
- The screen, its keys and the printed page.
