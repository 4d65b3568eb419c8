# Notes

## Open questions
- **Is sowing apart enough to keep two varieties true?** The spec says that varieties cross when
  they flower together, so two that could cross are accepted if they can be sown to flower at
  different times. Weather moves flowering, so a clear week is left between them. The spec gives no
  such margin, and the library may want a wider one.
- **Can a self-pollinating variety cross?** Two of them never clash. One does clash with a wind- or
  insect-pollinated variety of its species, since its pollen can still reach that one.
- **What about biennials?** Beets and chard, the spec's own example, flower in their second year.
  They're taken to survive the winter, in the ground or in storage, and to meet the same frost dates
  again. So they clash with each other, but not with an annual that flowered the year before.
- **Should a clashing variety be hidden or marked?** The spec says both "narrows" and "marks". It's
  marked and can't be added, and a key hides it.

## Rules that must always hold
1. Nothing in my basket flowers together with something it can cross with, whatever their crops are
   called, and whichever of the printed days I sow on.
2. I'm only offered a variety whose seed can ripen before my first frost, and it does ripen from
   every sowing date that I'm given.
3. The minimum plant counts in my basket always fit the space that I gave.
4. I'm never told to sow before the variety can stand it, or before I can start.
5. I'm not refused a variety that I could have saved, whatever order I choose in.
6. Nothing leaves my basket unless I agree to it, and what's printed is what's in my basket.
