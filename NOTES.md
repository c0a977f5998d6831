# Notes

## Open questions for the owner
1. **Does wine bottled under a better name also use up a humbler name's limit?** Here it doesn't.
   Each name has its own allowance, so a hectare with limits of 5,400 and 6,300 liters may give
   5,400 under the first and 6,300 more under the second. Some regulations count the two together,
   or take the name from a whole crop that's far over its limit. The spec asks for neither.
2. **May one plot use another's spare allowance?** Here it may not. Each plot and vintage is capped
   by itself, which is the stricter reading.
3. **How should a mistyped record be put right?** Nothing can be undone, since an undo could move
   wine back up. Liters that were never there are written off as a loss, with the reason.

## What must always hold
1. I never bottle more under a name than each plot's hectares and that vintage's limit allow.
2. Wine that has been moved to a humbler name never moves back up, even by way of another tank.
3. Every liter that I pressed is in a tank, a bottle or a recorded loss, under the plot and vintage
   that it came from.
4. A bottle only gets a name if its wine is from that name's plots and meets its blend requirements.
5. If I'm told that a name allows so many bottles, I can fill that many, and not one more.
6. Only the owner sets plots and names, and only the winery's own people see or record anything.
7. What has been recorded in the cellar is never lost, changed or recorded twice by a retry.
8. Each record says just what happened: the grapes that were pressed, the wine that moved, the rank
   that it took and the bottles that were filled. No tank's wine changes without a record.

## Other rules
- Changing a plot or a name applies to every vintage, past ones included. So enter a plot that's
  replanted or resized as a new plot, and put one year's limit in `vintage_limits`.
- A change to a plot or a name is refused if more has been bottled than it would allow. Past
  bottlings aren't judged again by a new variety or blend requirement.
- Plots, names and tanks can't be removed. A tank has no capacity.
- A plot grows one variety. A mixed vineyard is entered as a plot for each.
- A harvest's vintage can't be after the current year, in UTC.
- A pressing is shared among its plots by the weight of their grapes, and can't give more than a
  liter for each kilogram.
- A tank is evenly mixed, so a blend, a loss or a bottling takes from each lot in proportion. Once
  one lot's allowance is used up, none of the tank can take that name.
- An allowance is used only by bottling. A loss doesn't use any, and two tanks that hold the same
  lot are each shown all that's left of it.
- Blending in any wine that has been moved down moves the whole tank down. An emptied tank starts
  afresh. To move part of a tank down, first move that part to another tank.
- Bottling some of a tank under a humbler name doesn't move the rest down. Wine may go between
  names of the same rank, and needn't yet qualify for the name that it's moved down to.
- Blend and vintage shares are judged to the nearest 0.01%, but 0% and 100% are exact. A variety
  that no rule lists is unrestricted.
- Shares are rounded to a microliter, so a blend that's bottled in several runs may allow more or
  fewer bottles than the first report said, but never more of a lot than its allowance.
- A name's requirements are judged on the tank, and not on a bottling record's rounded lots.
- A removed hand's records keep their name. A hand who forgets their password is removed and added
  again. An owner who does starts the server with a new `OWNER_NAME`, which adds another owner.
- A write that reuses an `Idempotency-Key` gets the first reply, or 409 `key_reused` if it's a
  different request. A hand who's removed and added again has a new account, without the old keys.
- A request may have 64 KiB. It may give up to 10,000,000 liters, kilograms or bottles, 100,000
  hectares, 1,000,000 liters a hectare, 100 liters a bottle, and 2,000 bytes for a loss's reason.
