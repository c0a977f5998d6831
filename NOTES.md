# Notes

## What must always hold
1. I never bottle more under a name than each plot's hectares and that vintage's limit allow.
2. Wine that has been moved to a humbler name never moves back up, even by way of another tank, a
   void, or a run of voids and new entries.
3. Every liter that I pressed is in a tank, a bottle or a recorded loss, under the plot and vintage
   that it came from.
4. A bottle only gets a name if its wine is from that name's plots and meets its blend requirements.
5. If I'm told that a name allows so many bottles, I can fill that many in one run, and no more.
6. Only the owner sets plots and names, and only the winery's own people see or record anything.
7. What has been recorded in the cellar is never lost, changed or recorded twice by a retry. Only the
   owner voids, and a voided entry stays in the book for good, unchanged but for who voided it, when
   and why.
8. Each record says just what happened: the grapes that were pressed, the wine that moved, the name
   that it was declassified to and the bottles that were filled. No tank's wine changes without a
   record, or the voiding of one.
9. Only the owner moves wine down, whether by declassifying, blending or pressing.
10. Unless someone confirms it, mixing never leaves a name more than one bottle below what the two
    wines allowed apart.
11. Unless the owner confirms it, a plot that has a standing harvest never changes.
12. A replaced owner can see and do nothing, and no start leaves a winery that had an owner without
    one.
13. After any work and voids, every tank, allowance and balance, and each standing harvest's
    unpressed kilograms, is just what the standing entries alone make it, to the microliter.
14. Only the owner removes a tank.
15. Removing a tank changes no other tank, and no record.
16. No plot has a standing harvest outside its vintages.
17. No change of rank gives wine that was moved down a name that it had lost.

## Other rules
- Each name has its own allowance. A hectare with limits of 5,400 and 6,300 liters may give 5,400
  under the first name and 6,300 more under the second.
- Each plot and vintage is capped by itself, and can't use another's spare allowance.
- A declassification is final even if its name has the rank that the wine already had. Wine that's
  poured into an empty tank mixes no ranks.
- A pressing may list a harvest more than once, and its kilograms are added up.
- A pressing that lists a voided harvest gets `voided` ahead of any refusal about its other grapes
  or its tank. A voided harvest still shows all its kilograms as unpressed.
- A void doesn't undo a change of terms, so wine that comes back is judged by today's.
- A blank `?tank=` lists every record.
- Changing a name applies to every vintage, past ones included. So put one year's limit in
  `vintage_limits`.
- A name that wine was declassified to keeps its rank for good, since that record is final. Another
  may move above that rank, which takes it from that wine, and then can't move back.
- Putting a name replaces all of its terms, so an optional one that's left out is lifted.
- A change to a plot or a name is refused if more has been bottled than it would allow. Past
  bottlings aren't judged again by a new variety or blend requirement.
- Plots and names can't be removed. A tank has no capacity.
- Wine is never left without a tank. Removing one that has wine gets `not_empty`, and doesn't write
  it off. A void whose wine would go back to a removed tank gets `tank_removed`, and doesn't bring
  the tank back.
- A tank that's added under a removed one's id is the same tank to the book. So voiding the old
  barrel's last record puts its wine in the new one, at the rank that it had.
- A plot grows one variety. A mixed vineyard is entered as a plot for each.
- Putting a plot replaces all of it, so a first or last vintage that's left out or null is lifted.
  Either may be in the future.
- A harvest's vintage may be any of its plot's from 1800 to the current year, in UTC, whenever it's
  entered. Each has a full allowance.
- A pressing is shared among its plots by the weight of their grapes, and can't give more than a
  liter for each kilogram.
- A tank is evenly mixed, so a blend, a loss or a bottling takes from each lot in proportion. Once
  one lot's allowance is used up, none of the tank can take that name.
- An allowance is used only by bottling. A loss doesn't use any, and two tanks that hold the same
  lot are each shown all that's left of it.
- A mixture of two ranks takes the humbler, however little there is of that wine. An emptied tank
  starts afresh. To move part of a tank down, first move that part to another tank.
- One `confirm` covers both checks on a mixture. A record doesn't say whether its work was confirmed.
- In a blend of part of a tank, the two wines are that part and the one that it joins. What stays
  behind isn't counted.
- Bottling some of a tank under a humbler name doesn't move the rest down. Wine may go between
  names of the same rank, and needn't yet qualify for the name that it's moved down to.
- Blend and vintage shares are judged to the nearest 0.01%, but 0% and 100% are exact. So 84.995%
  passes for 85%. A variety that no rule lists is unrestricted.
- For `loose_terms`, every plot and every standing harvest counts, even a plot that the name doesn't
  list or whose last vintage has passed. Adding a plot to a name isn't loose. One `confirm` covers
  all four checks, and once a misspelled variety is confirmed, a limit on it limits nothing.
- Shares are rounded to a microliter, so a blend that's bottled in several runs may allow more or
  fewer bottles than the first report said, but never more of a lot than its allowance.
- A name's requirements are judged on the tank, and not on a bottling record's rounded lots.
- A removed hand's records keep their name. A hand who forgets their password is removed and added
  again.
- `OWNER_NAME` ignores case. A hand's name that's tried there can't later become an owner's, even
  once that hand is removed. A replaced owner's name may be given to a new hand.
- A write that reuses an `Idempotency-Key` gets the first reply, or 409 `key_reused` if it's a
  different request. A hand who's removed and added again has a new account, without the old keys.
- A request may have 64 KiB. It may give up to 10,000,000 liters, kilograms or bottles, 100,000
  hectares, 1,000,000 liters a hectare, 100 liters a bottle, and 2,000 bytes for the reason for a loss
  or a void.
