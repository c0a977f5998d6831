# Notes

## What must always hold
`State.rules` in src/state.stet says what keeps each of these.

1. **Allowances.** No more is bottled under a name than each plot's hectares and that vintage's
   limit allow.
2. **Ranks.** Wine that has been moved to a humbler name never moves back up, whether by way of
   another tank, a void, a run of voids and new entries, or a change of a name's rank.
3. **Liters.** Every pressed liter is in a tank, a bottle or a recorded loss, under the plot and
   vintage that it came from.
4. **Labels.** A bottle gets a name only if its wine is from that name's plots and meets its blend
   and vintage requirements.
5. **Offers.** If a tank is offered so many bottles of a name, that many can be filled in one run,
   and no more.
6. **Access.** Only the winery's own people see or record anything. Only the owner sets plots and
   names, voids an entry, removes a tank, or moves wine down by declassifying, blending or pressing.
7. **Entries.** What has been entered is never lost, changed or entered twice by a retry. A voided
   entry stays in the book for good, unchanged but for who voided it, when and why.
8. **Records.** Each record says just what happened: the grapes that were pressed, the wine that
   moved, the name that it was declassified to and the bottles that were filled. No tank's wine
   changes without a record, or the voiding of one, and removing a tank changes nothing else.
9. **Voids.** After any work and voids, every tank, allowance and balance, and each standing
   harvest's unpressed kilograms, is just what the standing entries alone make it, to the
   microliter.
10. **Mixing.** Unless someone confirms it, mixing never leaves a name more than one bottle below
    what the two wines allowed apart.
11. **Plots.** No plot has a standing harvest outside its vintages. Unless the owner confirms it, a
    plot that has a standing harvest never changes.
12. **Owners.** A replaced owner can see and do nothing, and no start leaves a winery that had an
    owner without one.

## Other rules

### Plots and harvests
- A plot grows one variety. A mixed vineyard is entered as a plot for each.
- Putting a plot or a name replaces all of it, so an optional field that's left out is lifted. So is
  a first or last vintage that's null. Either may be in the future.
- A harvest's vintage may be any of its plot's from 1800 to the current year, in UTC, whenever it's
  entered. Each has a full allowance, so a wrong vintage brings a fresh one.

### Names and allowances
- Each name has its own allowance. A hectare with limits of 5,400 and 6,300 liters may give 5,400
  under the first name and 6,300 more under the second.
- Each lot is capped by itself, and can't use another's spare allowance. Once one lot's is used up,
  no tank that holds any of it can take that name.
- An allowance is used only by bottling. A loss doesn't use any, and two tanks that hold the same
  lot are each shown all that's left of it.
- Changing a name applies to every vintage, past ones included. So put one year's limit in
  `vintage_limits`. Past bottlings aren't judged again by a new variety or blend requirement.
- For `loose_terms`, every plot and every standing harvest counts, even a plot that the name doesn't
  list or whose last vintage has passed. Adding a plot to a name isn't loose. One `confirm` covers
  all four checks, and once a misspelled variety is confirmed, a limit on it limits nothing.

### Pressing and mixing
- A pressing may list a harvest more than once, and those kilograms are added up.
- A tank has no capacity.
- In a blend of part of a tank, the two wines are that part and the one that it joins. What stays
  behind isn't counted.
- One `confirm` covers both checks on a mixture. A record doesn't say whether its work was
  confirmed.

### Ranks
- An emptied tank starts afresh, so wine that's poured into one mixes no ranks.
- To move part of a tank down, first move that part to another tank. Bottling some of a tank under a
  humbler name doesn't move the rest down.
- Wine may go between names of the same rank, and needn't yet qualify for the name that it's moved
  down to. A declassification is final even if its name has the rank that the wine already had.
- A name may move above a rank that wine was declassified to. That takes the name from that wine
  with no warning, and it can't move back.

### Rounding
- Blend and vintage shares are judged to the nearest 0.01%, but 0% and 100% are exact. So 84.995%
  passes for 85%. A variety that no rule lists is unrestricted.
- A name's requirements are judged on the tank, and not on a bottling record's rounded lots.
- Each lot's share is rounded to a microliter, which can cost a bottle even in a single run. 20,000
  liters that are pressed 1:2 from plots of 1 and 2 hectares are offered 21,599 bottles at 5,400
  liters a hectare, where exact shares would allow 21,600. A blend that's bottled in several runs
  may allow more or fewer than the first report said, but never more of a lot than its allowance.

### Voids
- A pressing that lists a voided harvest gets `voided` ahead of any refusal about its other grapes
  or its tank. A voided harvest still shows all its kilograms as unpressed.
- Wine that a void brings back is judged by today's terms.
- If a tank has been added under a removed one's id, voiding the old one's last record puts its wine
  in the new one, at the rank that it had.

### People
- A removed hand's records keep their name. A hand who forgets their password is removed and added
  again.
- `OWNER_NAME` ignores case. A hand's name that's tried there can't later become an owner's, even
  once that hand is removed. A replaced owner's name may be given to a new hand.

### Requests
- A write that's retried with its `Idempotency-Key` is never done twice, and usually gets the first
  reply. But a retry of `POST /hands`, or of a write whose reply was over 1 MiB, gets 409
  `already_done`. One of `POST /password` gets 401, since its token has ended.
- A different request with a used key gets 409 `key_reused`. Each account has its own keys, and a
  hand who's removed and added again has a new account, so their retry is recorded again.
- A query that the route doesn't know is ignored, so a misspelled `?bottle_mL=1500` counts 750 ml
  bottles. A blank `?tank=` lists every record.
- If the disk or the memory is full, a write that adds data gets 507, and reads go on.
- A request may have 64 KiB. It may give up to 10,000,000 liters, kilograms or bottles, 100,000
  hectares, 1,000,000 liters a hectare, 100 liters a bottle, and 2,000 bytes for the reason for a
  loss or a void.
