# Notes

## Open questions for the owner
1. **Does wine bottled under a better name also use up a humbler name's limit?** Here it doesn't.
   Each name has its own allowance, so a hectare with limits of 5,400 and 6,300 liters may give
   5,400 under the first and 6,300 more under the second. Some regulations count the two together,
   or take the name from a whole crop that's far over its limit. The spec asks for neither.
2. **May one plot use another's spare allowance?** Here it may not. Each plot and vintage is capped
   by itself, which is the stricter reading.
3. **How should a mistyped record be put right?** Nothing can be undone, since an undo could move
   wine back up. Liters that were never there are written off as a loss, with the reason.

## What must always hold
1. I never bottle more under a name than each plot's hectares and that vintage's limit allow.
2. Wine that has been moved to a humbler name never moves back up, even by way of another tank.
3. Every liter that I pressed is in a tank, a bottle or a recorded loss, under the plot and vintage
   that it came from.
4. A bottle only gets a name if its wine is from that name's plots and meets its blend requirements.
5. If I'm told that a name allows so many bottles, I can fill that many, and not one more.
6. Only the owner sets plots and names, and only the winery's own people see or record anything.
7. What has been recorded in the cellar is never lost, changed or recorded twice by a retry.
