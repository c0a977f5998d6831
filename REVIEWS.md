# Reviews
The owner has decided on the gaps below. The first review's gap 2 and the second's gaps 1 to 4 have
been mended, and the rest are accepted as they are.

## 2027-01-07, at e3b9c76
**No bug was found.**

### What was tried, on the built server
- About 41,000 random steps of work, voids and removals, by the owner and a hand, with restarts and
  amounts down to a microliter. Refusals, lots, ranks, offers, followers and reports all agreed with
  a model that was written for this review.
- A stranger and a hand on every protected route. Misspelled, repeated and null fields, too many
  decimals, odd text and ids, and reused keys.
- Sixteen callers after one allowance or with one key, and a removal racing a blend or a void.
- Eight kills while busy, and then a retry of every write. Each of 3,792 was recorded once.
- Each data file cut short, damaged and missing, and a second server on the same data. It either
  kept every record or refused to start. Twelve odd names and passwords for a new owner.
- Books of 200,000 records, and of 20,000 records with 600 lots each. No report, void or removal
  took over 0.7 s. The second book needs 1.8 GB of memory.

### Where the documents say too much
- NOTES.md says that a retry with the same `Idempotency-Key` gets the first reply. A retry of
  `POST /hands` gets 409 `already_done`, and one of `POST /password` gets 401, since its token has
  ended. Neither is done twice.
- README.md said that a split bottling may lose its last bottle. It can lose more. A tank with
  5,000 liters and 1.0045 of a lot that's allowed 0.54 was offered 3,584, and filled 3,581 when they
  were recorded one by one.
- README.md called it proved that a pressing or a blend is accepted whenever it passes the check on
  mixing. Nothing proves which wines that check is given. A copy that treated an empty tank as
  holding wine of rank 1, and so refused declassified wine, passed every proof.

### Known gaps, for the owner to decide
Each is in README.md or NOTES.md, and you've accepted some already. They're here because they could
hurt, worst first. Brunello allows 5,400 liters of alta's one hectare, as in README.md.
1. **A wrong vintage brings a fresh allowance.** With 2026's spent, a hand entered a harvest as 1926,
   and bottled 2,133 more of brunello from it. Should a past vintage need the owner?
2. **A slip in a name's terms lifts a limit without a word.** Pure merlot qualified for a name with
   at most 10% of `merlo`, and also once the name was put again without its `blend`. Raising
   brunello's limit to 6,300 gave a spent vintage 1,200 more bottles. Should these need `confirm`?
3. **Two names' allowances add up.** After 5,400 liters of brunello, that hectare's other 5,600 were
   all offered as a rosso that's limited to 6,300.
4. **Voiding a real bottling frees its allowance.** The same 7,200 bottles were filled again.
5. **A final record's typo stays for good.** 700 liters of sangiovese that joined 300 of merlot were
   typed as 7,000, and the tank was declassified. After writing off 6,300, the 70% wine was offered
   1,333 bottles of a name that needs 85%.
6. **A new barrel can make an old one's records final.** t1 was bottled, removed and added again.
   Once its new wine was declassified, voiding the old bottling got `moved_down`, though the two
   wines never met. Should followers stop at a removal?
7. **A misspelled `OWNER_NAME` replaces the owner.** One start as `ownr` shut `owner` out, and a start
   with the right name didn't let them back. Hands keep their access, as would any that a thief added.
8. **A hand who's removed and added again loses their keys.** Their retry of a loss was recorded twice.

## 2027-01-07, a second review, at 1b3c52b
**No bug was found.** This one looked where the first didn't. It didn't check what README.md calls
proved, or change the machine's clock.

### What was tried, on the built server
- 25 random books, with 4,737 records in all, saved by the program as it was before the check on
  mixing (a2dc091). Today's gave the same reports and the same replies to retries. It found the right
  followers and final records, and 844 voids each restored their tanks. The old one refuses new data.
- A full disk, by a limit on file size, and full memory. Writes got 507, reads went on, and nothing
  was lost. With memory full, the owner could still log in, void, remove a hand and be replaced.
- The data reached by a link, and deleted, moved, cut short or replaced while in use. See gap 9.
- Removing a hand, or changing their password, while they write and log in. No session outlived it.
  Accented names, odd passwords, and adding one name from eight callers at once.
- Other content types and methods, exponents, 60,000-digit numbers, and odd keys, cursors and queries.
- Paging through a tank's records during 9,000 writes and some voids. None was skipped or repeated.
- Up to 16 readers of 20,000 records with 300 lots each, during bottlings and voids. Nothing failed,
  and every balance added up. The slowest took 5 s on four cores, and 14 s on one.
- Requests near 64 KiB: 950 plots or harvests, 2,600 blend rules and 1,500 vintage limits.

### Where the documents say too much
- NOTES.md's first reply to a retry has one more exception, which is a reply of over 1 MiB. A retried
  loss from a tank of 10,450 lots got 409 `already_done`.

### More gaps, for the owner to decide
None breaks a written rule, but each could hurt. They're worst first, and alta and brunello are as above.
1. **A replanted plot keeps its allowance for ever.** After bottling 2025, alta grew to 1.5 hectares
   and was entered as `alta-2`, as README.md says to. Taking `alta` off brunello, or shrinking it,
   got `already_bottled`. A hand then entered 2026 grapes under both, and filled 18,000 bottles from
   land that allows 10,800. Should a plot have a first and a last vintage?
2. **A mistyped rank can't be mended, even before the name is used.** Rosso was put at 30 for 3, and
   could be neither changed nor removed. Wine that was declassified to toscana, at 5, then filled
   8,400 bottles of rosso. Entering it again as `rosso-2` offered that hectare 8,400 more.
3. **Confirming a move down can lose a second name unseen.** The owner was told that 20 liters of
   merlot would move 5,000 of alta from rank 1 to rosso's 3, and confirmed. Rosso went from 6,666
   bottles to 0 as well, and the blend is final. Should the refusal give both costs?
4. **An unconfirmed blend can cost thousands of bottles.** The check compares the mixture with the
   larger of the two counts, and not their sum. Two tanks of 5,400 liters, of 2025 and 2026, were
   offered 3,600 and 7,200 of brunello. A hand blended them with no warning, and 7,200 were left.
5. **Mending an old typo can take a real bottling off the books.** 1,000 bottles of an 80% chianti
   were voided, to reach a mistyped loss before them. The name had since gone up to 85%, so entering
   them again got 409 `blend`. The owner would have to lower it for a while, for every tank.
6. **A new `OWNER_PASSWORD` alone shuts no thief out.** With the same `OWNER_NAME`, the old password
   and token still worked, and the log didn't say that the new one was ignored.
7. **Two tanks are each offered the same allowance.** Both showed 7,200 of brunello, with no
   `limited_by`, though only 7,200 can be filled between them.
8. **A declassification that moves nothing is still final.** Declassifying rank 1 wine to brunello
   got 201, and voiding its pressing then got `moved_down`.
9. **README.md doesn't say how to look after the data.** Started from another folder, the server
   opens an empty winery, and only its log warns and mentions `DATA_THERE=1`. When an older copy was
   written over a running server's files, six more writes got 201, and the next start refused the
   data as damaged. When the folder was swapped for it, one did, and was missing after a restart.
10. **A misspelled query is ignored.** `?bottle_mL=1500` counted 750 ml bottles, and
    `/balance?vintage=2025` gave 2026's wine. Each reply does show the size or vintage that it used.
11. **Rounding can cost a bottle in one run too.** 20,000 liters pressed 1:2 from plots of 1 and 2
    hectares were offered 21,599 of brunello, where exact shares allow 21,600.
