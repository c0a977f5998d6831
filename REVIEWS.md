# Reviews

## 2027-01-07, at e3b9c76
**No bug was found.**

### What was tried, on the built server
- About 41,000 random steps of work, voids and removals, by the owner and a hand, with restarts and
  amounts down to a microliter. Refusals, lots, ranks, offers, followers and reports all agreed with
  a model that was written for this review.
- A stranger and a hand on every protected route. Misspelled, repeated and null fields, too many
  decimals, odd text and ids, and reused keys.
- Sixteen callers after one allowance or with one key, and a removal racing a blend or a void.
- Eight kills while busy, and then a retry of every write. Each of 3,792 was recorded once.
- Each data file cut short, damaged and missing, and a second server on the same data. It either
  kept every record or refused to start. Twelve odd names and passwords for a new owner.
- Books of 200,000 records, and of 20,000 records with 600 lots each. No report, void or removal
  took over 0.7 s. The second book needs 1.8 GB of memory.

### Where the documents say too much
- NOTES.md says that a retry with the same `Idempotency-Key` gets the first reply. A retry of
  `POST /hands` gets 409 `already_done`, and one of `POST /password` gets 401, since its token has
  ended. Neither is done twice.
- README.md said that a split bottling may lose its last bottle. It can lose more. A tank with
  5,000 liters and 1.0045 of a lot that's allowed 0.54 was offered 3,584, and filled 3,581 when they
  were recorded one by one.
- README.md called it proved that a pressing or a blend is accepted whenever it passes the check on
  mixing. Nothing proves which wines that check is given. A copy that treated an empty tank as
  holding wine of rank 1, and so refused declassified wine, passed every proof.

### Known gaps, for the owner to decide
Each is in README.md or NOTES.md, and you've accepted some already. They're here because they could
hurt, worst first. Brunello allows 5,400 liters of alta's one hectare, as in README.md.
1. **A wrong vintage brings a fresh allowance.** With 2026's spent, a hand entered a harvest as 1926,
   and bottled 2,133 more of brunello from it. Should a past vintage need the owner?
2. **A slip in a name's terms lifts a limit without a word.** Pure merlot qualified for a name with
   at most 10% of `merlo`, and also once the name was put again without its `blend`. Raising
   brunello's limit to 6,300 gave a spent vintage 1,200 more bottles. Should these need `confirm`?
3. **Two names' allowances add up.** After 5,400 liters of brunello, that hectare's other 5,600 were
   all offered as a rosso that's limited to 6,300.
4. **Voiding a real bottling frees its allowance.** The same 7,200 bottles were filled again.
5. **A final record's typo stays for good.** 700 liters of sangiovese that joined 300 of merlot were
   typed as 7,000, and the tank was declassified. After writing off 6,300, the 70% wine was offered
   1,333 bottles of a name that needs 85%.
6. **A new barrel can make an old one's records final.** t1 was bottled, removed and added again.
   Once its new wine was declassified, voiding the old bottling got `moved_down`, though the two
   wines never met. Should followers stop at a removal?
7. **A misspelled `OWNER_NAME` replaces the owner.** One start as `ownr` shut `owner` out, and a start
   with the right name didn't let them back. Hands keep their access, as would any that a thief added.
8. **A hand who's removed and added again loses their keys.** Their retry of a loss was recorded twice.
