# Notes

## Open questions about the spec
None.

## Rules that must always hold
1. What I bought exclusively isn't granted to anyone again: no other grant shares a territory, a language and a day with mine, even if two of us accept at once, and even in a language that's defined later.
2. While my option is live, no rival gets any of the rights that it reserves, and I can still agree a grant of them. If I agree one inside it in that time, no rival gets that deal, however long the holders take.
3. My option lasts until the latest deadline that I was told of, unless I release it. Only an agent moves that deadline, and only to a later one. Once the option has lapsed or been released, it never comes back.
4. If I hold first refusal, no rights in my scope go to someone behind me, or to someone with no first refusal on them, until I've passed or my full time has run out, however the deal is written or bundled. Nor does a rival's option get time that I didn't give up. Nobody is asked before their turn.
5. If I hold first refusal and match in my turn, I get the deal, and it has only rights that were in my scope when it was agreed. I can't match a grant that was agreed wholly inside its buyer's live option, and the last rule below covers older saved deals.
6. If a deal is changed, we holders whose scopes the new terms touch are asked again from the top, and nobody can match the old terms.
7. Only an agent changes who holds first refusal.
8. An offer that has expired or been countered can't be accepted, and nobody accepts their own offer or someone else's.
9. A new offer or scope never covers a territory or names a language twice, and any rights within the limits can be written without doing so.
10. What the server has confirmed, or told me in a notice, is still true after a crash.
11. No rival sees my offers, or learns that I'm the one behind a deal. I'm told nothing of a rival's deal that didn't touch my scope, except by a conflict.
12. No rival can keep me from offering or matching by using up the server's connections or its memory, or from signing in and matching by replaying its notices. Even if rivals have filled the memory, the agency can sell me my live option's rights, or extend it, by the usual rules.

## Other rules
### Rights
- "Inside" goes by the territories, languages and days that are covered, however they're written. `all` and `all-en-fr` are more than any list of languages, and two options don't add up to one.
- A region is more than the territories defined inside it so far. `iberia-spain` and `iberia-portugal` overlap, since Andorra may be added later.
- One part of a list may leave the same territory out twice, as `europe-uk-scotland` and `europe-uk-uk` do.
- A term may lie in the past.

### Offers and deals
- An offer reserves nothing, and may be made on rights that are taken.
- While a deal waits on first refusal, even its own buyer can't agree one that overlaps it, since nobody knows yet who will get it. Two non-exclusive deals are the exception, and can wait at once.
- A buyer's option stays live after it buys the rights, until its deadline or its release.
- A deadline is the first moment that's too late.

### First refusal
- A first refusal isn't used up by passing or matching.
- A deal keeps the holders that it had when it was agreed. An amended deal gets the holders and scopes of that day.
- A holder's time runs while it's offline or the server is down, and the question waits in its notices. The next holder's time only starts when that one is asked.
- `HOLDERS` shows a scope such as `world-usa,usa:all` as it was written, though it covers the whole title.

### What a publisher can find out
- A holder whose turn is over, and a buyer who lost a deal, get the same rejections about it whatever happens to it later. `RELEASE` is `forbidden` to both, and so is `AMEND` to the holder. The buyer gets `closed lost` for `AMEND`, and for accepting an amendment.
- A conflict gives the other deal's status. So a publisher with an overlapping offer to accept can tell when a deal that it passed on or lost is settled or ends.
- Offers are numbered in one sequence, so a publisher can tell from the gaps how many other offers were made, though not by whom or for what.

### Limits
- Toward the 100 MB of its sender's quota, an offer counts as 1,000 bytes, and 64 more for each language that it lists or leaves out, each territory that it names and each territory around that one. The offer that crosses the limit is still made.
- With memory full, a write that would be rejected anyway gets its usual rejection, and not `ERR down`.

### Data from an earlier release
- A saved offer, deal or scope that a request couldn't now write, such as one with repeats, means what it covers and is shown as written. Such an offer can be accepted.
- A deal that was saved as waiting, with no record of whether it was agreed under an option, can be matched just when no live option of its buyer's overlaps it.
