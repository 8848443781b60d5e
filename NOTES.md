# Notes

## Open questions about the spec
None.

## Rules that must always hold
1. What I bought exclusively isn't granted to anyone again: no other grant shares a territory, a language and a day with mine, even if two of us accept at once, and even in a language that's defined later.
2. While my option is live, no rival gets any of the rights that it reserves, and I can still agree a grant of them. If I agree one inside it in that time, no rival gets that deal, however long the holders take.
3. If I hold first refusal, no rights in my scope go to someone behind me, or to someone with no first refusal on them, until I've passed or my full time has run out, however the deal is written or bundled. Nobody is asked before their turn.
4. If a deal is changed, we holders whose scopes the new terms touch are asked again from the top, and nobody can match the old terms.
5. An offer that has expired or been countered can't be accepted, and nobody accepts their own offer or someone else's.
6. What the server has confirmed, or told me in a notice, is still true after a crash.
7. No rival sees my offers, or learns that I'm the one behind a deal.
8. If I hold first refusal and match in my turn, I get the deal, unless it's a grant that was agreed wholly inside its buyer's live option, or a saved deal under the earlier rule below.
9. No rival can keep me from offering or matching by using up the server's connections or its memory.
10. Only an agent changes who holds first refusal.
11. A match gives me only rights that were in my scope when the deal was agreed. I'm told nothing of a rival's deal that didn't touch my scope, except by a conflict.
12. Once I'm told that my option was extended, it reserves my rights until the new deadline, even after a crash, unless I release it.
13. Only an agent moves an option's deadline, and only to a later one.
14. An option that has lapsed or been released never comes back.
15. A new offer or scope never covers a territory or names a language twice, and any rights that an earlier release let me write can still be written, within the limits.
16. While my option is live, the agency can sell me its rights or extend it by the usual rules, even if rivals have filled the server's memory.
17. No rival can keep me from signing in and matching by replaying its notices.
18. If I hold first refusal, a rival's option never gets time that I didn't give up: `EXTEND` is refused where there's a holder to ask.

## Other rules
- A first refusal covers its scope's territories and languages, on every day and for every kind of deal. One with no scope, or from an earlier release, covers the whole title. It isn't used up by passing or matching.
- A holder is asked only about a deal that touches its scope, by sharing a territory and a language with it at once. "Has a holder to ask" always means for that deal.
- The buyer is never asked. Its own rank keeps out the holders behind it only if the deal lies wholly inside its own scope.
- A deal is refused if it touches, without lying wholly inside, the scope of a holder who would be asked, or its buyer's own scope when a holder behind the buyer would be asked. Any other conflict is reported first, and a grant inside one of its buyer's live options is never refused for this.
- A deal keeps the holders that it had when it was agreed. An amended deal gets the holders and scopes of that day.
- `HOLDERS` leaves out a scope only if it's written `world:all`. One such as `world-usa,usa:all` is shown as written.
- One part of a list may leave the same territory out twice, as `europe-uk-scotland` and `europe-uk-uk` do.
- A saved offer, deal or scope keeps its meaning and is shown as before, even if it's written in a way that a request can't be. Such an offer can still be accepted.
- A holder's time runs while it's offline or the server is down, and the question waits in its notices. The next holder's time only starts when that one is asked.
- A deal that has a holder to ask, and overlaps a live option of its own buyer, is accepted only if it's a grant that lies wholly inside one of the buyer's live options. This goes for amendments too.
- An extension has a holder to ask if a new deal for the option's rights, bought by the publisher who has it, would have one. That goes by the holders and scopes at the time of the `EXTEND`, including one who passed on the option or was named since.
- The moment of acceptance decides whether a deal can be matched, and an accepted amendment is judged at its own. So a grant stays its buyer's when the option around it ends, whether or not a smaller option is still live.
- A deal that an earlier release left waiting in saved data keeps the earlier rule: it can be matched just when no live option of its buyer's overlaps it.
- "Inside" goes by the territories, languages and days that are covered, however they're written. `all` is more than any list of languages, and two options don't add up to one.
- `all-en-fr` is every language but those, including any that are defined later. So any two such forms overlap, and none lies inside a list.
- A region is more than the territories defined inside it so far. `iberia-spain` and `iberia-portugal` overlap, since Andorra may be added later.
- A deal that's waiting on first refusal holds its rights against everyone, even its own buyer, since nobody knows yet who will get it.
- An option also keeps out a rival's non-exclusive grant or option, and can't be taken on rights that are already granted.
- An exclusive grant can't overlap its own buyer's other grants either.
- A buyer's option stays live after it buys the rights, until its deadline or its release.
- An offer reserves nothing, and may be made on rights that are taken. If accepting it is refused for a conflict, it stays open.
- A holder whose turn is over, and a buyer who lost a deal, get the same refusals about it whatever happens to it later. `RELEASE` is `forbidden` to both, and so is `AMEND` to the holder. The buyer gets `closed lost` for `AMEND`, and for accepting an amendment.
- A conflict gives the other deal's id and status, and never a name. So a publisher with an overlapping offer to accept can tell when a deal that it passed on or lost is settled or ends.
- Offers are numbered in one sequence, so a publisher can tell from the gaps how many other offers were made, though not by whom or for what.
- A publisher has 32 connections, and 100 MB of offers for good, since offers are never deleted.
- Toward the 100 MB of its sender's quota, an offer counts as 1,000 bytes, and 64 more for each language that it lists or leaves out, each territory that it names and each territory around that one. The offer that crosses the limit is still made.
- With memory full, a write that would be refused anyway gets its usual refusal, and not `ERR down`. A publisher's own `OFFER` or any `COUNTER` gets `ERR down`, even for a grant inside its option.
- A deadline is the first moment that's too late.
- A term may lie in the past. A grant is never ended or changed.
