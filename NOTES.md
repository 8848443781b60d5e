# Notes

## Open questions about the spec
- **Can a holder match a deal whose buyer has an option on it?** No holder may be skipped, and no grant may overlap a rival's live option. Both are kept: an option goes through first refusal like any deal, and the holders are asked again about the grant that follows, but their match is refused for as long as the option is live.
- **What if the buyer holds first refusal too?** Only the holders ahead of it are asked. If those behind it could take its deal, its priority would mean nothing.
- **What does a first refusal cover?** A whole title, in every territory and language, and for every kind of deal. It isn't used up by passing or matching.
- **Is someone who becomes a holder after a deal is agreed asked about it?** No. A deal keeps the holders that its title had when it was agreed. An amended deal gets the holders of that day.
- **Does a holder's time run while it's offline, or the server is down?** Yes, and the question waits in its notices. The next holder's time only starts when that one is asked.

## Rules that must always hold
1. What I bought exclusively isn't granted to anyone again: no other grant shares a territory, a language and a day with mine, even if two of us accept at once.
2. While my option is live, no rival gets any of the rights that it reserves.
3. If I hold first refusal, no deal goes to someone behind me until I've passed or my full time has run out, and nobody is asked before their turn.
4. If a deal is changed, we holders are all asked again from the top, and nobody can match the old terms.
5. An offer that has expired or been countered can't be accepted, and nobody accepts their own offer or someone else's.
6. What the server has confirmed, or told me in a notice, is still true after a crash.
7. No rival sees my offers, or learns that I'm the one behind a deal.

## Other rules
- A region is more than the territories defined inside it so far. `iberia-spain` and `iberia-portugal` overlap, since Andorra may be added later.
- A deal that's waiting on first refusal holds its rights against everyone, even its own buyer, since nobody knows yet who will get it.
- An option also keeps out a rival's non-exclusive grant or option, and can't be taken on rights that are already granted.
- An exclusive grant can't overlap its own buyer's other grants either.
- A buyer's option stays live after it buys the rights, until its deadline or its release.
- An offer reserves nothing, and may be made on rights that are taken. If accepting it is refused for a conflict, it stays open.
- A deadline is the first moment that's too late.
- A term may lie in the past. A grant is never ended or changed.
