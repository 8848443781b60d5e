# Reviews

## 2027-01-06, at 802ecf7, after `EXTEND` was added
No bug found.

### What I tried
I read the code and its claims, and ran these against the built server.
- **Input.** Odd periods and ids, numbers that overflow, the years 0000 and 9999, tabs, CRLF and NUL. A line that's cut off by a disconnect, or left half sent, isn't run.
- **`EXTEND`.** From a publisher, on a deal that's still asking, on an option that a holder matched, over the limit, and on an option saved by the build before this ticket.
- **Races and crashes.** Eight agents extended one option until the server was killed: all 5,824 confirmed extensions were kept, with a notice for each that was saved. Of 60 sent within 2 ms of the deadline, each either kept the option or got `closed lapsed`. After a restart past its old deadline, an option lapsed once, at the new one.
- **Stored data.** Each file halved, emptied and removed, the folder replaced while in use, and a second server through a link. It refused to start or to write, or lost nothing.
- **Crowding.** 400 connections that never signed in didn't keep a publisher out. Timers and `MATCH` work with memory full. A client that's idle for over a minute still gets its notices. Paging through 250 deals misses none.
- **The largest deals.** An `ACCEPT` that's compared with 1,000 deals of 256 territories takes 1.6 s. With contrived territories 16 deep and 1,670 deals it takes 8 s, during which nothing else is saved.

### For the owner to decide
README.md or NOTES.md allows each of these, but each could hurt a user. I ran them all. The weightiest come first.
1. **An option that a holder passed on can't have even one more week.** After `REFUSAL dune birch:2d cedar:2d`, Ash agrees `option:30d uk en` and both pass. `EXTEND 1 7d` gets `ERR conflict`, as it does if the holder was named only after the option. The reply advises releasing and offering again: when Ash released, Birch accepted an offer for those rights, and Ash lost them. An agent can get around the refusal by `REFUSAL dune none`, `EXTEND`, and setting the holders again. This is NOTES.md's open question.
2. **A repeated `EXTEND` adds its period again, and the agency can't undo that.** `EXTEND 1 14d` twice adds 28 days, and an agent's `RELEASE` is `forbidden`. In the crash above, eight extensions were saved with no reply, so a client that retried would have doubled them.
3. **With memory full, an option can be neither used nor extended, but still lapses.** `ACCEPT` and `EXTEND` got `ERR down`, and the option ran out. Two publishers can fill 512 MB: with 64-letter language names, one's "100 MB" of offers took the server to about 300 MB, and a third of another's filled it, in under 30 s.
4. **A grant under an option can't be matched at any price.** Ash has an option at 900, Birch is then given first refusal, and Ash agrees the grant at 1. Birch is asked, but its `MATCH` is refused.
5. **An outage uses up a holder's time.** The server was killed as Birch's turn began, and started after it. Birch is shown as `passed`, without having had a chance to answer, and Ash has the grant for good.
6. **`1y6m` is a year and six minutes.** README.md warns that `m` is minutes, but this form can hardly mean anything but months. `EXTEND 1 1y6m` is `OK`, and `option:1y6m` is shown as `option:8760h6m0s`.
7. **A conflict gives away a little of a rival's business.** By trying to accept the agency's offers for `world all`, Cedar learned that a deal for `uk` in `en` was being put to a holder, then that it was granted, and that someone has first refusal on `uk en`. It learned no names. Its offers' ids also show how many others were made.
