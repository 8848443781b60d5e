# Reviews

## 2027-01-06, at 802ecf7, after `EXTEND` was added
No bug found.

### What I tried
I read the code and its claims, and ran these against the built server.
- **Input.** Odd periods and ids, numbers that overflow, the years 0000 and 9999, tabs, CRLF and NUL. A line that's cut off by a disconnect, or left half sent, isn't run.
- **`EXTEND`.** From a publisher, on a deal that's still asking, on an option that a holder matched, over the limit, and on an option saved by the build before this ticket.
- **Races and crashes.** Eight agents extended one option until the server was killed: all 5,824 confirmed extensions were kept, with a notice for each that was saved. Of 60 sent within 2 ms of the deadline, each either kept the option or got `closed lapsed`. After a restart past its old deadline, an option lapsed once, at the new one.
- **Stored data.** Each file halved, emptied and removed, the folder replaced while in use, and a second server through a link. It refused to start or to write, or lost nothing.
- **Crowding.** 400 connections that never signed in didn't keep a publisher out. Timers and `MATCH` work with memory full. A client that's idle for over a minute still gets its notices. Paging through 250 deals misses none.
- **The largest deals.** An `ACCEPT` that's compared with 1,000 deals of 256 territories takes 1.6 s. With contrived territories 16 deep and 1,670 deals it takes 8 s, during which nothing else is saved.

### For the owner to decide
README.md or NOTES.md allows each of these, but each could hurt a user. I ran them all. The weightiest come first.
1. **An option that a holder passed on can't have even one more week.** After `REFUSAL dune birch:2d cedar:2d`, Ash agrees `option:30d uk en` and both pass. `EXTEND 1 7d` gets `ERR conflict`, as it does if the holder was named only after the option. The reply advises releasing and offering again: when Ash released, Birch accepted an offer for those rights, and Ash lost them. An agent can get around the refusal by `REFUSAL dune none`, `EXTEND`, and setting the holders again. This is NOTES.md's open question.
2. **A repeated `EXTEND` adds its period again, and the agency can't undo that.** `EXTEND 1 14d` twice adds 28 days, and an agent's `RELEASE` is `forbidden`. In the crash above, eight extensions were saved with no reply, so a client that retried would have doubled them.
3. **With memory full, an option can be neither used nor extended, but still lapses.** `ACCEPT` and `EXTEND` got `ERR down`, and the option ran out. Two publishers can fill 512 MB: with 64-letter language names, one's "100 MB" of offers took the server to about 300 MB, and a third of another's filled it, in under 30 s.
4. **A grant under an option can't be matched at any price.** Ash has an option at 900, Birch is then given first refusal, and Ash agrees the grant at 1. Birch is asked, but its `MATCH` is refused.
5. **An outage uses up a holder's time.** The server was killed as Birch's turn began, and started after it. Birch is shown as `passed`, without having had a chance to answer, and Ash has the grant for good.
6. **`1y6m` is a year and six minutes.** README.md warns that `m` is minutes, but this form can hardly mean anything but months. `EXTEND 1 1y6m` is `OK`, and `option:1y6m` is shown as `option:8760h6m0s`.
7. **A conflict gives away a little of a rival's business.** By trying to accept the agency's offers for `world all`, Cedar learned that a deal for `uk` in `en` was being put to a holder, then that it was granted, and that someone has first refusal on `uk en`. It learned no names. Its offers' ids also show how many others were made.

## 2027-01-06, at e437ef9, a second review
No bug found.

### What I tried
I read the code, and ran these against the built server, looking where the review above didn't.
- **What each party is shown.** I compared 37,500 random requests with a model of my own, killing the server 300 times along the way. They had scopes, amendments and strangers, but no deadline passed. Each was accepted or refused as expected, and every party's notices, `OFFERS` and `DEALS` agreed after each, with deadlines compared to the day.
- **Races.** `MATCH` against `PASS` and an amendment's `ACCEPT`, and `ACCEPT` against `COUNTER` and `WITHDRAW`, 500 times each. Just one won every time.
- **Connections and accounts.** Odd `HELLO`s, repeated and empty tokens, a removed publisher, half-closed and pipelined clients, and lines of 4,095 to 4,097 bytes. After 800 resets, closes and overlong lines, a publisher still had just its 32 connections.
- **Older data.** Data from 918a2a9, c1077eb and 6773152, each killed while holders were being asked, opened with the same listings and notices, and its deals carried on as NOTES.md says. Those builds then refused the newer data, and didn't harm it.
- **The disk.** While writes failed, requests got `ERR down`. Afterward they and the timers resumed, and the next holder had its whole time. With a bit flipped at each of 114 places, the server refused to start or listed the same deals.
- **Size.** With memory filled by 216,000 offers, it restarted in under 2 s, met an overdue deadline and took a `MATCH`. With each of 12 sizes of offer, one publisher's full quota left a rival room in 512 MB. An `ACCEPT` among 6,000 ordinary deals on one title takes 12 ms.

### For the owner to decide
None of these is plainly ruled out, but each could hurt a user. I ran them all. The weightiest come first.
1. **A region can't be put around a territory that's already defined, so the same land can be sold twice.** With `usa` inside `world`, Ash is granted `exclusive usa en`. An agent defines `north_america`, and `TERRITORY usa north_america` gets `ERR exists`. Birch is then granted `exclusive north_america en` for the same days. Neither the territories nor the grants can be corrected.
2. **`europe-france,spain` includes Spain.** That's as README.md says, but it's a likely way to write SPEC.md's "region minus two countries", and `,spain` adds nothing otherwise. Ash was granted Spain for good with no warning, and Birch was refused it. The same slip in languages, `all-en,fr`, is refused.
3. **After a restore from a backup, an id can stand for other terms.** Birch was sent offer 1, for `usa fr` at 900, as notice 1. I restored an earlier copy of the data, and the agency offered Birch `spain en` at 90000, again as offer 1 and notice 1. `HELLO token 1`, which was refused until then, gave no warning, and Birch's `ACCEPT 1` bought terms that it had never seen.
4. **A holder can block an option without keeping it.** Birch matches Ash's `option:30d`, and releases it at once. Ash sees `lost`, and isn't told that the rights are free. When Ash agrees the option again, Birch does the same.
5. **Correcting the holders doesn't reach a deal that's already agreed.** After `REFUSAL title cedar:2d` replaced Birch, Birch still matched the waiting deal, and Cedar was never asked. Likewise, a holder who's taken out of PUBLISHERS is still asked, though it can't sign in, and the deal waits its whole period.
6. **One publisher can get about half of a rival's sign-ins refused.** Ash had 50,000 notices, and kept replaying them on 31 connections. Birch got `BYE the server is full` on 23 of 44 tries. Retries got in, and a publisher who was already connected could still offer. That's the server library holding off callers, but it comes close to NOTES.md's rule 9.
7. **A holder can have only one scope on a title.** `REFUSAL title birch:2d:usa:en birch:2d:france:fr` gets `ERR malformed expected each holder once`. The nearest scope, `usa,france:en,fr`, gives Birch more than it holds. Neither README.md nor NOTES.md says so.

NOTES.md also says that a waiting deal "holds its rights against everyone". Two non-exclusive deals on the same rights can wait at once, as README.md says, so that line says too much.
