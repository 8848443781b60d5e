# Territory option negotiation server
A TCP server where publishers negotiate book rights with a literary agency. The two sides trade offers and counteroffers for grants and options. A deal that conflicts with another is refused, and those who hold first refusal on its rights are asked in order before a deal goes through. NOTES.md has the rules, and the choices made where SPEC.md is silent.

## Running it
    stet build
    AGENTS=ann:agent-0123456789abcdef \
    PUBLISHERS=ash:ash-0123456789abcdef,birch:birch-0123456789abcdef \
    DATA=data tmp/main --listen 127.0.0.1:9000

AGENTS and PUBLISHERS list `name:token` pairs, and are read at startup. Use random tokens of 16 bytes or more. All agents act for the agency. There's no TLS, so put a TLS proxy in front of the server on a network that you don't trust.

Connect with any line-based client. Here Ash agrees a deal, and Birch, who holds first refusal, takes it. Notices are left out, except the one that asks Birch.

    agent> HELLO agent-0123456789abcdef
           OK agent
    agent> TITLE dune
           OK
    agent> LANGUAGE en
           OK
    agent> TERRITORY europe world
           OK
    agent> TERRITORY france europe
           OK
    agent> TERRITORY spain europe
           OK
    agent> REFUSAL dune birch:48h
           OK
    ash>   HELLO ash-0123456789abcdef
           OK publisher ash
    ash>   OFFER dune ash 7d exclusive europe-france-spain en 2027-06-01 2032-05-31 40000
           OK 1
    agent> COUNTER 1 7d exclusive europe-france-spain en 2027-06-01 2032-05-31 50000
           OK 2
    ash>   ACCEPT 2
           OK
    birch> HELLO birch-0123456789abcdef
           OK publisher birch
           * 1 deal 2 asking birch 2027-01-08T09:00:00.000Z dune exclusive europe-france-spain en 2027-06-01 2032-05-31 50000
    birch> MATCH 2
           OK
    ash>   OFFER dune ash 7d option:30d world all 2030-01-01 2039-12-31 900
           OK 3
    agent> ACCEPT 3
           ERR conflict deal 2 is granted and covers europe in en on 2030-01-01

## The protocol
A request is one line of words. Its reply is `OK …` or `ERR word explanation`, and a listing is `OK n` followed by n lines. A write is confirmed only once it's on disk.

| Request | Who | What it does |
|-|-|-|
| `HELLO token [last-notice]` | anyone | Has to come first. If it's refused, the connection is closed |
| `TITLE name`, `LANGUAGE name` | agents | Defines one, for good |
| `TERRITORY name parent` | agents | The same. Each lies inside one parent, and `world` is the top |
| `REFUSAL title publisher:period …` | agents | Sets the holders in order of priority, and the time that each gets. A holder written `publisher:period:territories:languages` has just that scope. `REFUSAL title none` clears them |
| `OFFER title publisher period TERMS` | either side | Makes an offer that's open for that period, and returns its id. A publisher gives its own name |
| `COUNTER offer period TERMS` | its recipient | Closes the offer, and makes a new one |
| `ACCEPT offer`, `DECLINE offer` | its recipient | An accepted offer becomes a deal with the same id |
| `WITHDRAW offer` | its sender | Closes it |
| `MATCH deal`, `PASS deal` | the holder being asked | Takes the deal on its terms, or lets it go on |
| `AMEND deal period TERMS` | agents or the buyer | Offers new terms while the holders are being asked. If those are accepted before the deal is settled, a new deal replaces it, and the asking starts again |
| `RELEASE deal` | an option's holder | Ends the option early |
| `EXTEND deal period` | agents | Adds the period to a live option's deadline |
| `TITLES`, `LANGUAGES`, `TERRITORIES`, `OFFERS`, `DEALS` | anyone | Lists up to 100. For more, add the last name or id. A publisher gets only its own open offers and its own deals |
| `SHOW offer` | either side | Lists one offer, open or not |
| `HOLDERS title` | agents | Lists the holders in the same form, leaving out `world:all` |

TERMS is `kind territories languages first-day last-day price`.
- The kind is `exclusive`, `nonexclusive` or `option:period`. An option's time starts when it goes to its holder, who then buys the rights by an ordinary offer.
- In the territories, `-` leaves one out and `,` adds another, as in `europe-france-spain,usa` or `world-europe,france`. No two comma-separated parts may overlap, so `europe-france,spain` is `malformed`, and the reply names a territory that's covered twice.
- The languages are a list such as `en,fr`, or `all`, or all but some, as in `all-en-fr`, which can't be mixed with commas. Both forms of `all` include the languages that are defined later, so any two of them overlap, and a conflict between them gives the language as `all`. A language that's listed twice, or left out twice, is `malformed`.
- Both days are included, and the price is a whole number in the agency's own unit.

A name is 1 to 64 of `a-z`, `0-9` and `_`. A period is written like `90m`, `48h` or `30d`, and is from a second to 100 years. **`m` means minutes, and never months,** so `option:6m` lasts six minutes. Write months in days, as in `option:180d` or `option:1y180d`. A period that gives both years and minutes, such as `1y6m`, is `malformed`.

### Defining territories
**Define a region before what's inside it,** since a territory never moves. The server knows no geography, so a region that's defined later counts as separate land. If `usa` is already inside `world`, then a new `north_america` doesn't include it, and each can be sold exclusively to a different publisher. Write a later grouping as a list, such as `usa,canada`. `TERRITORY usa north_america` gets:

    ERR exists usa stays directly inside world and can't be moved

### Scopes
    REFUSAL dune birch:2d:world:fr cedar:2d:europe-france,usa:en,de dale:2d

A scope's territories and languages are written as a deal's are, with the same limits. It covers every day and every kind of deal, and a holder without one has the whole title. A deal touches a scope if they share a territory and a language at once. Only the holders whose scopes it touches are asked, in order, and to any other the deal is `missing`. The buyer is never asked, and its own rank keeps out the holders behind it only if the deal lies wholly inside its own scope.

A match takes the whole deal at one price. So a deal can't lie partly inside the scope of a holder who would be asked, or partly inside its buyer's own if a holder behind the buyer would be asked. Unless there's another conflict to report, the offer stays open and `ACCEPT` gets the highest-ranked such scope:

    ERR conflict the offer lies partly inside a first refusal on world fr; offer for that part separately

Here the buyer could offer for `world fr`, and for `world all-fr`. A grant that's wholly inside one of its buyer's live options is never refused in this way, since nobody can match it.

### Extending an option
`EXTEND` counts from the option's deadline, and can be repeated. The deal keeps its id, its publisher and its terms as they were agreed, such as `option:30d`. The agency and that publisher each get one `deal` notice with the new deadline.

It's refused, in this order, as `forbidden` for a publisher, `missing` if there's no such deal, `closed` if it isn't a live option at the time of the request, and `limit` if the new deadline would be over 100 years (36,500 days) from now.

After those, it's refused if a renewal of the option would have a holder to ask, going by the title's holders at that time. A holder who passed on an option gave up only the time that it was asked about:

    ERR conflict deal 1 is subject to first refusal and an extension would skip a holder; its publisher can release it and offer again

### Notices
Between replies, the server sends `* number …` when one of your offers or deals changes. Notices are saved, and numbered from 1 for each publisher and for the agency. HELLO sends all of those after `last-notice`, which is 0 by default. Notices and listings have these lines:

    offer id open|countered|accepted|declined|withdrawn|expired to|from publisher deadline new|amends:deal title TERMS
    deal id status publisher deadline title TERMS

The notice that an offer has closed stops after its status. A deal's status is `asking` (that holder is being asked), `granted`, `reserved` (a live option), `lapsed`, `released` or `replaced`. While someone else is being asked or has the deal, its buyer sees `waiting` or `lost`, and a holder whose turn is over sees `passed`. A field that doesn't apply is `-`.

### Rejections and limits
The word after `ERR` is `unknown`, `malformed`, `denied`, `missing` (or not yours to see), `exists`, `forbidden`, `closed`, `turn`, `conflict`, `limit` or `down`, and then nothing has changed. `closed` is followed by the status that you're shown for that offer or deal. A conflict with another deal names it, and a territory, a language and a day that both cover. After `ERR unsure`, or no reply, a write may have been saved, so read your notices or a listing before you repeat it.

A deal that has a holder to ask, and overlaps a live option of its own buyer, has to lie wholly inside one of that buyer's live options. If it doesn't, and no other deal is in the way, the offer stays open and `ACCEPT` gets:

    ERR conflict deal 1 is the buyer's option and the offer reaches beyond it; the buyer can offer for the rest separately or release the option

It also has to be a grant. An option that lies inside the buyer's live one would renew it, whatever its period, and is refused in the same way:

    ERR conflict deal 1 is the buyer's option and the offer would renew it; the buyer can release it first

A grant that lies inside one when it's accepted can never be matched, even if the option then lapses or is released. Its holders are still asked in order, each with its full time, and can pass. `MATCH` from the holder being asked changes nothing, and gets:

    ERR conflict deal 2 was agreed under its buyer's option

A line may have 4,096 bytes, a deal or a scope may name 256 territories, and territories nest 16 deep. A publisher may have 32 connections open, and a further `HELLO` gets `ERR limit`. The server sends `BYE …` and closes the connection if a line is too long or it's full.

Replays take turns with each other and with everyone's requests, so they get slower as more run at once, and don't keep a rival from signing in or matching. Two floods can still get in a holder's way:
- **Connections.** Nothing limits how fast they're opened, with or without a token. If they come faster than the server can take them, a newcomer may wait or get `BYE the server is full`, so limit each address's rate in front of it.
- **Costly requests.** Writes run one at a time, and a refused `ACCEPT` can be repeated. Beside 100 deals of 256 territories on its title, one takes 0.4 s, and 31 connections that repeat it delay a `MATCH` by 11 s. That grows with the number of such deals, so give holders hours and not seconds.

Nothing is ever deleted, and all of the data is held in memory as well as on disk. So each publisher has a quota, for good: 1,000 offers on each title, and 100 MB of offers in all, which is about 60,000 ordinary ones. Counteroffers and amendments count. Past its quota, a publisher can still accept the agency's offers, and match. A server with 512 MB of memory has room for any one publisher to use all of its quota. The agency has none.

Memory counts as full just under 70% of its limit (STET_MEMORY, or else the machine's), including the notices that open offers and running deals have yet to get. These then still work by their usual rules, and other writes get `ERR down`:
- `MATCH`, `PASS`, `RELEASE` and `EXTEND`.
- An agent's `OFFER` of a grant that lies wholly inside one of that publisher's live options.
- Either side's `ACCEPT` of such a grant.

Those have the next 5% of the limit, which a publisher can't use up without the agency. In 512 MB that's tens of thousands of ordinary ones, or about 80 of the largest. Beyond it only small ones work, such as for a few territories and languages, and at last none do. An earlier release may have left the data that full, so raise STET_MEMORY once writes get `ERR down`.

## What's proved
Apart from the one about repeats, the proofs start from a request that has been parsed, or a timer that has fired, and end at the change that's handed to the store. So a request that "succeeds" below can still get `ERR down` if memory is full or the disk fails, and deadlines run on meanwhile. The proofs say who may be sent a notice or a listing's line, and what it can't give away. That it shows the right status, publisher, deadline and terms is only tested.

They take the store's tables to work as documented, and cover data that was built up from empty by these rules. They say nothing of a request that panics, which saves nothing. The claims define for themselves what rights cover, who an offer is to and who has a deal, and don't call the code for those.

Below, a holder is a publisher with first refusal. Each rule goes by the time of the request, even if a timer is late. So a request about a deal may also end any turns and options on its title whose time is up.

**Rights**
- After any change, no exclusive grant shares a title, a place, a language and a day with another grant, and no live option shares those with a rival's grant or live option. That includes territories and languages that are defined later. The search for an overlap is exact: it misses none, and invents none.
- No offer, counteroffer, amendment or scope that's read from a request covers a place twice, or lists or leaves out a language twice.
- A grant is never changed or removed. Until an option's time is up, only the publisher who has it can end it.
- No rival's deal can block a grant that lies inside its buyer's live option. `ACCEPT` gets a conflict only if the buyer has already bought, or agreed to buy, some of the same rights.
- No holder ever gets a deal that was accepted inside its buyer's live option, however long the holders take and whatever becomes of the option. An amendment is a new deal, so it's safe only if it too is accepted inside a live option. A deal that an earlier release left waiting has no such protection.

**Offers**
- `ACCEPT` succeeds exactly when all of these hold:
  - The caller is the offer's recipient, and the offer is open and in time.
  - Any deal that it amends is still being put to its holders.
  - It overlaps no grant, live option or other deal that's being put to its holders, unless both are non-exclusive or that's the buyer's own live option.
  - If there's a holder to ask, it doesn't reach beyond or renew its buyer's option.
  - It doesn't have to be split at a scope's edge (see Scopes).
- A refusal at a scope's edge gives the highest-ranked such scope, and comes only when no other deal is in the way.
- Every deal comes from an offer that was accepted in time, and has just its terms.
- `COUNTER` closes the offer that it answers, and opens one with the new terms in the other direction. `OFFER`, `AMEND`, `DECLINE` and `WITHDRAW` each do just what the table above says. Only a publisher's quota refuses a valid one. Counting toward the quota is only tested.
- An offer's terms never change, and nor does anything about one that has closed.

**Extensions**
- `EXTEND` succeeds exactly when an agent sends it, the option is live at the time of the request, the new deadline is within 36,500 days, and a renewal would have no holder to ask. Its refusals come in the order given above.
- It adds just that period to that deadline. A notice to the option's publisher is saved in the same change.
- Only an agent moves an option's deadline, and only to a later one. An option that has lapsed or been released never changes again.
- No option is extended over a right on which someone else then has first refusal, unless the option's publisher has it too and ranks ahead.

**First refusal**
- Only an agent's `REFUSAL` changes a title's holders, and it changes just that title's. No timer or other request does, and only timers and requests change anything.
- A new deal is put to the holders whose scopes it touches, in order. Its buyer isn't asked, and nor is anyone behind a buyer whose own scope has all of it. Accepting an amendment starts the asking again, and ends the old deal, which is always the same buyer's.
- Each place and language in a new deal is put to just the holders who have first refusal on it, in order, stopping at the buyer if it's one of them. So a match gives a holder nothing that was outside its scope at acceptance. A grant under its buyer's option is put to all of those too, and may also be put to holders of its other parts, but nobody can match it.
- `MATCH`, `PASS`, `RELEASE` and the timers each move just their own deal on by one step. A pass or a timeout moves on by exactly one holder, who gets its whole time, and the buyer gets the deal only after the last.
- Until a turn's time is up, only its holder or an accepted amendment can end it. A holder's notice is saved in the change that begins its turn, and it gets none about that deal before then.
- A holder who matches in its turn gets the deal, unless it's a grant that lay wholly inside a live option of its buyer's when it was accepted. A deal that an earlier release left waiting can be matched whenever no live option of its buyer's overlaps it.

**Privacy**
- A connection acts for the party that its token was found to name, and reads only that party's notices. A notice is never changed or removed.
- An offer is listed, shown or sent in a notice only to its two sides, and a deal only to the agency, its buyer and the holders whose turn has come, which is never a holder whose scope it didn't touch. Only agents can list the holders.
- What a publisher is shown of a deal depends only on its id, its title, its terms and that publisher's own part in it, and not on who else is behind it. A holder whose turn is over, or a buyer who lost, is shown nothing of what happens next.
- A refusal tells a publisher no more than its own offers and those lines do, unless it's for the quota or a conflict. A conflict gives just one of these:
  - Another deal's id and status, and a place, a language and a day that both cover. That may be a rival's deal, even one that the publisher passed on or lost.
  - The id of the buyer's own option.
  - A scope that the offer lies partly inside, without its holder.
  - To the holder in turn, that the deal was agreed under an option.
- None of that covers how long a reply takes, or what gaps in the ids give away (NOTES.md).

That a closed offer, a grant or a notice never changes is also checked on every change.

## What's only tested
- Reading requests, including scopes and `all-en-fr` (except for repeats, and that only `REFUSAL` is read as setting the holders), periods, looking up names, what a line shows, and checking tokens.
- That a list with no repeats is accepted, that any rights can be written as one, and which territory a refusal names.
- That a publisher can't find out its rivals' names by trying them in requests.
- That the agents' valid definitions and rankings are accepted, that an attempt to move a territory gets its real parent, and that a listing leaves nothing out.
- That the agency and a waiting or losing buyer get their notices of a deal, that both sides get those of an offer, that no notice is saved twice, and that saved notices are delivered.
- That timers fire, including at an extended option's new deadline, and that a refused command's edits are discarded.
- Simultaneous requests, and recovery from crashes and disk faults.
- That one publisher can't use up the server's connections or its memory, or keep a rival out by replaying its notices, and that with memory full, a holder can answer and an option can be used and extended.

Random negotiations and scopes are also compared with a plain model. Opening an earlier release's data has only been tried by hand.
