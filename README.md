# Territory option negotiation server
A literary agency runs this TCP server to license its books. Agents and publishers trade offers and counteroffers for the rights to a title in some territories and languages, between two dates. An accepted offer becomes a *deal*, and the publisher who agreed it is its *buyer*.

- A **grant** is a deal that licenses the rights, and it's never changed or ended. An exclusive grant can't overlap any other grant.
- An **option** is a deal that reserves the rights for one publisher until a deadline. While it's *live*, that publisher can agree a grant of them, and no rival can.
- **First refusal** is a publisher's right to be asked before a deal goes to someone else. Such a publisher is a *holder*. The holders are asked one at a time, and each has a limited time to *match* the deal, which takes it on the same terms, or to *pass*. If nobody matches, the buyer gets it.

## Running it
Build the server and start it on an empty folder.

    stet build
    export AGENTS=ann:agent-0123456789abcdef
    export PUBLISHERS=ash:ash-0123456789abcdef,birch:birch-0123456789abcdef
    DATA=$(mktemp -d) tmp/main --listen 127.0.0.1:9000

AGENTS and PUBLISHERS list `name:token` pairs, and are read at startup. All agents act for the agency. For real use, choose random tokens of 16 bytes or more and a lasting folder for DATA. There's no TLS, so put a TLS proxy in front of the server on a network that you don't trust.

The protocol is lines of text, so bash can be the client. Paste this into bash in a second terminal. Ash agrees a deal, Birch holds first refusal and takes it, and Ash then can't get an option on the same rights. Each comment gives the reply.

    # Signs in, sends one request, and prints the first line of the reply.
    ask() (
      exec 3<> /dev/tcp/127.0.0.1/9000
      printf 'HELLO %s-0123456789abcdef\n%s\n' "$1" "${*:2}" >&3
      grep -v -m 2 '^\* ' <&3 | tail -n 1
    )
    ask agent TITLE dune               # OK
    ask agent LANGUAGE en              # OK
    ask agent TERRITORY europe world   # OK
    ask agent TERRITORY france europe  # OK
    ask agent REFUSAL dune birch:48h   # OK
    ask ash OFFER dune ash 7d exclusive europe-france en 2028-01-01 2032-12-31 40000  # OK 1
    ask agent COUNTER 1 7d exclusive europe-france en 2028-01-01 2032-12-31 50000     # OK 2
    ask ash ACCEPT 2                   # OK
    ask birch MATCH 2                  # OK
    ask ash OFFER dune ash 7d option:30d world all 2030-01-01 2039-12-31 900          # OK 3
    ask agent ACCEPT 3  # ERR conflict deal 2 is granted and covers europe in en on 2030-01-01

A real client stays connected and reads the notices that `ask` skips. That's how Birch learns that it's being asked.

## The protocol
A request is one line of words. Its reply is `OK …` or `ERR word explanation`, and a listing is `OK n` followed by n lines. A write is confirmed only once it's on disk. NOTES.md has the finer rules.

| Request | Who | What it does |
|-|-|-|
| `HELLO token [last-notice]` | anyone | Has to come first. If it's rejected, the connection is closed |
| `TITLE name`, `LANGUAGE name` | agents | Defines one, for good |
| `TERRITORY name parent` | agents | The same. Each lies inside one parent, and `world` is the top |
| `REFUSAL title publisher:period …` | agents | Sets the holders in order of priority, and the time that each gets. `REFUSAL title none` clears them |
| `OFFER title publisher period TERMS` | either side | Makes an offer that's open for that period, and returns its id. A publisher gives its own name |
| `COUNTER offer period TERMS` | its recipient | Closes the offer, and makes a new one |
| `ACCEPT offer`, `DECLINE offer` | its recipient | An accepted offer becomes a deal with the same id |
| `WITHDRAW offer` | its sender | Closes it |
| `MATCH deal`, `PASS deal` | the holder being asked | Takes the deal on its terms, or lets it go on |
| `AMEND deal period TERMS` | agents or the buyer | Offers new terms while the holders are being asked. If those are accepted in that time, a new deal replaces it, and the asking starts again |
| `RELEASE deal` | an option's publisher | Ends the option early |
| `EXTEND deal period` | agents | Adds the period to a live option's deadline |
| `TITLES`, `LANGUAGES`, `TERRITORIES`, `OFFERS`, `DEALS` | anyone | Lists up to 100. For more, add the last name or id. A publisher gets only its own open offers and its own deals |
| `SHOW offer` | either side | Lists one offer, open or not |
| `HOLDERS title` | agents | Lists the holders as `REFUSAL` takes them, leaving out `world:all` |

### Terms
TERMS is `kind territories languages first-day last-day price`.
- The kind is `exclusive`, `nonexclusive` or `option:period`. An option's time starts when it goes to its publisher.
- In the territories, `-` leaves one out and `,` adds another, as in `europe-france-spain,usa`. Parts can't overlap, so `europe-france,spain` is `malformed`, and the reply names a territory that's covered twice.
- The languages are a list such as `en,fr`, or `all`, or all but some, as in `all-en-fr`, which takes no commas. None may be named twice. Both forms of `all` include languages that are defined later, so any two of them overlap, and their conflict gives the language as `all`.
- Both days are included, and the price is a whole number in the agency's own unit.

A name is 1 to 64 of `a-z`, `0-9` and `_`. A period is written like `90m`, `48h` or `1y180d`, and is from a second to 100 years. **`m` means minutes, and never months,** and a period with both years and minutes is `malformed`.

**Define a region before what's inside it.** A territory never moves, and trying to move one gets `ERR exists` with its real parent. If `usa` is already inside `world`, a new `north_america` is separate land that can be sold to someone else, so write such a grouping as a list, like `usa,canada`.

### Conflicts
Two deals overlap if they share a title, a territory, a language and a day. `ACCEPT` gets `ERR conflict` if the offer overlaps a grant, a live option or a deal whose holders are being asked, unless both are non-exclusive or that's the buyer's own live option. The reply names that deal, and a territory, a language and a day that both cover. After any conflict, the offer stays open.

### First refusal
A holder has the whole title, unless it's written `publisher:period:territories:languages` to give it a *scope*, which covers every day and every kind of deal. **A holder is listed once, and so has one scope on a title.**

    REFUSAL dune birch:2d:world:fr cedar:2d:europe-france,usa:en,de dale:2d

A deal is put to the holders whose scopes share a territory and a language with it at once, and to any other it's `missing`. The buyer is never asked, and it keeps out the holders ranked behind it only if the deal lies wholly inside its own scope. **A holder who's taken out of PUBLISHERS is still asked,** though it can't sign in, so the deal waits for its whole period.

A match takes the whole deal at one price. So a deal can't lie partly inside the scope of a holder who would be asked, or partly inside its buyer's own if a holder behind the buyer would be asked. If there's no other conflict, `ACCEPT` gets one that gives the highest-ranked such scope, and the buyer can offer for that part separately.

### Options
An option's publisher buys the rights by an ordinary offer. If a deal or an amendment overlaps a live option of its buyer's and has a holder to ask, it has to be a grant that lies wholly inside one such option. Otherwise, if no other deal is in the way, `ACCEPT` gets a conflict that names the option, and says that the offer would renew it or reaches beyond it.

A grant that's inside its buyer's live option when it's accepted can never be matched, even once the option has ended, and so it may lie partly inside a scope. Its holders are still asked in order, each with its full time, but `MATCH` gets a conflict. An amendment is judged afresh when it's accepted.

`EXTEND` counts from the option's deadline, and can be repeated. The deal keeps its id and its terms, and the agency and its publisher each get one notice. It's rejected, in this order, as:
1. `forbidden` for a publisher, or `missing` if there's no such deal.
2. `closed` if the deal isn't a live option at the time of the request.
3. `limit` if the new deadline would be over 100 years (36,500 days) from now.
4. `conflict` if a new deal for the same rights and publisher would have a holder to ask. That goes by the holders of that moment, including any who passed on the option.

### Notices
Between replies, the server sends `* number …` when one of your offers or deals changes. Notices are saved, and numbered from 1 for each publisher and for the agency. `HELLO` replays those after `last-notice`, which is 0 by default. Notices and listings have these lines, with `-` for a field that doesn't apply:

    offer id open|countered|accepted|declined|withdrawn|expired to|from publisher deadline new|amends:deal title TERMS
    deal id status publisher deadline title TERMS

The notice that an offer has closed stops after its status. A deal's status is `asking` (that holder is being asked), `granted`, `reserved` (a live option), `lapsed`, `released` or `replaced`. While someone else is being asked or has the deal, its buyer sees `waiting` or `lost`, and a holder whose turn is over sees `passed`.

### Rejections
The word after `ERR` is `unknown`, `malformed`, `denied`, `missing` (or not yours to see), `exists`, `forbidden`, `closed`, `turn`, `conflict`, `limit` or `down`, and then nothing has changed. `closed` is followed by the status that you're shown. After `ERR unsure`, or no reply, a write may have been saved, so read your notices or a listing before you repeat it. The conflicts are worded like this:

    ERR conflict deal 2 is granted and covers europe in en on 2030-01-01
    ERR conflict the offer lies partly inside a first refusal on world fr; offer for that part separately
    ERR conflict deal 1 is the buyer's option and the offer reaches beyond it; the buyer can offer for the rest separately or release the option
    ERR conflict deal 1 is the buyer's option and the offer would renew it; the buyer can release it first
    ERR conflict deal 2 was agreed under its buyer's option
    ERR conflict deal 1 is subject to first refusal and an extension would skip a holder; its publisher can release it and offer again

## Limits
**Sizes.** A line may have 4,096 bytes, a deal or a scope may name 256 territories, and territories nest 16 deep. A publisher may have 32 connections, and a further `HELLO` gets `ERR limit`. The server sends `BYE …` and hangs up if a line is too long or it's full.

**Quotas.** Nothing is deleted, and all of the data is held in memory. So each publisher may only ever make 1,000 offers on a title, and 100 MB of them in all, which is about 60,000 ordinary ones. Counteroffers and amendments count. Past its quota, a publisher can still accept and match. One publisher's quota fits in 512 MB, and the agency has none.

**Memory** counts as full just under 70% of its limit (STET_MEMORY, or else the machine's), including room for the notices still to come. Writes then get `ERR down`, except for these:
- `MATCH`, `PASS`, `RELEASE` and `EXTEND`.
- An agent's `OFFER`, or either side's `ACCEPT`, of a grant that lies wholly inside one of its buyer's live options.

Those have the next 5%, which a publisher can't use up without the agency. In 512 MB that's tens of thousands of ordinary ones, or about 80 of the largest. After that only small ones work, and at last none do, so raise STET_MEMORY once writes get `ERR down`.

**Floods.** Replays take turns with other work, but two floods can delay a holder. Nothing limits how fast connections are opened, so limit each address's rate in front of the server. And writes run one at a time: beside 100 of the largest deals on a title, 31 connections that repeat a rejected `ACCEPT` delay a `MATCH` by 11 s, and by more with more deals. So give holders hours and not seconds.

**Backups.** After a restore from a backup, an id or a notice's number can be used again for something else. Have clients replay their notices from the start before they act on an id.

## What's proved
Apart from the one about repeats, the proofs run from a parsed request, or a timer that has fired, to the change that's handed to the store, so a valid request can still get `ERR down`. They trust the store's tables, cover data that these rules built up from empty, and say nothing of a request that panics, which saves nothing. Each goes by the time of the request, even if a timer is late.

- **Rights.** No exclusive grant overlaps another grant, and no live option overlaps a rival's grant or live option, even in territories and languages that are defined later. A grant never changes. No offer or scope that's read from a request covers a place twice or names a language twice.
- **Offers.** `ACCEPT` succeeds exactly when its recipient sends it in time, the offer is open, any deal that it amends is still being put to its holders, and none of the conflicts above applies. Every deal has just the terms of such an offer. `OFFER`, `COUNTER`, `AMEND`, `DECLINE` and `WITHDRAW` do what the table says, and only a quota stops a valid one. An offer's terms never change.
- **Options.** Until its deadline, only its publisher can end an option, and no rival's deal can block a grant inside it. No holder gets a deal that was accepted inside it, unless an earlier release saved that deal. `EXTEND` succeeds exactly when none of its rejections applies, nothing else moves the deadline, and an option that has ended stays ended.
- **First refusal.** Only an agent's `REFUSAL` changes the holders. Each right in a deal is put to those who hold it ahead of the buyer, in order, until one matches. A turn begins with a saved notice, and only its holder or an accepted amendment, which starts the asking again, can end it early. A match gives nothing that was outside the holder's scope at acceptance, and a holder who matches in its turn gets the deal. The exceptions are a grant that was agreed inside its buyer's live option, and the older saved deals in NOTES.md.
- **Privacy.** A connection acts only for the party that its token was found to name, and reads only that party's notices, which never change. An offer is shown only to its two sides, and a deal only to the agency, its buyer and the holders whose turn has come. What a publisher is shown of a deal doesn't depend on who else is behind it. A rejection tells it no more than that, unless it's for the quota or a conflict, which gives just what its line above shows, though that may be of a rival's deal or scope. This doesn't cover how long a reply takes, or gaps in the ids.

## What's only tested
- Reading requests and checking tokens are only tested, apart from the rule on repeats. So is that a publisher can't find its rivals' names by trying them.
- Tests check that valid definitions and rankings are accepted, that a line shows the right status, publisher, deadline and terms, that a listing leaves nothing out, and how the quota is counted.
- They check that the agency, buyers and both sides of an offer get their notices, that each is saved once and delivered, and that timers fire.
- They check that a rejected request's edits are discarded, and try simultaneous requests, crashes and disk faults.
- Scripts check that one publisher can't use up the connections or the memory, or keep a rival out with replays, and what still works with memory full. One runs the example above.

Random negotiations are also compared with a plain model. Opening an earlier release's data has only been tried by hand.
