# Power Switching Rehearsal

Taking a power unit out for service can overload the one beside it. This server lets data center
electricians find that out before they touch a breaker. One person writes a plan of breaker
operations, and the server rehearses it on a model of the site. A second person approves it. The
operator then reads each step back, carries it out and records it.

People use it through a line-based console over TCP. It operates no breakers, and knows only what
it's told.

## Your first plan
The sample site has three racks. PHOTOS and CHAT are protected, so they must never lose power, and
each has a feed from both PDUs.

    UTILITY-A, GENERATOR ── BOARD-A ── UPS-A or BYPASS-A ── PDU-A ── PHOTOS, CHAT
                               │ TIE
               UTILITY-B ── BOARD-B ── UPS-B ────────────── PDU-B ── PHOTOS, CHAT, BATCH

Build the server, and start it with a token for each person. This example needs new data, so the
folder `data` mustn't exist yet.

    stet build
    export TOKENS=ann:ann-0123456789abcdef,bob:bob-0123456789abcdef
    tmp/main --listen 127.0.0.1:7000 --site sample/site.json --data data

As Ann's and Bob's turns come, give each a terminal with a line client such as `nc 127.0.0.1 7000`.
The server greets it with a `HELLO` line, and hangs up if there's no LOGIN within a minute.
Below, `ann>` and `bob>` mark what each of them types, and the rest is all that comes back.

Ann wants to take UPS A out. Her first step would overload UPS B, so she sheds BATCH before it.

    ann> LOGIN ann-0123456789abcdef
    OK signed in as ann
    ann> PLAN Take UPS A out
    OK plan 1
    ann> ADD 1 OPEN UPS-A-OUT
      STEP 1 OPEN UPS-A-OUT
        HAZARD UPS-B carries 66001 W, and is rated 60000 W
        HAZARD cable UPS-B-OUT carries 66001 W, and is rated 65000 W
        PHOTOS loses redundancy, and has all 24000 W on PHOTOS-B
        CHAT loses redundancy, and has all 27001 W on CHAT-B
        racks take 66001 W, and sources give 66001 W
    OK step 1 added
    ann> INSERT 1 1 OPEN BATCH-B
      STEP 1 OPEN BATCH-B
        BATCH loses power
        racks take 51001 W, and sources give 51001 W
    OK step 1 added

Bob rehearses the whole plan, and approves the version that he was shown.

    bob> LOGIN bob-0123456789abcdef
    OK signed in as bob
    bob> CHECK 1
      plan 1 by ann (planning): Take UPS A out
      STEP 1 OPEN BATCH-B
        BATCH loses power
        racks take 51001 W, and sources give 51001 W
      STEP 2 OPEN UPS-A-OUT
        PHOTOS loses redundancy, and has all 24000 W on PHOTOS-B
        CHAT loses redundancy, and has all 27001 W on CHAT-B
        racks take 51001 W, and sources give 51001 W
    OK safe, version 2.1
    bob> APPROVE 1 2.1
    OK plan 1 approved

Ann starts it, which makes her its operator. She reads each step back exactly, throws the breaker
once she has the go-ahead, and then records it.

    ann> START 1
    OK read back: STEP 1 OPEN BATCH-B
    ann> READBACK 1 STEP 1 OPEN BATCH-B
    OK go ahead: OPEN BATCH-B, and then send DONE 1 1
    ann> DONE 1 1
      step 1 recorded
    OK read back: STEP 2 OPEN UPS-A-OUT
    ann> READBACK 1 STEP 2 OPEN UPS-A-OUT
    OK go ahead: OPEN UPS-A-OUT, and then send DONE 1 2
    ann> DONE 1 2
      step 2 recorded
    OK plan 1 is completed

## Everyday use
| To | Send |
|-|-|
| Plan | `PLAN title`, `ADD plan OPEN\|CLOSE breaker`, `INSERT plan step OPEN\|CLOSE breaker`, `DROP plan step` |
| Rehearse and approve | `CHECK plan`, `APPROVE plan version` |
| Execute | `START plan`, `TAKEOVER plan`, `READBACK plan words`, `DONE plan step`, `ABORT plan` |
| Record a trip, or any change that no step made | `REPORT breaker OPEN\|CLOSED` |
| Look | `STATUS`, `TRACE [plan step]`, `SHOW plan`, `PLANS [before]`, `LOG [before]`, `HISTORY plan [before]` |
| Get help, or leave | `HELP`, `QUIT` |

A reply is any number of indented lines, and then one that begins with `OK`, or with `ERR` and a code.
`ALERT` lines come between replies, and `BYE` closes the connection.

### Checking and approving
A step is **safe** if it leaves every protected rack powered, nothing above its rating, no two
supplies joined and nothing fed backward. Anything else is a HAZARD. A step that makes no sense, such
as opening a breaker that's already open, is a MISTAKE. Either keeps the plan from being approved.

Lost redundancy is reported, and left to the approver. Before its first step, CHECK also has a CAUTION
for each protected rack with two feeds that isn't now on separate sources.

To approve a plan, your connection must have been answered `OK safe` by a CHECK of that plan at that
version, or you get `ERR unseen`. You may check other plans in between, but after reconnecting you
have to CHECK again.

### When a breaker trips
Anyone who sees a breaker move outside a plan should REPORT it. That's an **unexpected change**. It
voids every approval, even if the breaker goes back, and suspends the plan that's being executed.
Every console is told:

    ALERT STOP: plan 1 is suspended. REPORT any breaker that has moved.

The plan's author can then mend the remaining steps, and someone else resumes it with another CHECK
and APPROVE. Or anyone can ABORT it, which leaves its recorded steps done. Until then it's still
**underway**, and no other plan can start.

A REPORT counts only once it's answered OK, so a program that monitors breakers has to read its
replies. Give each monitor a name of its own in `TOKENS`. If it uses a person's, its REPORTs hide the
alerts that they would get at sign-in.

### Transfers
A transfer moves a load with no break, by closing the new supply and then opening the old one. **The
server takes the site engineer's word that the supplies are in phase, and doesn't time the overlap.**

This example puts UPS A on bypass, and sheds nothing. It needs new data, so stop the server, start it
with `--data data-2`, and connect again.

    ann> LOGIN ann-0123456789abcdef
    OK signed in as ann
    ann> PLAN Put UPS A on bypass
    OK plan 1
    ann> ADD 1 CLOSE BYPASS-A
      STEP 1 CLOSE BYPASS-A
        TRANSFER supplies are joined until BYPASS-A or UPS-A-OUT opens
        racks take 66001 W, and sources give 66001 W
    OK step 1 added
    ann> ADD 1 OPEN UPS-A-OUT
      STEP 2 OPEN UPS-A-OUT
        racks take 66001 W, and sources give 66001 W
    OK step 2 added
    ann> ADD 1 OPEN UPS-A-IN
      STEP 3 OPEN UPS-A-IN
        racks take 66001 W, and sources give 66001 W
    OK step 3 added

It's approved and carried out like any other plan. Afterward, `CLOSE UPS-A-IN`, `CLOSE UPS-A-OUT` and
`OPEN BYPASS-A` bring the UPS back.

The site is **in transfer** when supplies are joined, all the breakers of a transfer in the site file
are closed, and opening any one of them would leave no supplies joined and every live unit still live.
If several fit, the first listed counts, however the positions came about.
- Nobody knows how the load will divide, so the site has to be safe with each of those breakers open
  in turn. A hazard that only some of those ways have ends like `, without MAIN-B`. Loads and
  redundancy are shown as if the first breaker were open.
- If the site is in transfer before or after a step, the step has to move one of those breakers, and
  it can't be the plan's last if it leaves the site in transfer. Otherwise it's a MISTAKE.
- A trip, an abort or a restart between the two steps stops the plan, and leaves the supplies joined.
  Any plan's next step then has to end the transfer.

### A change of shift
Anyone can send TAKEOVER for a plan that's underway, and so become its operator. The old operator
needn't agree, or be signed in. The reply is what STATUS would then give, and every console is
alerted. The plan keeps its author and its CHECKs, and a suspended one stays suspended.

The new operator has to read the next step back, even if the old one had a go-ahead for it. **In that
case the breaker may already have been thrown, so look at it first.** While a takeover or a wrong
read-back has left a go-ahead withdrawn, STATUS begins with a warning:

      CAUTION UPS-A-OUT may already have been thrown

If the old operator has thrown the breaker, send READBACK and DONE for that step. A REPORT would
suspend the plan, and leave a step that only its author can drop.

## Running it for your site
Give each person 16 random bytes as their token. Nothing is encrypted, so reach the server through SSH
or a VPN.

**Set `DATA_THERE=1` once there's data.** Without it, a start in the wrong folder begins with new data,
and forgets every position. With it, the server refuses to start.

The exit code is 2 for that or any other bad setting, 3 if another server is using the data, 4 if the
data is damaged, and 1 for any other failure.

### The site file
sample/site.json shows every field. Ratings and draws are whole watts, up to a billion.
- `sources` and `units` (switchboards, UPSs and PDUs) have a name and a rating.
- `cables` join them. Each has one breaker, which is closed at first unless `initially` is `"open"`.
  Only a `tie` may carry power from `to` back to `from`.
- `racks` have a draw, and one feed or two. Each says whether it's `protected`.
- `transfers` may be left out. Each lists two or more different breakers from `cables`, which the
  site's engineer allows to be closed together briefly.

An edit to the file takes effect only after a restart. `initially` never moves a breaker that the data
already knows, so correct a position with a REPORT.

### Restarts
Nobody can report a trip while the server is down, and it forgets a REPORT that it couldn't save. So
every start on existing data counts as an unexpected change. **After a restart, compare the positions
in TRACE with the floor, and REPORT any that differ, before anything is approved.**

A newer build opens older data, but the older build can't read it again afterward.

## Rare cases
### Unconfirmed breakers
A breaker is **unconfirmed** when the server has reason to doubt its position. STATUS then begins with
`UNCONFIRMED` and its name, and a READBACK gets `ERR unconfirmed` in place of a go-ahead. That happens
in two ways:
- Its plan was suspended or aborted while it was **being switched**. That lasts from its step's first
  go-ahead until the step is recorded, even if a wrong read-back or a takeover withdraws the go-ahead.
- It was added to the site file, or renamed there, when there was already data. It's on record in its
  `initially` position.

Anyone can go and look, and REPORT it. The position on record is logged as confirmed, with no alert,
and approvals still hold. The other position is an unexpected change.

**While a breaker is being switched, a REPORT of it in the position on record stops the plan, even if
nothing tripped.** The server can't tell a breaker that was thrown and tripped from one that hasn't
been thrown yet, so it has to be reported again.

### When the disk is slow or fails
`ERR unsaved` means that a command isn't on record, and `ERR uncertain` that it may not be. **A STOP
waits for the disk, and an ABORT that isn't saved stops nobody,** so tell the operator yourself.

If the REPORT of a change gets either error, every console is told to STOP and to send it again, and
every READBACK gets `ERR unreported`. Report the breaker as it is now. A later REPORT replaces the
unsaved one, and lifts the hold once it's saved.

### When memory is full
Plans and the log are kept for good, in memory as well as on disk. There's no quota, since everyone
with a token is trusted, and about 140,000 plans fill a limit of 64 MB. At three quarters of the limit,
commands that add to the record get `ERR unsaved`. That includes READBACK, so switching stops. REPORT,
DONE, ABORT and a restart still work, until a small reserve runs out too.

No command frees the room. To get going again, stop whatever was filling it, and restart on the same
data with a higher limit, such as `STET_MEMORY=2G`. Without that variable, the limit is the container's
or the machine's memory.

## What's proved
`stet prove` proves these rules for every input. They're about the breaker positions on record, which
are only as right as what people report.

### The model
- The sources give exactly what the powered racks draw. What goes into each unit is what its racks
  take and what it passes on. A rack's live feeds share its whole draw evenly, to within a watt.
- A unit counts as live only if closed cables lead to it from a source.
- It finds every rack that a step makes lose power or redundancy, as NOTES.md defines that, and no
  other. Two live feeds are called separate just when their paths have no source or unit in common.

### Planning and approval
- A plan's author is the person who began it, and only they can edit it. An edit voids the approval,
  and leaves the recorded steps alone.
- A CHECK counts toward approval just when the plan hasn't ended, has steps remaining, and each is safe
  and has no MISTAKE. It counts only for that plan at its current version. SHOW, TRACE and the other
  ways to look don't count.
- APPROVE is accepted just when the plan is waiting for that, the approver isn't its author, they
  name its current version and have checked that plan at that version, and each remaining step is
  safe and has no MISTAKE. The plan is then approved, or resumed. No other command approves one.
- An approval is no longer **current** once a breaker moves, unless the plan's own step moved it.

### Execution
- START is accepted just when no plan is underway, and this one's approval is current. Anyone's ABORT
  ends a plan that hasn't ended.
- Anyone's TAKEOVER is accepted just when the plan is being executed or is suspended, and they're then
  its operator. It moves no breaker, records no step, and changes no version or approval. From the
  operator, it leaves the plan as it was.
- Someone becomes a plan's operator only by their own START or TAKEOVER, and inherits no go-ahead.
  While the plan is underway, anyone else's DONE is refused.
- A go-ahead takes a current approval, and the operator's read-back of exactly the next step's number,
  action and breaker. The reply names that step. Any other words get `ERR mismatch` and withdraw the
  go-ahead, unless the READBACK is refused for another reason.
- A step is recorded only if it has the go-ahead, in order, and once. The operator's DONE for it is
  accepted. Recording it moves its breaker and no other, and only a REPORT moves one otherwise.
- While a plan's approval is current, each of its remaining steps is safe from the positions on
  record. So a recorded step leaves those positions with no hazard.
- Such a step leaves supplies joined only if all the breakers of a listed transfer are closed, and the
  plan's next step opens one of them. Whichever of them is opened, no supplies are joined, every
  protected rack has power and nothing is above its rating.
- A REPORT of any of the site's breakers is accepted, and moves that one alone. If that's a change,
  and not the step with the go-ahead, it suspends the plan that's being executed. So does one that
  gives another position than the unsaved REPORT that it replaces. The plan stays suspended until an
  APPROVE or an ABORT.
- A REPORT of the breaker that's being switched either records its step, or suspends the plan and
  leaves no approval current. If it gives the position on record, the breaker is then unconfirmed.
- Once a step has had a go-ahead, no other step gets one until that step is recorded or its breaker is
  reported, so long as the site has that breaker. An unconfirmed breaker is confirmed by any REPORT of
  it while it isn't being switched, and by nothing but a REPORT.
- Loading the site file suspends the plan that's being executed, leaves no approval current, and moves
  no known breaker. On existing data, it leaves each new breaker unconfirmed, and no READBACK is
  accepted while the site has an unconfirmed one.
- No change leaves a plan executing with an old approval, puts two plans underway, or rewrites the
  log, a recorded step or an ended plan.

### Where the proofs stop
They start at a parsed command and end at its reply and the state to be
saved. They take the store's word for what its tables do, and they don't rule out a panic, or a full
disk that makes an accepted command `ERR unsaved`. They follow a new server through every change, so
they assume that its data was written by these rules.

In case an older build wrote the data, two things are also checked as the server runs. Each go-ahead
rehearses its step again, and nothing is saved that breaks the last rule under Execution.

## What's only tested
`stet test --scripts` runs the tests, which include the examples on this page. Nothing is proved about
reading the site file, parsing commands, signing in, alerts, or what goes in the log. These are only
tested too:
- Replies say what they should. CHECK lists every remaining step, the HAZARD lines name every hazard,
  and the loads, losses and CAUTION lines are right. Only a READBACK's reply is proved.
- The transfer that's found is the first that fits, and opening its breakers kills no unit. The
  proved rules go by whichever is found.
- A CHECK is remembered only after its reply is sent, and only by that connection.
- A correct READBACK is accepted, and none is while a REPORT is unsaved.
- The server keeps track of each breaker's unsaved REPORTs, until a later one replaces them.
- A breaker is unconfirmed only if it was added or had a go-ahead, and confirming its position voids no
  approval.
- An older build's data opens, with its unconfirmed breakers and its go-ahead still counting.
- What was answered OK survives a crash. Every restart loads the site file before anyone is served,
  and neither edits a plan's steps nor records one.
- A REPORT doesn't queue behind busy consoles. It does wait for a command that's already being saved,
  such as an APPROVE that's rehearsing a long plan.
- A server that's full of plans still starts. That test is slow/full.py, which is run by hand.

Loads, transfers, verdicts and CHECK's warnings are also compared with a separate, plain model on
random sites. Random sessions include takeovers, aborts, restarts and edited sites, and on the real
server, kills and power losses. On a site of 10,000 racks, a CHECK of 500 steps takes about half a
second, or about a second if they're all transfers of two breakers. Larger transfers take longer.
