# Power Switching Rehearsal

A TCP console where data center electricians rehearse a switching sequence on a power model, have a
second person approve it, and then record it step by step with read-back.

    stet build
    export TOKENS=ann:ann-0123456789abcdef,bob:bob-0123456789abcdef
    tmp/main --listen 127.0.0.1:7000 --site sample/site.json --data data

Connect with a line client such as `nc 127.0.0.1 7000`, and send `LOGIN ann-0123456789abcdef`. For
real use, give each person 16 random bytes as their token. Nothing is encrypted, so reach the server
through SSH or a VPN. It operates no breakers, and knows only what it's told.

## A session
This is the sample site. PHOTOS and CHAT are protected, and have a feed from each PDU.

    UTILITY-A, GENERATOR ── BOARD-A ── UPS-A or BYPASS-A ── PDU-A ── PHOTOS, CHAT
                               │ TIE
               UTILITY-B ── BOARD-B ── UPS-B ────────────── PDU-B ── PHOTOS, CHAT, BATCH

`…` stands for lines that are left out.

    ann> PLAN Take UPS A out
    OK plan 1
    ann> ADD 1 OPEN UPS-A-OUT
      STEP 1 OPEN UPS-A-OUT
        HAZARD UPS-B carries 66001 W, and is rated 60000 W
        HAZARD cable UPS-B-OUT carries 66001 W, and is rated 65000 W
        PHOTOS loses redundancy, and has all 24000 W on PHOTOS-B
        CHAT loses redundancy, and has all 27001 W on CHAT-B
        racks take 66001 W, and sources give 66001 W
    OK step 1 added
    ann> INSERT 1 1 OPEN BATCH-B
    …
    bob> CHECK 1
    …
    OK safe, version 2.1
    bob> APPROVE 1 2.1
    OK plan 1 approved
    ann> START 1
    OK read back: STEP 1 OPEN BATCH-B
    ann> READBACK 1 STEP 1 OPEN BATCH-B
    OK go ahead: OPEN BATCH-B, and then send DONE 1 1
    ann> DONE 1 1
      step 1 recorded
    OK read back: STEP 2 OPEN UPS-A-OUT
    bob> REPORT CHAT-B OPEN
    …
    ALERT STOP: plan 1 is suspended. REPORT any breaker that has moved.
    bob> CHECK 1
      plan 1 by ann (suspended): Take UPS A out
      CAUTION protected rack CHAT has all 27001 W on CHAT-A
    …
        HAZARD protected rack CHAT has no power
    …
    OK UNSAFE at 1 step

Ann can now mend the remaining steps, and Bob resumes the plan with another CHECK and APPROVE.

## Commands
| To | Send |
|-|-|
| Plan | `PLAN title`, `ADD plan OPEN\|CLOSE breaker`, `INSERT plan step OPEN\|CLOSE breaker`, `DROP plan step` |
| Rehearse and approve | `CHECK plan`, `APPROVE plan version` |
| Execute | `START plan`, `TAKEOVER plan`, `READBACK plan words`, `DONE plan step`, `ABORT plan` |
| Record a trip, or any change that no step made | `REPORT breaker OPEN\|CLOSED` |
| Look | `STATUS`, `TRACE [plan step]`, `SHOW plan`, `PLANS [before]`, `LOG [before]`, `HISTORY plan [before]` |
| The rest | `HELP`, `QUIT` |

A reply is any number of indented lines, and then one that begins with `OK`, or with `ERR` and a code.
`ALERT` lines come between replies, and `BYE` closes the connection.

Before its first step, CHECK has a CAUTION for each protected rack with two feeds that isn't now on
separate sources. Those with no power come first, then those on one feed, and then the rest, each in
the site file's order. It lists ten, and counts any others. They don't change the verdict.

To approve or resume a plan, the same connection must have been answered `OK safe` by a CHECK of that
plan at that version. Otherwise APPROVE gets `ERR unseen`, and changes and logs nothing. You may check
other plans in between, but after reconnecting you have to CHECK again.

## Transfers
A transfer moves a load with no break, by closing the new supply and then opening the old one. This
puts UPS A on bypass, and sheds nothing:

    ann> PLAN Put UPS A on bypass
    OK plan 1
    ann> ADD 1 CLOSE BYPASS-A
    …
    ann> ADD 1 OPEN UPS-A-OUT
    …
    ann> ADD 1 OPEN UPS-A-IN
    …
    bob> CHECK 1
      plan 1 by ann (planning): Put UPS A on bypass
      STEP 1 CLOSE BYPASS-A
        TRANSFER supplies are joined until BYPASS-A or UPS-A-OUT opens
        racks take 66001 W, and sources give 66001 W
      STEP 2 OPEN UPS-A-OUT
        racks take 66001 W, and sources give 66001 W
      STEP 3 OPEN UPS-A-IN
        racks take 66001 W, and sources give 66001 W
    OK safe, version 3.1

`CLOSE UPS-A-IN`, `CLOSE UPS-A-OUT` and `OPEN BYPASS-A` bring it back.

**The server takes the engineer's word that a transfer's supplies are in phase, and doesn't time the
overlap.**

The site is **in transfer** when supplies are joined, all the breakers of a transfer in the site file
are closed, and opening any one of them would leave no supplies joined and every live unit still live.
If several fit, the first listed counts, however the positions came about.
- Nobody knows how the load will divide, so the site is judged with each of those breakers open in
  turn. A hazard that only some of those ways have ends like `, without MAIN-B`. Loads and redundancy
  are shown as if the first breaker were open.
- If the site is in a transfer before or after a step, the step has to move one of its breakers. A plan
  can't end in a transfer. Either is a MISTAKE, and keeps the plan from being approved.
- A trip, an abort or a restart between the two steps stops the plan, and leaves the supplies joined.
  Any plan's next step then has to end the transfer.
- The TRANSFER line is in a step's report, STATUS, TRACE, and the reply to an ABORT or to a REPORT of
  an unexpected change.

## A change of shift
Anyone can take over a plan that's being executed or is suspended, and so become its operator. The old
operator needn't agree, or be signed in. The reply is what STATUS would then give, and every console
gets the alert:

    cat> TAKEOVER 1
    …
      plan 1 by ann (being executed by cat): Put UPS A on bypass
    OK read back: STEP 2 OPEN UPS-A-OUT
    ALERT cat has taken over plan 1 from ann

The plan keeps its author and its version, and no approval or CHECK is voided. A suspended one stays
suspended, and resumes with the new operator. The operator's own TAKEOVER changes nothing.

The new operator has to read the next step back, even if the old one had a go-ahead for it. **In that
case the breaker may already have been thrown, so look at it first.** While a takeover or a wrong
read-back has left that go-ahead withdrawn, STATUS and TAKEOVER's reply begin with a warning:

      CAUTION UPS-A-OUT may already have been thrown

While the plan is underway, the old operator's DONE gets `ERR operator`, even for a recorded step.
Until they next do something that's logged, each sign-in tells them who took the plan from them:

    ALERT STOP: plan 1 was taken over by cat. REPORT any breaker that has moved.

## Unconfirmed breakers
A breaker is **being switched** from its step's first go-ahead, even one that's then withdrawn, until
the step is recorded or the plan is stopped. **In that time, a REPORT of it in the position on record
stops the plan, even if nothing tripped.** The server can't tell a breaker that was thrown and tripped
from one that hasn't been thrown yet. So that's an unexpected change, which leaves the breaker
unconfirmed until it's reported again.

If a plan is suspended or aborted after its next step has had a go-ahead, the operator may already
have thrown that breaker, even if a wrong read-back or a takeover came in between. STATUS then begins
with `UNCONFIRMED` and its name, and no plan gets a go-ahead:

    bob> READBACK 2 STEP 1 OPEN PHOTOS-B
    ERR unconfirmed REPORT whether PHOTOS-A is OPEN or CLOSED

On a start with existing data, every breaker that the data has never had is unconfirmed too, in its
`initially` position. That includes a renamed one. New data starts with none unconfirmed.

Anyone can go and look, and REPORT it. The position on record is logged as confirmed, with no alert,
and approvals still hold. The other position is an unexpected change.

## A REPORT that isn't saved
If the REPORT of a change can't be saved, every console is told to STOP and to send it again, and
nobody gets a go-ahead. Report the breaker as it is now: a later REPORT replaces the unsaved one, and
lifts the hold once it's saved. If it puts the breaker back, that's still an unexpected change.

## Restarts
The server can't know what it missed. Nobody can report a trip while it's down, and it forgets a
REPORT that it couldn't save. So every start on existing data counts as an unexpected change, which
suspends the plan that's being executed and voids every approval. If that can't be saved, the server
exits with 1.

**After a restart, compare the positions in TRACE with the floor, and REPORT any that differ, before
anything is approved.**

Older data opens as it is, but an older build can't read it again afterwards.

## When memory is full
Plans and the log are kept in memory for good. There's no quota, since everyone with a token is
trusted, and about 140,000 plans fill a limit of 64 MB. At three quarters of the limit, commands that
add to the record get `ERR unsaved`. That includes READBACK, so switching stops. REPORT, DONE, ABORT
and a restart still work, until a small reserve runs out too.

No command frees the room. To get going again, stop whatever was filling it, and restart on the same
data with a higher limit, such as `STET_MEMORY=2G`. Without that variable, the limit is the container's
or the machine's memory.

## The site file
sample/site.json shows every field. Ratings and draws are whole watts, up to a billion.
- `sources` and `units` (switchboards, UPSs and PDUs) have a name and a rating.
- `cables` join them. Each has one breaker, which is closed at first unless `initially` is `"open"`.
  Only a `tie` may carry power from `to` back to `from`.
- `racks` have a draw, and one feed or two. A `protected` one must never lose power.
- `transfers` may be left out. Each lists two or more different breakers from `cables`, which the
  site's engineer allows to be closed together briefly.

A step is **safe** if it leaves every protected rack powered, nothing above its rating, no two
supplies joined and nothing fed backward. If it leaves the site in transfer, that has to hold with
each of the transfer's breakers open instead. Lost redundancy is reported, and left to the approver.

## What's proved
These rules are about the breaker positions on record, which are only as right as what people report.

The model, for any site and any breaker positions:
- The sources give exactly what the powered racks draw. What goes into each unit is what its racks
  take and what it passes on. A rack's live feeds share its whole draw evenly, to within a watt.
- A unit counts as live only if closed cables lead to it from a source.
- It finds every rack that a step makes lose power or redundancy, as NOTES.md defines that, and no
  other. Two live feeds are called separate just when their paths have no source or unit in common.

Planning and approval:
- A plan's author is the person who began it, and only they can edit it. An edit voids the approval,
  and leaves the recorded steps alone.
- A CHECK counts toward approval just when the plan hasn't ended, has steps remaining, and each is safe
  and has no MISTAKE. It counts only for that plan at its current version. SHOW, TRACE and the other
  ways to look don't count.
- APPROVE is accepted just when the plan is waiting for that, the approver isn't its author, they
  name its current version and have checked that plan at that version, and each remaining step is
  safe and has no MISTAKE. The plan is then approved, or resumed. No other command approves one.
- An approval is no longer **current** once a breaker moves, unless the plan's own step moved it.

Execution:
- START is accepted just when no plan is underway, and this one's approval is current. Anyone's ABORT
  ends a plan that hasn't ended.
- Anyone's TAKEOVER is accepted just when the plan is being executed or is suspended, and they're then
  its operator. It moves no breaker, records no step, and changes no version or approval. From the
  operator, it leaves the plan as it was.
- Someone becomes a plan's operator only by their own START or TAKEOVER, and inherits no go-ahead.
  While the plan is underway, anyone else's DONE is refused.
- A go-ahead takes a current approval, and the operator's read-back of exactly the next step's number,
  action and breaker. The reply names that step. Any other words get `ERR mismatch` and withdraw the
  go-ahead, unless the READBACK is refused for another reason.
- A step is recorded only if it has the go-ahead, in order, and once. The operator's DONE for it is
  accepted. Recording it moves its breaker and no other, and only a REPORT moves one otherwise.
- While a plan's approval is current, each of its remaining steps is safe from the positions on
  record. So a recorded step leaves those positions with no hazard.
- Such a step leaves supplies joined only if all the breakers of a listed transfer are closed, and the
  plan's next step opens one of them. Whichever of them is opened, no supplies are joined, every
  protected rack has power and nothing is above its rating.
- A REPORT of any of the site's breakers is accepted, and moves that one alone. If that's a change,
  and not the step with the go-ahead, it suspends the plan that's being executed. So does one that's
  found to follow an unsaved change. The plan stays suspended until an APPROVE or an ABORT.
- A REPORT of the breaker that's being switched either records its step, or suspends the plan and
  leaves no approval current. If it gives the position on record, the breaker is then unconfirmed.
- Once a step has had a go-ahead, no other step gets one until that step is recorded or its breaker is
  reported, so long as the site has that breaker. An unconfirmed breaker is confirmed by any REPORT of
  it while it isn't being switched, and by nothing but a REPORT.
- Loading the site file suspends the plan that's being executed, leaves no approval current, and moves
  no known breaker. On existing data, it leaves each new breaker unconfirmed, and no READBACK is
  accepted while the site has an unconfirmed one. It's only tested that every restart loads the file
  before anyone is served.
- No change leaves a plan executing with an old approval, puts two plans underway, or rewrites the
  log, a recorded step or an ended plan.

**Where the proofs stop.** They start at a parsed command and end at its reply and the state to be
saved. They take the store's word for what its tables do, and they don't rule out a panic, or a full
disk that makes an accepted command `ERR unsaved`. They follow a new server through every change, so
they assume that its data was written by these rules.

**Checked as it runs, as well.** In case an older build wrote the data, each go-ahead rehearses its
step again, and nothing is saved that breaks the last rule under Execution.

**Only tested:**
- Reading the site file, parsing commands, sign-in, alerts, and what goes in the log.
- What replies say, apart from a READBACK's. Whether a step has a hazard is proved, but not that the
  HAZARD lines name them all, or that the loads and losses are printed as the model found them. Nor
  are the CAUTION lines of CHECK and STATUS.
- Which transfer the site is in, if any: that it's the first that fits, and that opening its breakers
  kills no unit. The rules above go by the one that's found.
- That a CHECK lists every remaining step, and is remembered only after its reply is sent, and only by
  that connection.
- That a correct READBACK is accepted, and that none is while a REPORT is unsaved.
- That a later REPORT replaces an unsaved one, and finding that it follows an unsaved change.
- That a breaker is unconfirmed only if it was added or had a go-ahead, that an older build's go-ahead
  counts, and that confirming a position voids no approval.
- That what was answered OK survives a crash, and that a restart edits no plan's steps and records none.
- That a REPORT doesn't queue behind busy consoles. It does wait for a command that's already being
  saved, such as an APPROVE that's rehearsing a long plan, and for earlier REPORTs of its breaker.
- That a server that's full of plans still starts (slow/full.py, which is run by hand).

Loads, transfers, verdicts and CHECK's warnings are also compared with a separate, plain model on
random sites. Random sessions include takeovers, aborts, restarts and edited sites, and on the real
server, kills and power losses. On a site of 10,000 racks, a CHECK of 500 steps takes about half a
second, or up to a second if they're all transfers of two breakers. Larger transfers take longer.
