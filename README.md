# Power Switching Rehearsal

A TCP console where data center electricians rehearse a switching sequence on a power model, have a
second person approve it, and then record it step by step with read-back.

    stet build
    export TOKENS=ann:ann-0123456789abcdef,bob:bob-0123456789abcdef
    tmp/main --listen 127.0.0.1:7000 --site sample/site.json --data data

Connect with a line client such as `nc 127.0.0.1 7000`, and send `LOGIN ann-0123456789abcdef`. For
real use, give each person 16 random bytes as their token. Nothing is encrypted, so reach the server
through SSH or a VPN. It operates no breakers, and knows only what it's told.

## A session
This is the sample site. PHOTOS and CHAT are protected, and have a feed from each PDU.

    UTILITY-A, GENERATOR ── BOARD-A ── UPS-A or BYPASS-A ── PDU-A ── PHOTOS, CHAT
                               │ TIE
               UTILITY-B ── BOARD-B ── UPS-B ────────────── PDU-B ── PHOTOS, CHAT, BATCH

`…` stands for lines that are left out.

    ann> PLAN Take UPS A out
    OK plan 1
    ann> ADD 1 OPEN UPS-A-OUT
      STEP 1 OPEN UPS-A-OUT
        HAZARD UPS-B carries 66001 W, and is rated 60000 W
        HAZARD cable UPS-B-OUT carries 66001 W, and is rated 65000 W
        PHOTOS loses redundancy, and has all 24000 W on PHOTOS-B
        CHAT loses redundancy, and has all 27001 W on CHAT-B
        racks take 66001 W, and sources give 66001 W
    OK step 1 added
    ann> INSERT 1 1 OPEN BATCH-B
    …
    bob> CHECK 1
    …
    OK safe, version 2.1
    bob> APPROVE 1 2.1
    OK plan 1 approved
    ann> START 1
    OK read back: STEP 1 OPEN BATCH-B
    ann> READBACK 1 STEP 1 OPEN BATCH-B
    OK go ahead: OPEN BATCH-B, and then send DONE 1 1
    ann> DONE 1 1
      step 1 recorded
    OK read back: STEP 2 OPEN UPS-A-OUT
    bob> REPORT CHAT-B OPEN
    …
    ALERT STOP: plan 1 is suspended. REPORT any breaker that has moved.
    bob> CHECK 1
    …
        HAZARD protected rack CHAT has no power
    …
    OK UNSAFE at 1 step

Ann can now mend the remaining steps, and Bob resumes the plan with another CHECK and APPROVE.

## Commands
| To | Send |
|-|-|
| Plan | `PLAN title`, `ADD plan OPEN\|CLOSE breaker`, `INSERT plan step OPEN\|CLOSE breaker`, `DROP plan step` |
| Rehearse and approve | `CHECK plan`, `APPROVE plan version` |
| Execute | `START plan`, `READBACK plan words`, `DONE plan step`, `ABORT plan` |
| Record a trip, or any change that no step made | `REPORT breaker OPEN\|CLOSED` |
| Look | `STATUS`, `TRACE [plan step]`, `SHOW plan`, `PLANS [before]`, `LOG [before]`, `HISTORY plan [before]` |
| The rest | `HELP`, `QUIT` |

A reply is any number of indented lines, and then one that begins with `OK`, or with `ERR` and a code.
`ALERT` lines come between replies, and `BYE` closes the connection.

To approve or resume a plan, the same connection must have been answered `OK safe` by a CHECK of that
plan at that version. Otherwise APPROVE gets `ERR unseen`, and changes and logs nothing. You may check
other plans in between, but after reconnecting you have to CHECK again.

## The site file
sample/site.json shows every field. Ratings and draws are whole watts, up to a billion.
- `sources` and `units` (switchboards, UPSs and PDUs) have a name and a rating.
- `cables` join them. Each has one breaker, which is closed at first unless `initially` is `"open"`.
  Only a `tie` may carry power from `to` back to `from`.
- `racks` have a draw, and one feed or two. A `protected` one must never lose power.

A step is **safe** if it leaves every protected rack powered, nothing above its rating, no two
supplies joined and nothing fed backward. Lost redundancy is reported, and left to the approver.

## What's proved
The model, for any site and any breaker positions:
- The sources give exactly what the powered racks draw. What goes into each unit is what its racks
  take and what it passes on. A rack's live feeds share its whole draw evenly, to within a watt.
- A unit counts as live only if closed cables lead to it from a source.
- Between two traces, just the racks that lose power or redundancy are found to, as NOTES.md defines
  that. Two live feeds are called separate just when their paths have no source or unit in common.

Planning and approval:
- A plan's author is the person who began it, and only they can edit it. An edit voids the approval,
  and leaves the recorded steps alone.
- A CHECK counts just when the plan hasn't ended, has steps remaining, and each moves a real breaker
  and is safe. It counts only for that plan at its current version, and no other query counts.
- APPROVE is accepted just when the plan is waiting for that, the approver isn't its author, they
  name its current version and have checked that plan at that version, and each remaining step moves
  a real breaker and is safe. The plan is then approved, or resumed. No other command approves one.

Execution:
- START is accepted just when no plan is underway, and this one has an approval for the site's current
  revision, which counts its changes. Anyone's ABORT ends a plan that hasn't ended.
- A command is answered `OK go ahead` only if it's the operator's read-back of exactly the next
  step's number, action and breaker. The reply names that step. A read-back that's logged with any
  other words gets `ERR mismatch`, and withdraws the go-ahead.
- A step is recorded only if it has the go-ahead, in order, and once. The operator's DONE for it is
  accepted. Recording it moves its breaker and no other, and only a REPORT moves one otherwise.
- While a plan's approval is current, each of its remaining steps is safe from the positions on
  record. So a recorded step leaves those positions with no hazard.
- A REPORT of any of the site's breakers is accepted, and moves that one alone. If that's a change,
  and not the step with the go-ahead, it suspends the plan that's being executed. So does loading an
  edited site, which moves no known breaker. The plan stays suspended until an APPROVE or an ABORT.
- No change leaves a plan executing with an old approval, puts two plans underway, or rewrites the
  log, a recorded step or an ended plan.

**Where the proofs stop.** They start at a parsed command and end at its reply and the state to be
saved. They take the store's word for what its tables do, and they don't rule out a panic, or a full
disk that makes an accepted command `ERR unsaved`. They follow a new server through every change, so
they assume that its data was written by these rules, and that a site file with the same SHA-256 is
the same site.

**Checked as it runs, as well.** In case an older build wrote the data, each go-ahead rehearses its
step again, and nothing is saved that breaks the last rule above.

**Only tested.** Reading the site file and noticing that it was edited, parsing commands, sign-in,
alerts, what goes in the log, and the wording of other replies. That a READBACK that's in order is
accepted, and that none is while a REPORT is unsaved. That a CHECK lists every remaining step with the
losses that it causes, and is remembered once sent and only by its connection. That what was confirmed
survives a crash. That busy consoles don't hold up a REPORT or a STOP.

Loads, verdicts and CHECK's warnings are also compared with a separate, plain model on random sites.
Random sessions include aborts, restarts and edited sites, and on the real server, kills and power
losses. On a site of 10,000 racks, a CHECK of 500 steps takes about half a second.
