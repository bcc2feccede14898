# Reviews

## 2027-01-08, at df5c01b
One bug, which takes a failed save, and eight points for the owner. Each was seen in the built server,
on the sample site unless it says otherwise.

### What was tried
- Hazards, transfers and CHECK's verdicts, against a model written for this review: 150 random sites,
  15,000 traces (1,253 in transfer) and 4,568 plans. They all agreed.
- Three people racing to take over and record a plan of 200 steps, and then a kill. Each step was
  logged once, in order, by the operator who had read it back.
- Odd titles, numbers and site files, the longest line, half a line left for two minutes, clients
  that hang up, 2,000 consoles, and sites of up to 100,000 racks.
- Failed writes, full memory, a second server, and data that's cut short, removed while in use or
  reached through a link. No saved data was lost without a message.

### Bug: consoles are told to send a REPORT that a later one has overtaken
1. Bob sends `REPORT PHOTOS-B OPEN`, which is saved.
2. Writes to the disk fail for a moment. (I set the server's file size limit to one byte, with SIGXFSZ
   ignored.) The breaker is reclosed, and his `REPORT PHOTOS-B CLOSED` gets `ERR unsaved`.
3. The disk recovers, and the breaker trips again. His `REPORT PHOTOS-B OPEN` gets
   `OK PHOTOS-B was already open`.

**The right answer.** The record now matches the floor and the latest REPORT. Nobody should be told to
report PHOTOS-B closed, or have to before work can go on.

**What it did.** A READBACK still got `ERR unreported`. Cat signed in, and got
`ALERT STOP: a breaker has moved, and that wasn't saved. Send REPORT PHOTOS-B CLOSED`. She couldn't know
of Bob's last REPORT, which isn't logged or alerted. She did as she was told. A plan to open PHOTOS-A
was then approved, and Ann got `OK go ahead: OPEN PHOTOS-A`, for protected PHOTOS's last live feed.
SPEC.md rules that out. The rule on `ERR unsaved` in NOTES.md describes this behavior, so it needs
mending too.

### For the owner to decide
These follow the rules as they're written, but could hurt someone. The worst come first.

1. **A breaker that trips before its DONE is recorded as closed.** PHOTOS-B is open, and Ann's plan is
   CLOSE PHOTOS-B, OPEN PHOTOS-A. She gets the go-ahead and closes it, and it trips. Bob's
   `REPORT PHOTOS-B OPEN` gets `OK PHOTOS-B was already open`, with no log entry or alert. Her DONE is
   accepted, and she gets the go-ahead to open PHOTOS's last feed. The server can't tell that REPORT
   from one sent before she threw the breaker. Should it stop the plan, or at least alert her?
2. **After a takeover, two people can each think that a step is theirs.** Ann gets a go-ahead, and is
   cut off. Cat takes over, isn't told of it, and gets her own. Ann signs in, and isn't told of the
   takeover. With OPEN PHOTOS-A, CLOSE PHOTOS-A, OPEN PHOTOS-B, Ann could take step 1 after Cat's step 2,
   which leaves PHOTOS dark at step 3. Her late DONE gets `step 1 was already recorded`, and stops
   nothing. This bears on both open questions in NOTES.md. The second says that STATUS shows the
   takeover, but STATUS names no operator while the plan is suspended. Should both people be warned?
3. **Renaming a breaker forgets its position.** Report PHOTOS-B open, rename it PHOTOS-2 in the site
   file, and restart. It's taken to be closed, and OPEN PHOTOS-A gets a go-ahead. Only the comparison
   with the floor that README.md asks for would catch it. Should a new breaker start unconfirmed?
4. **A monitor that hangs up can lose REPORTs.** One sent 400 at once, and closed without reading the
   replies. The first 193 were recorded, and the rest were dropped. Batches of 100 lost none, and nor
   did 4,000 from a client that read its replies. Should README.md tell monitors to read them?
5. **A REPORT under the operator's token hides their STOP.** Ann gets a go-ahead and is cut off, and Bob
   aborts. A script with her token reports BATCH-B, and reads nothing. She then signs in and gets no
   STOP, though STATUS shows the unconfirmed breaker. Should each monitor need a name of its own?
6. **Reporting the old operator's throw strands the plan.** Ann closes BYPASS-A on a go-ahead, and goes
   home. Cat takes over, looks as README.md says, and reports it closed. That suspends the plan with
   supplies joined, and step 1 is now a MISTAKE that only Ann can drop. So the job has to be aborted and
   typed again. Should README.md tell Cat to send READBACK and DONE instead?
7. **Full memory can stop a transfer halfway.** DONE for CLOSE BYPASS-A is saved, but the next READBACK
   gets `ERR unsaved`, as does TAKEOVER. Should the step that ends a transfer use the reserve?
8. **A long APPROVE holds up a REPORT.** With 500 steps of transfers, a REPORT waited 3.5 seconds on
   10,000 racks with a transfer of 21 breakers, and 21 seconds on 100,000 racks with one of three. Will
   any site be that large?

## 2027-01-08, a second review, at f9147e3
No new bug, and six more points for the owner. The code is as it was, so the bug above is still open.
Each point was seen in the built server, on the sample site unless it says otherwise.

### What was tried
- The printed losses of power and redundancy, and each unit's load, against a model written for this
  review: 150 random sites without transfers, and 15,413 steps. They all agreed.
- 100,000 random commands, across 200 starts that each had a different site file. No console was
  dropped, no position was lost, and LOG, HISTORY and PLANS paged through everything once.
- Data from three older builds (3ed80f1, 9a8dd48 and 579ba9d), each stopped at six points in a plan.
  It all opened as NOTES.md says. A live handover to a new process kept its REPORT and its doubt.
- Syncs that fail or stall, short-lived and half-closed connections, and odd TOKENS.
- On 10,000 racks, 40 long CHECKs at once held up a REPORT and a STATUS for under 30 ms. On the sample
  site, memory stayed level over 400,000 commands.

### For the owner to decide
These follow the rules as they're written, but could hurt someone. The worst come first.

1. **Two REPORTs are enough to lose one.** This is point 4 above, but it takes no large batch. A shell
   script signs in, echoes `REPORT BATCH-B OPEN` and then `REPORT PHOTOS-B OPEN`, and exits. PHOTOS-B
   stayed closed on record in 49 runs of 50, and the script saw no error. None was lost when it sent
   both in one write, or sent QUIT and read to the end. A last REPORT with no newline is dropped too,
   with no reply. Should README.md say that a REPORT counts only once it's answered OK?
2. **A STOP waits for the disk.** Ann has the go-ahead for OPEN PHOTOS-A, and the disk's syncs stall.
   (I delayed them with strace.) Bob sends `REPORT PHOTOS-B OPEN`. For the 59 seconds that I kept that
   up, he got no reply and she got no alert, and her STATUS said `OK waiting for DONE 1 1`. A sync that
   fails does stop her at once, but only for a REPORT. When Bob's ABORT got `ERR uncertain`, she heard
   nothing, and got the next step's go-ahead. Should a slow REPORT or a failed ABORT send STOP too?
3. **A correction to the site file can have no effect, with no warning.** Mark BATCH protected while
   the server runs, and OPEN BATCH-B still gets a go-ahead. README.md doesn't say that an edit needs a
   restart. Or start once with PHOTOS-B's `"initially": "open"` forgotten, add it, and restart.
   PHOTOS-B stays closed on record, and OPEN PHOTOS-A gets a go-ahead. Only NOTES.md says so. Should
   the server warn of each, or README.md explain them?
4. **Starting in the wrong folder forgets every position.** README.md's `--data data` is a relative
   path. Report PHOTOS-B open, and restart from another folder. The server begins with new data, and
   OPEN PHOTOS-A gets a go-ahead. It warns on standard error, but no console is told. With
   `DATA_THERE=1` it refuses to start. Should README.md say to set that?
5. **Redundancy that no step lost isn't reported.** After `REPORT PHOTOS-B OPEN`, protected PHOTOS has
   one feed. That reply, STATUS and the CHECK that resumes the plan don't say so, and only TRACE does.
   Nor does the reply to `REPORT BATCH-B OPEN` say that BATCH is dark. If a transfer is listed as
   `["MAIN-A", "TIE", "MAIN-B"]` and aborted after CLOSE TIE, a new plan to OPEN MAIN-A shows no loss
   either, though it leaves both protected racks on one utility. Should CHECK begin with the racks
   that already lack redundancy?
6. **A finished job can only be recorded as aborted.** Ann throws her last step on a go-ahead, and an
   unrelated trip suspends the plan before her DONE. She reports her breaker, as the alert says. The
   step is now a MISTAKE, and once she drops it, CHECK gets `ERR empty`, so only ABORT is left. SHOW
   then lacks the step, and HISTORY doesn't say that it was dropped, since no edit is logged. Should
   edits be logged, and should such a plan be able to complete?

Three small things: a token with a space in it is accepted at the start, but can never sign in. A
person may be named `(server)`. And an ABORT that follows QUIT is carried out, if the client hangs up
without reading the replies before it.
