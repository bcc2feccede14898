# Reviews

## 2027-01-08, at df5c01b
One bug, which takes a failed save, and eight points for the owner. Each was seen in the built server,
on the sample site unless it says otherwise.

### What was tried
- Hazards, transfers and CHECK's verdicts, against a model written for this review: 150 random sites,
  15,000 traces (1,253 in transfer) and 4,568 plans. They all agreed.
- Three people racing to take over and record a plan of 200 steps, and then a kill. Each step was
  logged once, in order, by the operator who had read it back.
- Odd titles, numbers and site files, the longest line, half a line left for two minutes, clients
  that hang up, 2,000 consoles, and sites of up to 100,000 racks.
- Failed writes, full memory, a second server, and data that's cut short, removed while in use or
  reached through a link. No saved data was lost without a message.

### Bug: consoles are told to send a REPORT that a later one has overtaken
1. Bob sends `REPORT PHOTOS-B OPEN`, which is saved.
2. Writes to the disk fail for a moment. (I set the server's file size limit to one byte, with SIGXFSZ
   ignored.) The breaker is reclosed, and his `REPORT PHOTOS-B CLOSED` gets `ERR unsaved`.
3. The disk recovers, and the breaker trips again. His `REPORT PHOTOS-B OPEN` gets
   `OK PHOTOS-B was already open`.

**The right answer.** The record now matches the floor and the latest REPORT. Nobody should be told to
report PHOTOS-B closed, or have to before work can go on.

**What it did.** A READBACK still got `ERR unreported`. Cat signed in, and got
`ALERT STOP: a breaker has moved, and that wasn't saved. Send REPORT PHOTOS-B CLOSED`. She couldn't know
of Bob's last REPORT, which isn't logged or alerted. She did as she was told. A plan to open PHOTOS-A
was then approved, and Ann got `OK go ahead: OPEN PHOTOS-A`, for protected PHOTOS's last live feed.
SPEC.md rules that out. The rule on `ERR unsaved` in NOTES.md describes this behavior, so it needs
mending too.

### For the owner to decide
These follow the rules as they're written, but could hurt someone. The worst come first.

1. **A breaker that trips before its DONE is recorded as closed.** PHOTOS-B is open, and Ann's plan is
   CLOSE PHOTOS-B, OPEN PHOTOS-A. She gets the go-ahead and closes it, and it trips. Bob's
   `REPORT PHOTOS-B OPEN` gets `OK PHOTOS-B was already open`, with no log entry or alert. Her DONE is
   accepted, and she gets the go-ahead to open PHOTOS's last feed. The server can't tell that REPORT
   from one sent before she threw the breaker. Should it stop the plan, or at least alert her?
2. **After a takeover, two people can each think that a step is theirs.** Ann gets a go-ahead, and is
   cut off. Cat takes over, isn't told of it, and gets her own. Ann signs in, and isn't told of the
   takeover. With OPEN PHOTOS-A, CLOSE PHOTOS-A, OPEN PHOTOS-B, Ann could take step 1 after Cat's step 2,
   which leaves PHOTOS dark at step 3. Her late DONE gets `step 1 was already recorded`, and stops
   nothing. This bears on both open questions in NOTES.md. The second says that STATUS shows the
   takeover, but STATUS names no operator while the plan is suspended. Should both people be warned?
3. **Renaming a breaker forgets its position.** Report PHOTOS-B open, rename it PHOTOS-2 in the site
   file, and restart. It's taken to be closed, and OPEN PHOTOS-A gets a go-ahead. Only the comparison
   with the floor that README.md asks for would catch it. Should a new breaker start unconfirmed?
4. **A monitor that hangs up can lose REPORTs.** One sent 400 at once, and closed without reading the
   replies. The first 193 were recorded, and the rest were dropped. Batches of 100 lost none, and nor
   did 4,000 from a client that read its replies. Should README.md tell monitors to read them?
5. **A REPORT under the operator's token hides their STOP.** Ann gets a go-ahead and is cut off, and Bob
   aborts. A script with her token reports BATCH-B, and reads nothing. She then signs in and gets no
   STOP, though STATUS shows the unconfirmed breaker. Should each monitor need a name of its own?
6. **Reporting the old operator's throw strands the plan.** Ann closes BYPASS-A on a go-ahead, and goes
   home. Cat takes over, looks as README.md says, and reports it closed. That suspends the plan with
   supplies joined, and step 1 is now a MISTAKE that only Ann can drop. So the job has to be aborted and
   typed again. Should README.md tell Cat to send READBACK and DONE instead?
7. **Full memory can stop a transfer halfway.** DONE for CLOSE BYPASS-A is saved, but the next READBACK
   gets `ERR unsaved`, as does TAKEOVER. Should the step that ends a transfer use the reserve?
8. **A long APPROVE holds up a REPORT.** With 500 steps of transfers, a REPORT waited 3.5 seconds on
   10,000 racks with a transfer of 21 breakers, and 21 seconds on 100,000 racks with one of three. Will
   any site be that large?
