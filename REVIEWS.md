# Reviews

Bugs 1 to 5 have since been fixed, as has the disabled manager's way back in. The other findings are open.

## 2027-01-09, of 42fa53e
Three bugs were seen, all in the page. None was seen in the server's forecast, or in who sees what.

Each case starts from `week()` in src/closures.tests, on Monday 2027-03-01 at 09:00. Ann's Tern has 10-minute passes at 10:00, 14:00, 18:00 and 22:00, and Olga and Omar are operators. A pasted line is shown without its date if that's Monday's.

### Bugs
**1. A paste saves over another operator's change that its sender was never told of.**
- **Input.** Olga opens **Paste a schedule** for Tern. Omar then moves the 14:00 pass to 14:03 and the 18:00 pass to 18:03, each for 7 minutes. Olga sends `14:01 10`, and is refused, hearing of the 14:03 pass alone. In the same form, she replaces her line with `18:01 10`, and presses again.
- **Right answer.** She's refused once more, and told of the 18:03 pass. NOTES.md says that nobody saves over a change that they haven't seen, and that a paste is refused if it would update a pass that was moved since its form was opened.
- **What it did.** "Listed 0 passes, updated 1 and skipped 0." Omar's 18:03 for 7 minutes became 18:01 for 10, and neither of them was told. This needs no slow network.
- **Two more ways,** with `schedule/list` arriving 5 seconds late:
  - She opens the form, and Omar moves the 14:00 pass to 14:03 during those seconds. Her first press, with `14:01 10`, saves over it.
  - She's refused for the 14:03 pass, and during those seconds Omar moves it again, to 14:05 for 4 minutes. The refusal still reads "14:03 (7 min)", and her second press saves over 14:05.

**2. The what-if says that nothing is lost by missing a pass that can't be missed.** It's rare.
- **Input.** At 09:00, Ann adds a satellite with 100 of 100 GB on board, which fills at 144 GB a day and sends at 800 Mbit/s. Olga lists a pass for it at 09:10, of 20 minutes. At 09:15, Ann updates its fill rate to 0, as if its instrument were switched off, and looks at its screen.
- **Right answer.** Missing that pass loses 500 MB more, which is what was collected from 09:10 to 09:15. NOTES.md says that missing a pass that's under way means missing all of it.
- **What it did.** The table reads "Can't miss, 500 MB lost if missed", but the what-if for that pass reads "Nothing more is lost before Thu 4 Mar." Left unreported, the pass did take the loss from 1 GB to 1.5 GB.

**3. After an outage, a paste is refused for a change that nobody made.** Nothing is lost.
- **Input.** Olga is offline when she opens **Paste a schedule** for Tern, and for two minutes more. Once she's back online, she sends `14:01 10`. Nobody has changed anything.
- **Right answer.** The pass is updated, or she's told that the form couldn't load the passes. NOTES.md has that refusal only for a pass that was listed or moved.
- **What it did.** "Line 1: The pass of Mon 1 Mar 14:00 (10 min) was listed or moved since you opened this form."

### For the owner to decide
Each of these follows the rules as they're written, but could hurt someone.
- **A paste can list one contact twice, or undo a cancellation.** While Olga's form is open, Omar moves the 14:00 pass to 14:12 and cancels the 18:00 one. She sends `14:00 10` and `18:00 10`, and is only told that 2 were listed. The forecast now counts on passes at 14:00, 14:12 and 18:00. Likewise, `14:02 2` for a 2-minute pass at 14:00 leaves both.
- **A closure's cost, and "can't miss", stop at the look-ahead.** An empty 100 GB satellite fills at 24 GB a day, and has one pass, at hour 75. That pass is spare, and a 20-day closure from hour 70 "Costs nothing", though it brings the overflow forward from hour 160 to hour 100.
- **A closure that has ended can still be costing data.** A satellite has 90 of 100 GB on board, fills at 144 GB a day and sends at 100 Mbit/s. It has a 600-minute pass from 09:10. A closure from 09:11 to 09:12 "Costs 150.3 GB". At 09:15 it only reads "Ended", while the pass still counts for 1 minute.
- **The board can announce too early a reopening.** With closures from 08:00 to 12:00 and from 12:00 to 21:00, it reads "The station is closed until Mon 1 Mar 12:00 UTC", with no word of the second.
- **A start that has "just gone by" can be almost a day ago.** `2027-02-28 10:05 1440` turns today's 10:00 pass into one that began yesterday, with no question asked. Having begun, it can't be moved back or canceled.
- **A prediction that's a little stale is refused whole.** At 11:00, `10:01 10` with `14:01 10` is refused, since the first is over. Operators have to trim such lines by hand.

### What else was tried, and held
- **In scenes, some in Chromium:** a report, a closure and figures that change while their form is open; a satellite that's renamed, handed over or removed while it's chosen for a paste; a lost reply and then a restart; a double press on "All worked"; a filter whose last row goes; numbers in three locales; odd pasted lines, and 2,001 of them; an operator who's demoted with a dialog open, or who tries to invite again, withdraw or disable other staff; and 600 random presses.
- **On the built server:** a visitor's calls and pages; eight pastes of 2,000 lines at once, of which just one was saved, whole; and `kill -9`, after which every pass was as saved. With 200 satellites and 86,000 passes, Chromium drew the board in 1.3 s, and a paste updated 430 passes at once.

## 2027-01-09, a second review, of 3f5d2c0
This one looked where the first didn't: years of history, accounts and mail, the data folder, and the charts in Chromium. Three more bugs were seen, of which only the first is serious. They're numbered on from those above, which weren't tried again, since no code has changed.

### Bugs
**4. Once the station has about 490,000 passes on record, staff lose the board, Passes and Closures.** That's three years of README.md's 30 satellites on every orbit, or six months of 200.
- **Input.** On the built server, 30 satellites each have 100 passes to come, and 16,500 that are over and reported as worked, which makes 495,000 past ones. Olga, an operator, opens the board. As its clock couldn't be moved, those were 1-minute passes, 2 minutes apart, from 30 days ago to 7 days ago.
- **Right answer.** The board, as it was given in 0.4 s with 480,000. NOTES.md has an old pass still count, and nothing gives a limit on history. Every one of those passes was accepted.
- **What it did.** All three screens read only "Something went wrong." The board's query, and trying out a closure, get 507, "this needs more than a request's memory limit of 268435456 bytes". A restart doesn't help, and the only way to shed old passes is to remove their satellite.
- **Nor can she paste an update.** On a satellite's own screen, which still opens by its address, each of three presses was refused with "was listed or moved since you opened this form. Press again to save over that." Nobody had moved it.
- A representative with one satellite still got her board. With 100 satellites and only passes to come, the board worked with 472,500 and failed with 525,000.

**5. Where a chart's marks are close, clicking one opens the next pass.** The dialog's title does name the pass that it opened.
- **Input.** Tern has a pass every 100 minutes, and those that are over have no report. In Chromium, 390 pixels wide, Olga opens Tern's screen and clicks the middle of the mark for Fri 07:08.
- **Right answer.** The 07:08 pass opens.
- **What it did.** It opened the report form for 08:48. The middles of 55 of the 57 marks belong to another pass's button. At 1,280 pixels that's so for none on "4 days", but for 197 of 199 on "2 weeks".

**6. At a chart's right edge, the readout can pair a time with another minute's backlog.** It's out by 5 minutes at most.
- **Input.** At 00:48 on Saturday, Auk is empty, holds 100,000 GB, fills at 14,400 GB a day and has no passes. Olga points at the last pixel of its chart.
- **Right answer.** "Tue 12 Jan 00:48 · 43,200 GB", where the chart ends, or else 43,220 GB for 00:50.
- **What it did.** "Tue 12 Jan 00:50 · 43,200 GB".

### For the owner to decide
Each of these follows the rules as they're written, but could hurt someone.
- **Correcting a mistyped figure may leave the forecast wrong.** Ann updates Tern's storage to 1,000 GB in place of 100, and later enters only a reading of 42 GB. She then corrects the first update to 100. The reading has its own copy of the slip, so Tern still reads "42 GB of 1,000 GB". The table shows that, but nothing tells her to correct each later update too.
- **A disabled manager can get back in.** Max invites a second address of his own as a manager, and is then disabled. That link still works, and he signs in as a manager, under the name "Station manager". Whoever disables him has to notice the invitation in People.
- **An operator can enable a representative whom a manager disabled.**
- **A report on a pass that's over 30 days old can't be corrected.** One press of "All worked" on a pass of 31 days ago takes it off every list at once, with no question asked. If that was the wrong row, no screen can open it again.
- **Staff aren't told when an invitation can't be delivered.** Inviting succeeded for an address that the mail relay refused with 550, and for `ø@example.com`, to which nothing was sent.

### What else was tried, and held
- **Accounts, on the built server with a mail relay:** inviting an address that has an account, or in other capitals; inviting again, and at a lower role; a link after its account is disabled; withdrawing someone who has accepted; a stranger's reset request for someone who's invited; 40 invitations in a row; a relay that's down until after a restart; and ADMIN_EMAIL naming a disabled manager, a representative or someone new.
- **The data folder:** a second server on it, a log that's cut short, and a missing folder with DATA_THERE=1 were each refused at the start. It works through a link. `stet release`, `stet deploy` and backups weren't tried.
- **In Chromium:** an "As of" with no time of day; figures such as `0.004`, `0,125` and `50%`; bad query strings; a double tap on "All worked"; a session that ends under a half-typed report; and Back after signing out. With 172,000 passes listed, Passes was drawn in 0.9 s, and a report took 0.7 s.
- **In scenes:** Back, or a pass that begins or ends, while a question is open; shortening with a report half typed, and the reverse; and an outage under the board, a pass's dialog and a closure's trial.
