# Reviews

## 2027-01-09, of 42fa53e
Three bugs were seen, all in the page. None was seen in the server's forecast, or in who sees what.

Each case starts from `week()` in src/closures.tests, on Monday 2027-03-01 at 09:00. Ann's Tern has 10-minute passes at 10:00, 14:00, 18:00 and 22:00, and Olga and Omar are operators. A pasted line is shown without its date if that's Monday's.

### Bugs
**1. A paste saves over another operator's change that its sender was never told of.**
- **Input.** Olga opens **Paste a schedule** for Tern. Omar then moves the 14:00 pass to 14:03 and the 18:00 pass to 18:03, each for 7 minutes. Olga sends `14:01 10`, and is refused, hearing of the 14:03 pass alone. In the same form, she replaces her line with `18:01 10`, and presses again.
- **Right answer.** She's refused once more, and told of the 18:03 pass. NOTES.md says that nobody saves over a change that they haven't seen, and that a paste is refused if it would update a pass that was moved since its form was opened.
- **What it did.** "Listed 0 passes, updated 1 and skipped 0." Omar's 18:03 for 7 minutes became 18:01 for 10, and neither of them was told. This needs no slow network.
- **Two more ways,** with `schedule/list` arriving 5 seconds late:
  - She opens the form, and Omar moves the 14:00 pass to 14:03 during those seconds. Her first press, with `14:01 10`, saves over it.
  - She's refused for the 14:03 pass, and during those seconds Omar moves it again, to 14:05 for 4 minutes. The refusal still reads "14:03 (7 min)", and her second press saves over 14:05.

**2. The what-if says that nothing is lost by missing a pass that can't be missed.** It's rare.
- **Input.** At 09:00, Ann adds a satellite with 100 of 100 GB on board, which fills at 144 GB a day and sends at 800 Mbit/s. Olga lists a pass for it at 09:10, of 20 minutes. At 09:15, Ann updates its fill rate to 0, as if its instrument were switched off, and looks at its screen.
- **Right answer.** Missing that pass loses 500 MB more, which is what was collected from 09:10 to 09:15. NOTES.md says that missing a pass that's under way means missing all of it.
- **What it did.** The table reads "Can't miss, 500 MB lost if missed", but the what-if for that pass reads "Nothing more is lost before Thu 4 Mar." Left unreported, the pass did take the loss from 1 GB to 1.5 GB.

**3. After an outage, a paste is refused for a change that nobody made.** Nothing is lost.
- **Input.** Olga is offline when she opens **Paste a schedule** for Tern, and for two minutes more. Once she's back online, she sends `14:01 10`. Nobody has changed anything.
- **Right answer.** The pass is updated, or she's told that the form couldn't load the passes. NOTES.md has that refusal only for a pass that was listed or moved.
- **What it did.** "Line 1: The pass of Mon 1 Mar 14:00 (10 min) was listed or moved since you opened this form."

### For the owner to decide
Each of these follows the rules as they're written, but could hurt someone.
- **A paste can list one contact twice, or undo a cancellation.** While Olga's form is open, Omar moves the 14:00 pass to 14:12 and cancels the 18:00 one. She sends `14:00 10` and `18:00 10`, and is only told that 2 were listed. The forecast now counts on passes at 14:00, 14:12 and 18:00. Likewise, `14:02 2` for a 2-minute pass at 14:00 leaves both.
- **A closure's cost, and "can't miss", stop at the look-ahead.** An empty 100 GB satellite fills at 24 GB a day, and has one pass, at hour 75. That pass is spare, and a 20-day closure from hour 70 "Costs nothing", though it brings the overflow forward from hour 160 to hour 100.
- **A closure that has ended can still be costing data.** A satellite has 90 of 100 GB on board, fills at 144 GB a day and sends at 100 Mbit/s. It has a 600-minute pass from 09:10. A closure from 09:11 to 09:12 "Costs 150.3 GB". At 09:15 it only reads "Ended", while the pass still counts for 1 minute.
- **The board can announce too early a reopening.** With closures from 08:00 to 12:00 and from 12:00 to 21:00, it reads "The station is closed until Mon 1 Mar 12:00 UTC", with no word of the second.
- **A start that has "just gone by" can be almost a day ago.** `2027-02-28 10:05 1440` turns today's 10:00 pass into one that began yesterday, with no question asked. Having begun, it can't be moved back or canceled.
- **A prediction that's a little stale is refused whole.** At 11:00, `10:01 10` with `14:01 10` is refused, since the first is over. Operators have to trim such lines by hand.

### What else was tried, and held
- **In scenes, some in Chromium:** a report, a closure and figures that change while their form is open; a satellite that's renamed, handed over or removed while it's chosen for a paste; a lost reply and then a restart; a double press on "All worked"; a filter whose last row goes; numbers in three locales; odd pasted lines, and 2,001 of them; an operator who's demoted with a dialog open, or who tries to invite again, withdraw or disable other staff; and 600 random presses.
- **On the built server:** a visitor's calls and pages; eight pastes of 2,000 lines at once, of which just one was saved, whole; and `kill -9`, after which every pass was as saved. With 200 satellites and 86,000 passes, Chromium drew the board in 1.3 s, and a paste updated 430 passes at once.
