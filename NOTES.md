# Notes

## Rules that must always hold

### Who may see and do what
| | Representative | Operator | Station manager |
|-|-|-|-|
| See a satellite, its forecast, its passes and what a closure costs it | their own | all | all |
| Add a satellite, and become its representative | yes | yes | yes |
| Change a satellite's name or figures | their own | their own | their own |
| Remove a satellite | their own | their own | all |
| Hand a satellite to someone else, who has to be able to sign in | no | no | yes |
| List, move, cancel, shorten and report on passes | no | yes | yes |
| See the closures | yes | yes | yes |
| Try, list, change and remove a closure, and report its passes as failed | no | yes | yes |
| Invite someone, withdraw an invitation, or disable or enable an account | no | representatives | anyone else |
| Give someone else a role, and load the sample fleet | no | no | yes |

- A representative can't find out anything about another's satellites, not even that they exist. A visitor sees nothing.
- Apart from a manager who's named when the server starts, nobody gets an account without an invitation. Nobody gets one by an invitation whose sender has since lost the right to send it.

### The forecast
- A backlog never falls below zero or rises above the satellite's capacity. Whatever doesn't fit is counted as lost, and nothing else is.
- Every pass counts, however old it is. One that's over delivered just the minutes that were reported as working, even if the station was closed. With no report it delivered nothing, and is marked.
- The forecast never counts on a closed minute, unless a report says that it worked.
- A pass that still has a minute to count on is marked "can't miss" exactly when missing it, and no other, would lose more data.
- Shortening a pass or listing a closure never lowers a backlog or a loss. The cost that's shown for a closure is exactly the loss that it adds.
- The satellite that will overflow first is at the top of the board.

### The records
- Every pass belongs to a satellite, which is never in two passes at once. Closures never overlap either. Both may touch.
- A pass that has begun is never moved, lengthened or changed by a paste, and only goes if its satellite does, so a missed contact can't be hidden. One that has a report or was shortened counts as begun, even if the server's clock is set back.
- No pass is reported on before it has ended, or for more minutes than it had. A report is never withdrawn.
- A report, a closure and a shortening each carry the name of whoever last saved them. A shortened pass also keeps its first length on record.
- Once a paste is accepted, each of its lines is a listed pass of that satellite, with just that start and length. It never removes a pass, or changes one that none of its lines overlaps. A paste that's refused changes nothing.
- Listing, changing or removing a closure never changes a pass or a report.
- Nobody acts over a change that they haven't seen or been told of. They're told, nothing is saved, and they can press again. These count as changes:
  - a new name, new figures or a new report, or a pass's new time or length;
  - a closure's new times or reason, though not its only being saved again;
  - a pass's new mark, for someone who cancels it;
  - a closure's cost, for someone who saves it having seen that it costs nothing;
  - any difference in which passes a closure takes, for someone who reports them as failed, even if another has only ended meanwhile;
  - for a paste, the listing or moving of a pass that it would update, since its form loaded the passes. A pass that's canceled and listed again is a new one. The refusal gives the first such pass's time and length, and how many more there are, and covers just those, as they then were.

## Other rules

### Invitations
- A request to join is refused, and sends no mail.
- An invitation is that of whoever last sent it. Giving an invitee a higher role doesn't change whose it is.
- Disabling someone withdraws each of their invitations that hasn't been accepted, even if it has expired. Demoting them withdraws those that their new role couldn't send, going by the role that the invitee has by then. Whoever does it is told how many went, if any did, and undoing it brings none back.
- An invitation from before senders were recorded is nobody's until it's sent again.

### Satellites and their figures
- A GB is 1,000 MB. A minute of a pass sends at the satellite's downlink rate, and the satellite keeps collecting meanwhile.
- New figures hold from their own time on, which is in the last 30 days and no earlier than the update before. Correcting or removing figures works the past out again.
- A reading of what's on board replaces the estimate at its time, and leaves earlier losses counted. With no first reading, storage starts out empty. If storage shrinks below the backlog, the excess is lost.
- An account can add satellites until it has 200, though a manager can hand it more. A satellite can have 50 updates dated within any 24 hours.
- Two satellites may have the same name. Staff see the representative's email address on a satellite's screen, and when they choose one for a pass.
- Removing a satellite removes its figures, passes and reports for good.
- The sample fleet only goes on an empty board, and the manager who loads it is its representative.

### Passes
- A pass is listed at most 30 days from now. One that's already over is only listed if the operator ticks a box that says so, and one can only be moved by hand to a time that's to come.
- A pass that hasn't ended is expected to work up to its first closed minute, even if the station reopens during it. It says how many of its minutes count. If none of those is to come, it's marked "Station closed", is neither spare nor can't-miss, and isn't offered in the what-if.
- Missing a pass that's under way means missing all of it, as if it went unreported.
- A spare pass's mark names the date on which the look-ahead ends. A closure doesn't move that date.
- The what-if offers the passes that haven't ended and start in the chart's period. It gives the same amount as the pass's mark, and only gives a time of overflow if there's one to come.
- The minutes that worked are taken to be a pass's first. Any operator can correct a report, and the satellite's representative can read it, with its note.
- A reported pass is listed for 30 days, and an unreported one until someone reports on it.
- A pass that has begun can be shortened, down to 1 minute or the minutes reported as working, whichever is more. Any other length is refused, with that range. It can't be undone, so it's confirmed first, with the old and the new end. The start and any report stay, and every rule then goes by the new length.
- A shortened pass's rows and dialog tell whoever may see it how long it was when it began, and who last shortened it.

### Pastes
- The form can't be sent until it has loaded the passes.
- A paste may have 2,000 lines, not counting blank ones. A longer one is refused at once, with that limit.
- Lines are matched against the passes as they were before the paste, so their order doesn't matter. A line that's the same as a listed pass or an earlier line is skipped, even if that pass has begun or is over. Any other updates the pass that it overlaps, which is still the same pass, or else lists a new one. The form says so beforehand, and afterward gives the three counts.
- A line is refused if it can't be read, overlaps two passes, or overlaps a different line or the same pass as one. So is a line that isn't skipped, if it's over, is more than 30 days from now, or overlaps a pass that has begun. A start that has gone by isn't itself a reason. The refusal gives the first such line's number, and why.

### Closures
- A closure is of the whole station, and covers its start's minute but not its end's. It lasts from a minute to 30 days, and has a reason of 1 to 100 characters that isn't blank. A new start is within 30 days of now, either way, and at most 50 closures may have yet to end. Anything else is refused, saying why.
- A closure that has begun or ended can still be changed or removed, and passes can be listed in one.
- Closures are listed until 30 days after they end, and shaded on every chart. The board announces the current one, or else the next that starts within three days.
- A closure's cost takes the other closures as they are, so a changed closure is compared with none, and not with its old times. Once its start has come, the cost adds "Not counting passes that are over."
- A cost is shown as a total, and for each satellite that it costs anything, with that satellite's next overflow. The dearest comes first, and ties go by name, with capitals first. Staff see it before they can save, and everyone sees it for each listed closure that hasn't ended. Trying out times saves nothing.
- Reporting a closure's passes as failed takes those which are over, have no report and lie wholly inside it. Staff confirm first, seeing which. Each gets a report of 0 minutes, with the closure's reason as its note.

### The board and its charts
- The board charts the past day and the next three. Of two satellites that overflow in the same minute, the one that stands to lose more comes first.
- A chart shows the backlog under the pointer. With the focus on it, the arrow keys move by an hour, or with Shift by ten minutes.
- Pointing at a chart's marks names the pass whose mark's middle is nearest, even where they overlap. For staff, a click opens that pass.
