# Notes

## Open questions
- **Should giving an invitee a higher role make the invitation that manager's?** An invitation is that of whoever last sent it, and changing a role sends nothing. So if Olga invites someone as a representative, and Max makes them a manager and is then disabled, the link still works, and makes a manager. For now that stands, as it would if they had accepted first.

## Rules that must always hold

### Who may see and do what
| | Representative | Operator | Station manager |
|-|-|-|-|
| See a satellite, its forecast and its passes | their own | all | all |
| Add a satellite, and become its representative | yes | yes | yes |
| Change a satellite's name or figures | their own | their own | their own |
| Remove a satellite | their own | their own | all |
| Hand a satellite to another representative | no | no | yes |
| List, move, cancel, shorten and report on passes | no | yes | yes |
| See the closures | yes | yes | yes |
| See what a closure costs a satellite | their own | all | all |
| Try, list, change and remove a closure, and report its passes as failed | no | yes | yes |
| Invite and disable representatives | no | yes | yes |
| Give roles, and load the sample fleet | no | no | yes |

A representative can't find out anything about another's satellites, not even that they exist, and not from a closure or its cost. A visitor sees nothing.

Apart from a manager who's named when the server starts, nobody gets an account without an invitation. Nobody gets one by an invitation whose sender has since lost the right to send it.

### The forecast
- A backlog never falls below zero or rises above the satellite's capacity.
- Whatever doesn't fit is counted as lost, and nothing else is.
- A past pass that nobody has reported on delivered nothing, and is marked.
- A reported pass delivered just the minutes that worked.
- Every pass counts in the forecast, however old it is.
- The forecast never counts on a closed minute, unless a report says that it worked.
- A pass that still has a minute to count on is marked "can't miss" exactly when missing it, and no other, would lose more data.
- Shortening a pass never lowers any backlog or loss.
- A closure never lowers a backlog or a loss, and the cost that's shown is exactly the loss that it adds.
- The satellite that will overflow first is at the top of the board.

### The records
- Only a satellite's representative changes its name or figures.
- Nobody adds a satellite in someone else's name, and only a manager hands one over.
- Only the station's staff list, move, cancel, shorten or report on a pass.
- No pass is reported on before it has ended, or for more minutes than it had.
- A report carries the name of whoever made it. It's never withdrawn, even if the server's clock is set back.
- A pass that has begun never gets a new start or a greater length, and only goes if its satellite does, so a missed contact can't be hidden.
- If a pass was shortened, its first length is on record, with the name of the member of staff who last did it.
- A satellite is never in two passes at once, so no minute is counted twice.
- Every pass belongs to a satellite.
- Once a paste is accepted, each of its lines is a listed pass of that satellite, with just that start and length.
- A paste never removes a pass, or changes one that none of its lines overlaps.
- A paste that's refused changes nothing.
- Nobody cancels a pass that can't be missed in the belief that it's spare. If its mark has changed since they saw it, they're told, and can press again.
- Nobody saves over a change to a pass that they haven't seen or been told of.
- Nobody saves over a change to a name, figures, a report or a closure that they haven't seen, or removes a closure that has changed since they saw it.
- Only staff list, change or remove a closure, and it carries the name of whoever last saved it.
- Closures may touch, but never overlap.
- Listing, changing or removing a closure never changes a pass or a report.
- Nobody saves a closure that costs something in the belief that it costs nothing. They're told what it now costs, and can press again.

## Other rules
- The sign-in screen offers no way to create an account, and a request to join is refused with no mail. People who joined before it was by invitation keep their accounts.
- An invitation is that of whoever last sent it. Disabling them withdraws each that hasn't been accepted, even if it has expired, and demoting them withdraws those that their new role couldn't send. That goes by the role that the invitee has by then.
- Whoever disables or demotes them is told how many were withdrawn, if any were. Enabling or promoting them brings none back. Accepted accounts stay, as do invitations from before senders were recorded, until they're sent again.
- All times are UTC, in whole minutes. A GB is 1,000 MB.
- A pass that hasn't ended is expected to work up to its first closed minute, even if the station reopens during it, or else in full. Missing one that's under way means missing all of it, as if it went unreported. A satellite keeps collecting during a pass.
- A minute of a pass sends at the downlink rate, which the representative enters. A report only says how many minutes worked, and they're taken to be the pass's first.
- "Can't miss" looks three days ahead, or to a day after that satellite's last listed pass if that's later, whether or not the station is closed for it. So a lone pass at hour 75 is spare, though storage fills at hour 100 without it. The mark names the date that it looked to.
- The what-if gives the same amount as the pass's mark, and only gives a time of overflow if there's one to come.
- The station is taken to have enough antennas, so different satellites' passes may overlap, and the forecast counts on them all.
- A pass is listed at most 30 days from now. One that's already over is only listed if the operator ticks a box that says so.
- Any operator can correct a report, which then carries their name. The satellite's representative can read it, with its note.
- A pass that has begun can be shortened, whether it's under way, unreported or reported. Its true length is at least 1 minute, less than it has, and no less than the minutes reported as working. Anything else is refused, with that range.
- Shortening can't be undone, so it's confirmed first, with the old and the new end. The start and any report stay as they are, and every rule then goes by the new length.
- A shortened pass's rows and dialog say how long it was when it began, and who last shortened it. Its satellite's representative sees that too. Moving a pass before it begins leaves no such remark.
- A pass that has a report or was shortened counts as begun, even if the server's clock is set back.
- Passes lists up to 350,000 passes. With more, it says that there are too many, and each satellite's own screen still lists its own.
- A reported pass is listed for 30 days, and still counts after that. An unreported one is listed until someone reports on it.
- The board charts the past day and the next three. Of two satellites that overflow in the same minute, the one that stands to lose more comes first.
- A chart shows the backlog under the pointer. With the focus on it, the arrow keys move by an hour, or with Shift by ten minutes.
- Pointing at a chart's marks names the pass whose mark's middle is nearest, even where they overlap. For staff, a click opens that pass.
- A manager can load a made-up fleet onto an empty board, and is its representative.
- New figures hold from their own time on, which is in the last 30 days and no earlier than the update before. Correcting or removing figures works the past out again.
- A reading of what's on board replaces the estimate at its time, and leaves earlier losses counted. With no first reading, storage starts out empty. If storage shrinks below the backlog, the excess is lost.
- Two satellites may have the same name. Staff see the representative's email address on a satellite's screen, and when they choose one for a pass.
- An account can add satellites until it has 200, though a manager can hand it more. A satellite can have 50 updates dated within any 24 hours.
- Removing a satellite removes its figures, passes and reports for good. The board is a forecast, and isn't the station's log.
- A satellite is only handed to someone who can sign in.

### Pastes
- A pasted schedule may have 2,000 lines at most, not counting blank ones. A longer one is refused at once, with that limit.
- A line that overlaps one of the satellite's passes, and differs from it, updates that pass to its start and length. The form says so beforehand, and it's still the same pass. A line that overlaps none is a new pass. Touching isn't overlapping.
- A line that's the same as a listed pass or an earlier line is skipped, even if that pass has begun or is over.
- Lines are matched against the passes as they were before the paste, so their order doesn't matter.
- A line is refused if it can't be read, overlaps two passes, or overlaps a different line or the same pass as one. So is a line that isn't skipped, if it's over, is more than 30 days from now, or would update a pass that has begun. The refusal gives the first such line's number, and why.
- A paste never changes a pass that has begun, not even to shorten it.
- A line may give a pass that's to come a start that has just gone by, so long as it isn't over. Moving a pass by hand can't.
- A paste is refused if it would update a pass that was listed or moved since its form was opened. The operator is told that pass's time and length, and how many more there are, and can press again. A change to any other pass doesn't stop it.
- That refusal covers only the passes that it named or counted, as they then were. Any other change that the paste would save over, or a later one, gets a refusal of its own. A pass that's canceled and listed again at the same time is a new pass.
- Afterward, the operator is told how many passes were listed, updated and skipped.

### Closures
- A closure is of the whole station. It covers its start's minute, but not its end's, lasts from a minute to 30 days, and has a reason of 1 to 100 characters that isn't blank.
- A new start is within 30 days of now, either way. A start that's left as it was may be older. At most 50 closures may have yet to end. Anything else is refused, saying why.
- One that has begun or ended can still be changed or removed. It counts as changed if its times or its reason have, and not if it was only saved again.
- Closures are listed until 30 days after they end, and shaded on every chart. The board announces the current one, or else the next that starts within three days.
- A pass that a closure leaves no minute to come is marked "Station closed". It's neither spare nor can't-miss, and the what-if doesn't offer it. One that will be cut short is marked as usual, and says how many of its minutes count.
- A pass that's over goes by its report alone, even if the station was closed. With none, it's marked "no report", and even its minutes before the closure count for nothing.
- Passes can be listed, pasted or moved into a closure.
- A closure's cost to a satellite is how much more it loses by the end of its look-ahead than it would without that closure, with the other closures as they are. So a changed closure is compared with none, and not with its old times.
- A cost is shown as a total, and for each satellite that it costs anything, with that satellite's next overflow. The dearest comes first, and ties go by name, with capitals first, as in the list of satellites. Staff see it before they can save, and everyone sees it for each listed closure that hasn't ended. Trying out times saves nothing.
- Once a closure has begun, its cost adds "Not counting passes that are over." So does the cost of times that are being tried, if their start has come.
- Staff can report a closure's passes as failed in one go. That takes those which are over, have no report and lie wholly inside it, and they confirm first, seeing which. Each gets a report of 0 minutes in their name, with the reason as its note.
- If those passes or the reason have changed since they saw them, they're told, and nothing is saved. That includes another pass having ended meanwhile.
