# Notes

## Open questions
There are none.

## Rules that always hold
Who may see and do what:
- Nobody gets in without an invitation, and a visitor sees nothing but the way to sign in.
- An adviser sees only their own surveys, and learns nothing of another's, not even that it exists. Designers see them all.
- Only a survey's adviser can change its address, its notes, its measurements or its layout, send it for review, delete it or cancel it.
- Only a designer sets the standard, which is the panel size, the gap between panels and the clearances.
- Only a designer approves a survey or sends it back, and never their own.
- Only a designer hands a survey to another adviser, and never their own.
- An admin can do all that a designer can, and gives out roles.

The drawing:
- In every layout, every certain panel clears the edges and the obstacles, wherever in their ranges the true measurements lie.
- Narrowing a range never lowers any layout's count of certain panels.
- The app asks for a precise measurement only if that could change the count of the layout that it's measuring for, and names the one with the most panels at stake there.
- "Nothing left to measure" means that the count is the same for all values within the ranges, and that for none of them does a compared layout fit more panels than the offer's certain count, or the saved layout's if there's no offer.
- Taking an offer gives exactly the certain count that it showed, and no compared layout has more.
- Readings, redraws and previews never change the saved layout.
- A survey's printed sheet depends only on what's saved, and never on what was done on the screen.
- An obstacle is only ever drawn from the corner that it was measured from, in dialogs too.
- No two obstacles on a roof share a number, and a removed one's number is never used again.
- An obstacle that's put back has exactly the kind and the ranges that it had when it was removed.
- One removal is put back once at most.
- While it's only on the list of removed ones, an obstacle has no effect on the drawing, the offer or what to measure.

Approvals:
- An approval covers only the measurements and the layout that the designer saw.
- Any later change by the adviser withdraws it.
- No approval is ever given, by any route, on a standard other than the one that's current at that moment.
- A redraw only ever uses the standard that its designer was shown.
- Every change to a survey is in its history, and nobody can rewrite that.
- A survey that has ever been approved is never lost, and nor is any of its history.
- Nothing changes a canceled survey, and saving a standard never changes an approved one.

## Other rules
- Lengths are in meters, to the millimeter, and go up to 40 m. A panel's sides are from 0.5 to 3 m, the gap is up to 0.5 m, and a clearance is up to 3 m.
- A roof has up to 20 chimneys and vents.
- The grid starts at the left or the right corner of the eaves, which the adviser chooses.
- A layout is an orientation and two shifts, along the eaves and up the slope, written as in "portrait (0.2, 0)". The grid is the edge clearance plus the shift in from each edge, and the drawing gives both distances. No panel goes in that strip, and obstacles stay put.
- A shift is from 0 to 3.5 m, in steps of 0.1 m. A survey can only start with shifts of 0, and its adviser then sets them by editing the roof.
- The compared layouts are the saved one, whatever its shifts, and every layout whose shifts are each less than the panel's side in that direction plus the gap. They're drawn with the survey's own standard.
- If any has more certain panels than the saved one, the one with the most is offered. Ties go to more doubtful panels, then the saved orientation, the smaller shift up, and the smaller shift along.
- The adviser takes an offer with one press, even if that withdraws an approval. It's refused if the survey has changed since their screen showed it. If the offer changes on their screen because of a change made elsewhere, their next press is stopped once, unless there was no offer in between.
- The app measures for the saved layout while that has doubtful panels. Then it measures for the compared layout with the most certain and doubtful panels together, even if two can't both fit, so long as that total exceeds every compared layout's certain count. Ties go to more certain panels, and then as for the offer.
- Whoever can read a survey can preview the offered layout and the one being measured for. Panels at stake are marked only on the one being measured for. A preview ends when its layout is no longer either. Nobody can send for review or approve while viewing one.
- On a phone, the next measurement's name and any offer come straight after the survey's heading, above any notice. Tapping the name leads to that measurement's form, whichever was chosen before.
- What's typed for one measurement never appears in another's form. It's dropped when another is chosen.
- The printed sheet and the list of surveys always give the saved layout. The sheet has the whole drawing, the measurements and the one with the most at stake. It leaves out the offer, the list of removed obstacles, the history, and any dialog or message that's open. It neither names nor highlights a measurement that's for another layout, so an obstacle gets no tape line for one.
- Printing leaves the screen and any typing as they were. A page that's asking to sign in again prints nothing of the survey.
- A panel is doubtful if it fits for some values within the ranges but not for all. One that fits for none isn't drawn. A panel that's exactly the clearance away fits.
- The clearance round an obstacle's corner is square.
- A panel is at stake on a measurement if that measurement could decide whether it fits. One panel can be at stake on several.
- The app asks for a measurement that only decides which of two panels fits, since neither is certain until it's taken. So a reading may gain nothing.
- The starting corner can't change while the roof has a chimney or a vent, since those are measured from it. If it changes while the first is being entered, that save is stopped once, and the adviser is told to measure from the new corner. The dialog doesn't draw it until its distance from the side is typed again.
- If the roof gets an obstacle while "Edit roof" has another corner chosen, the dialog goes back to the saved corner and says so. The other edits stay, and can be saved.
- Under Measurements, whoever can read a survey sees the last five obstacles that were removed and not put back, newest first, with their names and ranges. A sixth pushes the oldest off for good. The list is hidden when it's empty, and has none that were removed before it existed.
- The adviser puts one back with one press, even if the survey has changed since or that withdraws an approval. It gets the next number, and the history gives its old name, its new name and its ranges.
- Putting back is refused if it's no longer on the list, if the roof already has 20, or while the roof starts at another corner than it was measured from. The list then says which corner that was. A refusal changes nothing.
- An obstacle that's wholly beyond the roof's edge is accepted, since it may be a neighbor's, and the survey shows a warning.
- Of two measurements with as many panels at stake, the one with the wider range is asked for first.
- A tape reading has to be within its range. Editing a range can widen or move it, which may lower the count.
- A designer can only approve a survey that its adviser has sent for review. It stays in review if it changes meanwhile, and the designer has to look again.
- A change that's made while a page is asking to sign in again stops the next press once, as it would have if they'd stayed signed in. That goes for approving, sending back, handing over, redrawing, deleting, canceling, taking an offer, and adding or removing an obstacle.
- A designer may approve a drawing that has doubtful panels, or an offer, after one warning that gives the counts. The approval is for the saved layout's certain panels alone.
- A designer may hand a survey to themselves. They may approve one that they once measured, after another designer has handed it to someone else.
- A new standard leaves existing approvals alone. An approved survey keeps its standard until a designer redraws it, even if its adviser changes it meanwhile.
- A survey is on an older standard if any size differs from the current one's, whether it's stricter or looser. It can still be measured, sent for review and sent back, but a designer is offered the redraw in place of approving it. None of those steps redraws it, and nor does approving.
- A redraw is refused, saying why and changing nothing, unless the current standard has the sizes that the designer was shown. If any size changes while the survey is on their screen, their next redraw is stopped once, even if that change brought the warning or has been undone.
- A survey that's redrawn while it's in review stays in review.
- Saving a standard redraws every survey that isn't approved or canceled at the time, even if no size has changed.
- A change to the address, the notes or the layout withdraws an approval too, and undoing a change doesn't restore one. The adviser then sends the survey for review again. Saving a form as it was isn't a change.
- A designer can send back a survey that's already approved, which ends the approval.
- A survey that has ever been approved can be canceled, but not deleted. Any other can be deleted, along with its history, but not canceled. Either is refused if the survey has changed since its adviser saw it.
- Canceling takes a reason of up to 1,000 characters that isn't blank. It's final, and ends any approval. The history says who canceled the survey, when and why.
- A canceled survey keeps its drawing and its history, which the same people can read. It can't even be redrawn or handed over.
- A canceled survey's page and its printed sheet say that it's canceled. It has no offer or preview, asks for no measurement, and doesn't say "Nothing left to measure". It still warns of an older standard, since someone may quote from it.
- Canceled surveys come last in everyone's list, until they sort it by a column. They count in none of its totals.
- Designers and admins can survey roofs too.
- A survey has only its latest drawing. Once an approved one is changed or redrawn, its history gives the count that was approved, and what has changed since.
- A history is shown newest first, 50 entries to a page.
- A designer can hand someone else's survey to anyone who can sign in. It keeps its approval, and from then on counts as the new adviser's own, and not the old one's.
- Nobody's name can be corrected once they've joined.
- There's no quota on anyone's surveys or changes, since everyone is an invited colleague.
