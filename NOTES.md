# Notes

## Open questions
There are none.

## Rules that always hold
Who may see and do what:
- Nobody gets in without an invitation, and a visitor sees nothing but the way to sign in.
- An adviser sees only their own surveys, and learns nothing of another's, not even that it exists. Designers see them all.
- Only a survey's adviser can change its address, its notes, its measurements or its layout, send it for review, delete it or cancel it.
- Only a designer sets the standard, which is the panel size, the gap between panels and the clearances.
- Only a designer approves a survey, sends it back or hands it over, and never their own.
- An admin can do all that a designer can, and gives out roles.

The drawing:
- In every layout, every certain panel clears the edges and the obstacles, wherever in their ranges the true measurements lie.
- Narrowing a range never lowers any layout's count of certain panels.
- The app asks for a precise measurement only if that could change the count of the layout that it's measuring for, and names the one with the most panels at stake there.
- "Nothing left to measure" means that the count is the same for all values within the ranges, and that for none of them does a compared layout fit more panels than the offer's certain count, or the saved layout's if there's no offer.
- Taking an offer gives exactly the certain count that it showed, and no compared layout has more.
- Readings, redraws and previews never change the saved layout.
- A survey's printout depends only on what's saved, and never on what was done on the screen.

Obstacles:
- An obstacle is only ever drawn from the corner that it was measured from, in dialogs too.
- No two obstacles on a roof share a number, and a removed one's number is never used again.
- One removal is put back once at most, with exactly the kind and the ranges that it had. Until then it has no effect on the drawing, the offer or what to measure.

Approvals:
- An approval covers only the measurements and the layout that the designer saw, and any later change by the adviser withdraws it.
- No approval is ever given, by any route, on a standard other than the one that's current at that moment.
- A redraw only ever uses the standard that its designer was shown.
- Every change to a survey is in its history, and nobody can rewrite that.
- A survey that has ever been approved is never lost, and nor is any of its history.
- Nothing changes a canceled survey, and saving a standard never changes an approved one.

## Other rules
Measuring:
- Lengths are to the millimeter, and go up to 40 m. A panel's sides are from 0.5 to 3 m, the gap is up to 0.5 m, and a clearance is up to 3 m. A roof has up to 20 chimneys and vents.
- A panel that's exactly the clearance away fits, and one panel can be at stake on several measurements.
- A tape reading that's outside its range is refused. Editing a range can widen or move it, which may lower the count. What's typed for one measurement is dropped when another is chosen.
- An obstacle that's wholly beyond the roof's edge is accepted, since it may be a neighbor's, and the survey shows a warning.
- On a phone, the next measurement's name and any offer come straight after the survey's heading, above any notice. Tapping the name leads to that measurement's form, whichever was chosen before.

The starting corner:
- The adviser starts the grid at the left or the right corner of the eaves. Obstacles are measured from it, so it can't change while the roof has one, and a removed one is only put back while the roof starts at the corner that it was measured from. Otherwise the list says which corner that was.
- A dialog follows what another screen does to the corner. "Add vent" and "Add chimney" tell the adviser to measure from the new corner, and leave the obstacle undrawn until its distance from the side is typed again or the corner changes back. If an obstacle arrives while "Edit roof" has another corner chosen, it goes back to the saved one and says so, and the other edits can still be saved.

Layouts:
- A layout is written as in "portrait (0.2, 0)", with its shifts along the eaves and up the slope. The grid is the edge clearance plus the shift in from each edge, the drawing gives both distances, and obstacles stay put. The adviser sets a shift by editing the roof, from 0 to 3.5 m in steps of 0.1 m.
- Layouts are compared on the survey's own standard. A tie for the offer goes to more doubtful panels, then the saved orientation, the smaller shift up, and the smaller shift along. A tie for the layout to measure for goes to more certain panels, and then as for the offer.
- The adviser takes an offer with one press, even if that withdraws an approval.
- Whoever can read a survey can preview the offered layout and the one being measured for. Panels at stake are marked only on the one being measured for. A preview ends when its layout is no longer either. Nobody can send for review or approve while viewing one.

Removed obstacles:
- They're listed under Measurements, newest first with their names and ranges, for whoever can read the survey. The list is hidden when it's empty.
- The adviser puts one back with one press, even if the survey has changed since or that withdraws an approval. The history gives its old name, its new name and its ranges.

Stopping a press once:
- If what someone is deciding on is changed from another screen, their next press is refused and says why, and the one after that goes through. That holds if the change has been undone, or was made while the page was asking them to sign in again. Backing out of a question doesn't use up the stop.
- Approving, sending back, handing over, deleting and canceling are stopped by a change to the survey. Taking an offer is stopped by a change to the offer, removing an obstacle by a change to that obstacle, and adding one by a change of starting corner. A redraw is stopped by a change to the survey or to any size in the standard, even the change that brought its button. For handing over and adding, only a change since the dialog opened counts.

Reviews:
- A survey stays in review if it's changed or redrawn meanwhile.
- A designer may approve a drawing that has doubtful panels, or an offer, after one warning that gives the counts. The approval is for the saved layout's certain panels alone.
- A designer can send back a survey that's already approved, which ends the approval.
- Undoing a change doesn't restore an approval, so the adviser sends the survey for review again. Saving a form as it was isn't a change.
- A survey has only its latest drawing. Once an approved one is changed or redrawn, its history gives the count that was approved, and what has changed since. A history is shown newest first.
- Designers and admins can survey roofs too. A survey can be handed to anyone who can sign in. It keeps its approval, and from then on counts as the new adviser's own, and not the old one's.

A new standard:
- Saving a standard redraws every survey that isn't approved or canceled at the time, even if no size has changed. Any other keeps its standard until it's redrawn, even if its adviser changes it meanwhile.
- A survey is on an older standard if any size differs from the current one's, whether it's stricter or looser. It can still be measured, sent for review and sent back, none of which redraws it. A designer is offered the redraw in place of approving it.

Deleting and canceling:
- A survey that was never approved can be deleted, along with its history.
- Canceling takes a reason of up to 1,000 characters that isn't blank, and ends any approval. The history says who canceled the survey, when and why.
- The same people can still read a canceled survey and its history. Its page and its printout say that it's canceled. It has no offer or preview, asks for no measurement, and doesn't say "Nothing left to measure". It still warns of an older standard, since someone may quote from it.
- Canceled surveys come last in everyone's list, until they sort it by a column, and count in none of its totals. The list always counts the saved layout.

Printing:
- A printout has the heading, the notices, the whole drawing of the saved layout, the measurements, the notes and the measurement with the most at stake. Only the survey's adviser's says how to take that one, and none names or highlights one that's for another layout. It leaves out the offer, the removed obstacles, the history, and any button, dialog or message. Printing leaves the screen and any typing as they were, and a page that's asking to sign in again prints nothing of the survey.
