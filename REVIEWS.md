# Reviews

## 2027-01-08, of f5a0103
There are two bugs, both on the page. Neither saves anything wrong.

The examples use panels of 1 × 1.5 m, a gap of 0.1 m, and clearances of 0.5 m from edges and 0.2 m from obstacles. Each roof starts in portrait from the left. "The vent" is exactly 2.6 m across, 2 m up, and 0.1 × 0.1 m.

### Bugs
**1. "Edit roof" can draw an obstacle on the wrong side of the roof, and then can't be saved.**
- Input: Ann has a roof of exactly 8 × 6.2 m, and has removed the vent. She opens "Edit roof", chooses "Bottom right" and types a width of 7.9 m. Before she saves, the vent is put back from her other screen. Adding a first vent there does the same.
- Right answer: the vent is drawn from the left, and she can still save the width. NOTES.md says that an obstacle is only ever drawn from the corner that it was measured from.
- What it did: the dialog drew the vent 2.6 m from the right edge, with certain panels over the real one. It locked the corner at "Bottom right", above the words "Obstacles are measured from it", which were false. Every Save was refused with "The starting corner can't change", and she couldn't change it back. She can only cancel, and type her edits again.

**2. After zooming in, the printed sheet has only part of the roof.**
- Input: on that roof with the vent, press "Zoom in" once, then "Preview" on the offer, and print.
- Right answer: the whole saved drawing. NOTES.md says that the sheet always gives the saved layout, and nothing on the screen is zoomed in by then.
- What it did: the sheet had just the middle of the roof, with no edges, starting corner or dimension lines, and didn't say that it was cropped. It's cropped without the preview too, though an owner might want that. After two presses, a sheet headed "13 certain, 4 doubtful" showed one whole certain panel and one doubtful.

### For the owner to decide
Each follows NOTES.md or README.md, but could hurt someone.
- **An adviser can be sent to take a reading that can't gain a panel, and it costs the approval.** A roof of exactly 6.3 × 4.1 m has a chimney 3.3–3.4 m across, 1.6 m up and 0.9 × 0.5 m, and is approved with 4 certain panels. The page asks for the chimney's distance from the side, for a layout that "may fit up to 6". No reading lets any compared layout fit more than 4. SPEC.md asks for a measurement only when it could change the count.
- **A designer can delete an adviser's survey in two steps,** by handing it to themselves first. If it was never approved, its history goes too, so nothing says who did it.
- **A designer can approve their own measurements** once a colleague has handed the survey on. You've accepted this before.
- **A removed obstacle can be stranded,** which is the open question in NOTES.md. Remove the only vent, change the corner and add another. The first is still listed with "Put back", but that's refused, and so is changing the corner back until the new one is removed.
- **The limit on saving a standard gives no advice.** With 15,000 unapproved surveys that had 1,000 emoji as notes, the designer was told "a change can write at most 67108864 bytes (max_change_bytes)…". With 1,000 plain letters each, it saved in a second.
- **Millimeters are awkward in a German, Dutch or Spanish browser,** which neither file mentions. Both 7,525 and 7.525 are refused as "could be two numbers". The message offers 7,5250, which works.

### What was tried
All of it ran on the built server, and the page ran in Chromium. Nothing else went wrong.
- 150 random roofs with up to 20 obstacles, from both corners, through removing, putting back, readings and offers. The page's counts, panel positions, offer, ties and layout to measure for all matched a separate model.
- Putting back as a visitor, another adviser, a designer, an admin and a new adviser, 20 times at once, by a double click or tap, and again after a restart. 150 races of approving, putting back and deleting. Eight kills of the server while it was saving.
- Approving after a change on the screen, behind the warning, during a restart and after Back. A typed reading when the measurement changes under it, and after a reload. Saving unchanged forms on an approved survey.
- Inviting an address twice or above one's rank, and disabling or demoting someone who is signed in.
- Odd addresses and numbers, a roof of 0 × 0 m, one with 6,400 doubtful panels, and a list of 15,000 surveys, which opened in under two seconds.
- Printing to PDF, also from a preview and in dark mode, and a screen 360 pixels wide.

## 2027-01-08, a second review, of 1ad6954
There are three more bugs, all small and all on the page. The code hasn't changed since the review above, so its two are still open. The examples use its standard and its vent.

### Bugs
**1. The history shows a change backwards when both values are in Hebrew or Arabic.**
- Input: Dee hands a survey from an adviser named דנה to one named יוסי, and opens History. Changing an address from one such word to another does the same.
- Right answer: the arrow points from the old value to the new, as it does in every other entry.
- What it did: the new name was drawn on the left and the old one on the right, with "→" between them. So it says that the survey went from its new adviser to its old one. The saved text is in the right order.

**2. On a phone, "Measure next" can name one measurement and lead to the form for another.**
- Input: on a screen 390 pixels wide, Ann opens a roof of 7–8 × 5.5–8 m. Its slope length has 12 panels at stake, and its width has 4. She taps "Roof width" in that list, scrolls to the top, and taps "Measure next: Slope length".
- Right answer: it takes her to the slope length, since that's what it names.
- What it did: it took her to "Tape reading" for the roof width, under the heading "Also worth measuring: Roof width". A reading of 7.9 m is within both ranges, and was saved as the width.

**3. An offer that has changed elsewhere is taken without a stop, if there was no offer in between.**
- Input: Ann has a roof of exactly 8 × 6.2 m with the vent on two screens, which offer portrait (0.2, 0.2) with 17. On one she removes the vent, and adds one like it 0.5 m across. On the other she presses "Take the offer".
- Right answer: that press is stopped once. NOTES.md says so of an offer that changes on her screen because of a change made elsewhere, and it is stopped if she moves the vent by editing it.
- What it did: it saved portrait (0.3, 0), with 18, at the first press. That was the offer on the screen by then.

### For the owner to decide
- **A redraw can use a standard that the designer wasn't shown, and it costs the approval.** A roof of exactly 8 × 6.2 m is approved with 18, and the obstacle clearance then goes to 0.3 m. Dee reads "18 here, 18 on the current standard", and presses "Use the current standard". While she's asked to confirm, a colleague sets the edge clearance to 1 m. "Redraw" isn't stopped, and leaves 10 panels and no approval.
- **What's printed depends on what was last pressed.** From the History tab, the sheet has the history in place of the obstacles' measurements. After bug 2's tap, it names only the roof width, and not the measurement with the most at stake. With "Edit roof" open, the browser prints just that form and its unsaved drawing, though NOTES.md says that the sheet always gives the saved layout.
- **Signing in again skips the stop before approving.** If a survey changes while the designer's session has ended, her first approval afterwards goes through. The new drawing is on her screen, but nothing says that it changed. A warning that was already open is still stopped.
- **In a German browser, the form's own way of writing a length is refused.** "Edit roof" shows 8.5 m as 8.500, and changing that to 8.200 gets "could be two numbers". So the trouble that the last review found isn't only with millimeters.
- **Nobody's name can be corrected once they've joined,** and every admin that ADMIN_EMAIL adds is called "Admin". Approvals and histories give only the name, so they can't tell two such people apart.

### What was tried
It ran on the built server and in Chromium, apart from one scene for an expired invitation. Nothing else went wrong.
- Three earlier releases (62a7600, f77868e and 88aefd2), each built and given ten surveys at various stages. Lists and histories were the same after upgrading, and putting back worked. Their open pages couldn't approve or overwrite a shift unseen. Going back was refused, and lost nothing.
- Data files that were cut short, damaged, missing or reached through a link, and two servers on one folder. Where surveys were missing, the server either didn't start or said so in its log.
- Invitations with the mail relay down, a kill before it came up, and a refused address among good ones. Links that were withdrawn, disabled, replaced or expired. ADMIN_EMAIL set to a disabled admin, an adviser and someone who is invited.
- Whether an adviser's live updates or reply headers give away another's changes. Back, other tabs and the browser's storage after signing out.
- Back and Forward with a warning open or a reading typed. A reading saved offline, a server that hangs, and a dialog whose obstacle is removed or whose survey is handed over.
- 21 ways of writing a number in each of six locales, markup and white space in addresses and notes, searching and filtering the list, and printing 20 obstacles.
- 100,000 surveys, whose list the server sent in 0.7 s. Saves took under 20 ms with that list open in four tabs.

Not tried: any other browser, a clock that goes back, and `stet deploy docker` and its backups, whose tool wasn't installed.
