# Reviews

## 2027-01-08, of f5a0103
There are two bugs, both on the page. Neither saves anything wrong.

The examples use panels of 1 × 1.5 m, a gap of 0.1 m, and clearances of 0.5 m from edges and 0.2 m from obstacles. Each roof starts in portrait from the left. "The vent" is exactly 2.6 m across, 2 m up, and 0.1 × 0.1 m.

### Bugs
**1. "Edit roof" can draw an obstacle on the wrong side of the roof, and then can't be saved.**
- Input: Ann has a roof of exactly 8 × 6.2 m, and has removed the vent. She opens "Edit roof", chooses "Bottom right" and types a width of 7.9 m. Before she saves, the vent is put back from her other screen. Adding a first vent there does the same.
- Right answer: the vent is drawn from the left, and she can still save the width. NOTES.md says that an obstacle is only ever drawn from the corner that it was measured from.
- What it did: the dialog drew the vent 2.6 m from the right edge, with certain panels over the real one. It locked the corner at "Bottom right", above the words "Obstacles are measured from it", which were false. Every Save was refused with "The starting corner can't change", and she couldn't change it back. She can only cancel, and type her edits again.

**2. After zooming in, the printed sheet has only part of the roof.**
- Input: on that roof with the vent, press "Zoom in" once, then "Preview" on the offer, and print.
- Right answer: the whole saved drawing. NOTES.md says that the sheet always gives the saved layout, and nothing on the screen is zoomed in by then.
- What it did: the sheet had just the middle of the roof, with no edges, starting corner or dimension lines, and didn't say that it was cropped. It's cropped without the preview too, though an owner might want that. After two presses, a sheet headed "13 certain, 4 doubtful" showed one whole certain panel and one doubtful.

### For the owner to decide
Each follows NOTES.md or README.md, but could hurt someone.
- **An adviser can be sent to take a reading that can't gain a panel, and it costs the approval.** A roof of exactly 6.3 × 4.1 m has a chimney 3.3–3.4 m across, 1.6 m up and 0.9 × 0.5 m, and is approved with 4 certain panels. The page asks for the chimney's distance from the side, for a layout that "may fit up to 6". No reading lets any compared layout fit more than 4. SPEC.md asks for a measurement only when it could change the count.
- **A designer can delete an adviser's survey in two steps,** by handing it to themselves first. If it was never approved, its history goes too, so nothing says who did it.
- **A designer can approve their own measurements** once a colleague has handed the survey on. You've accepted this before.
- **A removed obstacle can be stranded,** which is the open question in NOTES.md. Remove the only vent, change the corner and add another. The first is still listed with "Put back", but that's refused, and so is changing the corner back until the new one is removed.
- **The limit on saving a standard gives no advice.** With 15,000 unapproved surveys that had 1,000 emoji as notes, the designer was told "a change can write at most 67108864 bytes (max_change_bytes)…". With 1,000 plain letters each, it saved in a second.
- **Millimeters are awkward in a German, Dutch or Spanish browser,** which neither file mentions. Both 7,525 and 7.525 are refused as "could be two numbers". The message offers 7,5250, which works.

### What was tried
All of it ran on the built server, and the page ran in Chromium. Nothing else went wrong.
- 150 random roofs with up to 20 obstacles, from both corners, through removing, putting back, readings and offers. The page's counts, panel positions, offer, ties and layout to measure for all matched a separate model.
- Putting back as a visitor, another adviser, a designer, an admin and a new adviser, 20 times at once, by a double click or tap, and again after a restart. 150 races of approving, putting back and deleting. Eight kills of the server while it was saving.
- Approving after a change on the screen, behind the warning, during a restart and after Back. A typed reading when the measurement changes under it, and after a reload. Saving unchanged forms on an approved survey.
- Inviting an address twice or above one's rank, and disabling or demoting someone who is signed in.
- Odd addresses and numbers, a roof of 0 × 0 m, one with 6,400 doubtful panels, and a list of 15,000 surveys, which opened in under two seconds.
- Printing to PDF, also from a preview and in dark mode, and a screen 360 pixels wide.
