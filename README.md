# Measure Only What Matters

A solar roof survey that starts from rough dimensions, and asks for a precise measurement only when it could change the panel count.

1. A **designer** sets the standard: the panel size, the gap and the clearances.
2. An **adviser** enters a roof and its chimneys and vents, with each length as a range. The app draws each panel as certain or doubtful, and points to the measurement with the most panels at stake. The last five chimneys and vents that were removed can be put back.
3. The app also tries the grid turned and shifted. It offers the layout with the most certain panels, and asks for any measurement that could let another fit more. Either can be previewed.
4. A designer approves the drawing, on the current standard, or sends it back. Any later change withdraws the approval, and the survey's history says what changed.
5. A survey that has ever been approved is kept for good. Its adviser can cancel it, but can't delete it.

## Starting it
It's written in Stet, and needs Node 22.15 or later.

    ADMIN_EMAIL=you@example.com ADMIN_PASSWORD=choose-one stet run --watch

Sign in at http://127.0.0.1:8081, set the standard, and invite a colleague under People. `stet run` prints the mail with their link. You'll need that second account, since nobody approves their own survey.

People get in only by invitation. Designers can invite and disable advisers. Admins give roles, and can demote or disable each other.

There's no quota, but saving a standard has a limit: all the surveys that it redraws have to fit in one save of 64 MiB. Otherwise it's refused with 413, and nothing changes. That happened with 15,000 unapproved surveys that had the longest notes, and didn't with 90,000 that had no notes or obstacles.

To check it, run `stet prove --thorough` and `stet test --thorough --scripts`. Four scripts need Python 3, as does slow/long_history.py, which you run by hand after `stet build`.

## What's proved
The proofs take lengths in whole millimeters. They cover the geometry and the server, and everything on the page is only tested. Laying out a roof and comparing its layouts never crash. That isn't proved of the rest, so a rule about a call holds for a call that finishes.

### The drawing
A layout is an orientation and two shifts of the grid. The clearance round an obstacle is square at its corners. For every roof, standard and layout (share/guarantees.stet and share/true_roofs.stet):
- A certain panel clears the edges and every obstacle, for all values within the ranges.
- A doubtful panel clears them for some values, and not for others.
- A panel of the grid that isn't drawn clears them for none.
- Every panel that's drawn is on the layout's grid, so none is in the strip that a shift leaves.
- Certain panels are full size, and at least the gap apart. No panel is counted twice.
- Narrowing ranges, or entering a tape reading, never lowers the count of certain panels.

### What to measure
A panel is at stake on a measurement if it fits on just one of two roofs that are within the ranges and differ in that measurement alone. Each layout has its own list of measurements. For every saved roof, standard and layout (share/worth_measuring.stet, and `ranked` in share/stakes.stet):
- A measurement is listed exactly when it has a panel at stake, and it's listed with just those panels.
- The first has the most at stake. Of two that tie, the one with the wider range comes first.
- The list is empty exactly when no panel is doubtful. The same panels then fit for all values within the ranges, so "Nothing left to measure" means that the count is settled.

A listed measurement can decide a panel without changing the total, as when just one of two panels will fit. So a reading may gain nothing, and a layout may never fit its certain and doubtful panels all together.

### The best layout
The app compares the saved layout with portrait and landscape grids from the same corner, shifted in steps of 0.1 m by less than a panel's side plus the gap. Some other arrangement may fit more. For every saved roof and standard (`compare` in share/layouts.stet, share/tallies.stet and share/worth_measuring.stet):
- The counts that are given for a layout are those of its drawing.
- There's an offer exactly when a compared layout has more certain panels than the saved one, and none has more than the offer.
- The app measures for the saved layout while that has doubtful panels. Then it measures for the layout with the most certain and doubtful panels together, so long as that total beats every compared layout's certain count.
- It asks for a measurement exactly when it's measuring for a layout.
- Once it asks for none, no compared layout fits more than the offer's certain count, or the saved layout's if there's no offer. That holds for all values within the ranges.

### Saved surveys
For every change that the server can make (`State.rules` and `State.invariants` in src/state.stet), where a survey's measurements include its layout:
- Only a survey's adviser changes its address, notes or measurements, sends it for review, deletes it or cancels it.
- Only a designer or an admin approves a survey or sends it back. It has to have been sent for review, and they can't be its adviser.
- Any change to a survey's address, notes, measurements or standard ends its approval.
- Only a designer or an admin sets the standard, or moves a survey to it. A survey starts on the current one.
- An approval is only ever given on the standard that's current at that moment.
- A change that narrows a survey's ranges leaves its standard alone, and so never lowers its count of certain panels, unless it also changes the layout.
- No two obstacles on a roof share a number, and a removed one's number is never used again.
- An obstacle only joins the list of removed ones as it leaves the roof, with the kind, the ranges and the starting corner that it had then. Nothing alters it there, and once it's off the list it never returns.
- The starting corner never changes under a chimney or a vent.
- Every change to a survey adds to its history, and no entry is edited or removed while the survey exists.
- A survey that's given an approval has one in its history. Such a survey is never deleted, and nor is any of its history.
- Only a survey with an approval in its history is canceled, and that leaves its address, notes, measurements and standard as they were. Nothing changes the survey after that.

These rules go by who the adviser is now. So a designer can hand a survey to themselves and then change it, or delete it if it was never approved. And they can approve one that they measured, once a colleague has handed it on.

The server also checks these rules on every change. In data that another release saved, it checks only the obstacles' numbers, as it starts.

For particular calls (each has its claims at its top, in src/):
- Approve works only if the survey's address, notes, measurements and standard are still as the designer's page sent them. A new way to approve would need its own proof.
- A new survey has the address and the roof that were sent, and shifts of 0.
- A tape reading, an edit of the roof or an obstacle, and adding or removing an obstacle each change just the measurements that were sent. A reading, or a narrower range by itself, never lowers the saved survey's count.
- Taking an offer works only if the address, notes, measurements and standard are still as the adviser's page sent them, and changes only the layout. The survey then has exactly the certain count that was offered, and no compared layout has more.
- An obstacle is added only if the roof still starts at the corner that the adviser's page sent with it.
- A removed obstacle goes first on the list, followed by the newest four that were there.
- Putting one back adds an obstacle with exactly the listed kind and ranges and the next number, changes no other measurement, and takes just that one off the list. So one removal is put back once at most.
- Putting back is accepted exactly when its adviser asks, the survey isn't canceled, the obstacle is listed, and the roof has fewer than 20 and starts at the corner that it was measured from.
- The roof that a survey's page is sent is the saved one, whatever is on the list.
- An adviser's reading of their own roof is accepted if it's within its range, unless the survey is canceled.
- A standard is saved as it was sent, and every survey is then drawn with it, except that approved and canceled ones stay exactly as they were.
- A redraw works only if the current standard is the one that the designer's page sent. The survey then has that standard, with the address, notes and measurements that the page sent. That the page sends what it showed is only tested.
- A history is sent at most 50 entries at a time.

### Privacy
For an adviser, who is proved to rank below a designer (src/privacy.stet and src/roles.stet):
- Asking for their list, any survey or history, the standard or their own account tells them nothing of other people's surveys, not even whether those exist.
- Any change that they try on someone else's survey is refused just as if there were no such survey.

These proofs cover only the calls that src/privacy.stet lists. They trust sign-in to say who is calling, and say nothing of how long a reply takes.

A new query can only look inside a survey or its history through src/access.stet. But until it's added to src/privacy.stet, no proof stops it from telling which surveys exist, whose they are, how long their histories are, or whether they've ever been approved.

## What's only tested
- That valid calls are accepted, apart from a tape reading and putting back.
- That nothing else gives away another's survey, such as the reply to a change of one's own. src/access.tests plays scenes with and without the secret, and compares every reply to another adviser, a former one, a demoted designer and a visitor.
- Invitations, signing in and giving out roles. That only a designer sets someone else's name is also checked on every change.
- That an edited address or note is saved as it was sent.
- That nothing is added to a canceled survey's history.
- That surveys from earlier releases are kept too, and open with shifts of 0 and no list of removed obstacles. The three upgrade scripts in test/ start on data that those wrote.
- That the page draws, offers and asks for measurements from the roof alone, and never from that list.
- That other changes, such as a handover, drop nothing from that list.
- Which of two layouts wins a tie. share/every_layout.tests checks that against a slow model that draws every layout.
- That the measurements which are listed for another layout are that layout's own.
- That saving a standard leaves each survey's layout alone.
- Speed. test/largest.py has the server compare the largest roof's layouts within two seconds. The page compares them too, which was only timed by hand: in Chromium on a desktop, that roof opens in under a second.
- The names, values and counts in the warning about an older standard. It's proved only that some size is listed whenever the standards differ.
- That no measurement is listed twice.
- Everything on the page, including that it draws each shape in the right place, asks for the first measurement in the list, has Approve, a redraw and taking an offer send what was on the screen, and disables Approve during a preview. These have tests that try many orders of steps:
  - A reading goes to the measurement that was named, and what's typed for one never appears in another's form (src/choosing.tests).
  - The printout is that of the freshly opened survey, whatever was pressed or typed (src/printing.tests). It has the saved layout, with no list of removed obstacles and no highlight for another layout. Printing was only tried in Chromium.
  - A redraw is stopped once after the standard changes (src/redrawing.tests).
  - A change stops a decision once, even across signing in again (src/signing_in_again.tests).
  - A dialog only draws an obstacle from the corner that it was measured from (src/corners.tests).
- That a history's pages hold every entry once, in order.
- The counts and the order in the list of surveys, and that a survey is handed to the person who was chosen.
- What each entry in the history says, including who made it and its count.
- What happens with stale screens, races, lost replies and crashes.

As a check on the proofs' own definitions, share/every_roof.tests compares the drawing and the stakes with a slow model that tries every roof. It covers portrait and landscape, with wide ranges in quarter meters, and narrow ones where a millimeter decides.

## Known limits
- The history draws a change backwards if both values are in Hebrew or Arabic, as in a handover between two such names. The saved text is right.
- An offer that returns after a spell with none is taken without a stop, even if it's a different one. It's still the one on the screen.
- Browsers in some languages, such as German, Dutch and Spanish, refuse a length with three decimals, like 7,525, since it could be two numbers. Add a zero, as in 7,5250.
- Nobody's name can be corrected once they've joined.

## Finding your way
- share/ has the geometry, which the page and the server both use. Start at grid.stet, stakes.stet and layouts.stet.
- src/ is the server. state.stet has the data and its rules, and access.stet says who may do what.
- site/ is the page, which starts in src/app.stet.
- NOTES.md has any open questions, and the rules that the brief left to us.

The page uses Stet's look, data_table, pagination, zoomable, dialog, menus, tabs, toasts, icons, avatar and relative_time. It leaves out range_slider, since a thumb can't pick a millimeter out of 40 m, and combobox, since a plain select does for a short list of colleagues. It has no tooltips, since advisers work on phones. Each obstacle's four lengths, whether it's on the roof or removed, the sizes in a warning, the history and the people are lists and not tables, so they don't use data_table.

## Putting it online
Stet's pages are experimental, and `stet doc KNOWN.pages` lists their known bugs.

For a hosting service, run `stet release --verify --target x86_64-linux-gnu` and then `stet deploy docker`, which adds a Dockerfile and out/backup. Ship everything in out/, and give it these settings. `stet doc DEPLOY BACKUPS` has the rest.
- HOST=0.0.0.0 serves other machines, and PORT is 8080 by default. HOSTS lists the names that people call it by, separated by commas, such as notes.example.com or a router's nas.lan or nas.fritz.box. The server refuses any other, apart from an address or a local name such as localhost.
- STET_BEHIND_PROXY=https says that a proxy in front of it handles TLS. With no proxy, as on a local network, set it to `none`. Passwords and cookies then travel unencrypted.
- DATA is the folder that it saves in, which has to be on a disk that lasts. After the first start, set DATA_THERE=1, so that it won't start empty if that disk is missing. Back it up with `out/backup --from FOLDER --to NEW_FOLDER`, and never with cp.
- ADMIN_EMAIL and ADMIN_PASSWORD add an admin. Use an address that's yours, since its mail can reset the password. If no admin can sign in, a new address adds another.
- SMTP is the mail relay's HOST:PORT, and SMTP_LOGIN is user:password@HOST if it needs a login. MAIL_FROM is the sender's address, and SITE_URL is where a mail's links lead.

Once a survey has been canceled, a release from before canceling won't start on that data. Nor will a release from before putting back read the surveys that this one saves, so take a backup before you deploy it.
