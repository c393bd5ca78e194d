# Measure Only What Matters

This is a web app for a solar company that needs to know how many panels fit on a roof. A survey starts from rough dimensions, and the app asks for a precise measurement only when it could change the count.

A **designer** sets the **standard**, which is the panel size, the gap between panels and the clearances. An **adviser** visits a home, and enters the roof and its **obstacles**, which are its chimneys and vents. Each length is a range, such as 7 to 8 m. The app draws a grid of panels, marks each as **certain** or **doubtful**, and names the measurement with the most panels at stake. It also tries other **layouts**, with the grid turned or shifted, and offers one if it has more certain panels.

A designer then approves the drawing or sends it back. Any later change withdraws the approval, and the survey's history says what changed. A survey that has ever been approved is kept for good, so its adviser can cancel it but can't delete it.

People get in only by invitation. Designers can invite and disable advisers. An **admin** can do all that a designer can, and also gives out roles. Admins can demote or disable each other.

## A worked example
The app is written in Stet, and needs Node 22.15 or later. Start it from this folder, and wait until it prints "ready 8080". It saves what you enter in data/, and these steps assume that you don't have that folder yet.

    ADMIN_EMAIL=you@example.com ADMIN_PASSWORD=choose-one stet run

1. **Set the standard.** Open http://127.0.0.1:8080, sign in with that address and password, and press "Set the standard". Type a panel width of 1, a panel length of 1.5, a gap of 0.1, a clearance from edges of 0.5 and a clearance from obstacles of 0.2. All lengths are in meters. Press "Save standard".
2. **Invite an adviser,** since nobody approves their own survey. Under People, type the name Ann and the email ann@example.com, and press "Invite". The mail is printed in your terminal, and has a link that starts with `http://127.0.0.1:8080/reset#`.
3. **Sign in as Ann.** Open that link in a private window, type the password `choose-two`, and press "Set password". Press "Sign in with it", and sign in as ann@example.com.
4. **Start a survey.** Press "New survey", and type the address 4 Elm Row, a roof width from 7 to 8, and a slope length from 5.8 to 6.2. Press "Start survey". The drawing has **15 certain and 3 doubtful** panels.
5. **Add a chimney.** Press "Add chimney", and type a distance from the side from 1.8 to 2.1, a distance from the eaves from 2.4 to 2.6, a width from 0.5 to 0.6, and a depth from 0.5 to 0.5. Press "Save". That leaves **13 certain and 4 doubtful**.
6. **Take the first reading.** The app asks for "Roof width", which has 3 panels at stake. Type 7.62 under "Tape reading", and press "Save reading". That makes **16 certain and 1 doubtful**.
7. **Take the second.** The app asks for "Chimney 1 distance from the side". Save a reading of 1.9. That makes **17 certain and 0 doubtful**, and the page says "Nothing left to measure". The other three rough lengths never needed the tape. Press "Send for review".
8. **Approve it.** In your first window, go to Surveys, open 4 Elm Row and press "Approve". The survey is marked "Approved", and the list of surveys counts 1 roof and **17 panels approved**.

## What's proved
A proof covers every input, with lengths in whole millimeters. The proofs are about the geometry and the server, and everything on the page is only tested. Laying out a roof and comparing its layouts are proved never to crash. The rest isn't, so a rule about a call holds for a call that finishes.

### The drawing
A layout is an orientation and two shifts of the grid. The clearance round an obstacle is square at its corners. These hold for every roof, standard and layout (share/guarantees.stet and share/true_roofs.stet):
- A certain panel clears the edges and every obstacle, for all values within the ranges. A doubtful panel clears them for some values and not for others, and a panel of the grid that isn't drawn clears them for none.
- Every panel that's drawn is on the layout's grid, so none is in the strip that a shift leaves.
- Certain panels are full size, and at least the gap apart. No panel is counted twice.
- Narrowing ranges, or entering a tape reading, never lowers the count of certain panels.

### What to measure
A panel is at stake on a measurement if it fits on just one of two roofs that are within the ranges and differ in that measurement alone. Each layout has its own list of measurements. These hold for every saved roof, standard and layout (share/worth_measuring.stet and share/stakes.stet):
- A measurement is listed exactly when it has a panel at stake, and it's listed with just those panels.
- The first has the most at stake. Of two that tie, the one with the wider range comes first.
- The list is empty exactly when no panel is doubtful. The same panels then fit for all values within the ranges, so the count is settled.

A listed measurement can decide a panel without changing the total, as when just one of two panels will fit. So a reading may gain nothing, and a layout may never fit its certain and doubtful panels all together.

### The best layout
The app compares the saved layout with portrait and landscape grids from the same corner, shifted in steps of 0.1 m by less than a panel's side plus the gap. Some other arrangement may fit more. These hold for every saved roof and standard (share/layouts.stet, share/tallies.stet and share/worth_measuring.stet):
- The counts that are given for a layout are those of its drawing.
- There's an offer exactly when a compared layout has more certain panels than the saved one, and none has more than the offer.
- The app measures for the saved layout while that has doubtful panels. Then it measures for the layout with the most certain and doubtful panels together, so long as that total beats every compared layout's certain count. It has a measurement to ask for exactly when it's measuring for a layout.
- Once it has none, no compared layout fits more than the offer's certain count, or the saved layout's if there's no offer. That holds for all values within the ranges.

### Saved surveys
Below, a survey's measurements include its layout. The rules under "any change" hold for every change that the server can make (src/state.stet). The others are about one call, and are claimed at the top of that call in src/, so a new call that did the same job would need its own proof.

**Who may do what.** In any change:
- Only a survey's adviser changes its address, notes or measurements, sends it for review, deletes it or cancels it.
- Only a designer or an admin approves a survey or sends it back. It has to have been sent for review, and they can't be its adviser.
- Only a designer or an admin sets the standard, or moves a survey to it.

These go by who the adviser is now. So a designer can hand a survey to themselves and then change it, or delete it if it was never approved. And they can approve one that they measured, once a colleague has handed it on.

**Measuring.** In any change, narrowing a survey's ranges leaves its standard alone, and so never lowers its count of certain panels unless the layout changes too. In particular calls:
- A new survey has the address and the roof that were sent, and shifts of 0. The roof that a survey's page is sent is the saved one.
- A tape reading, an edit of the roof or an obstacle, and adding or removing an obstacle each change just the measurements that were sent.
- An adviser's reading of their own roof is accepted if it's within its range, unless the survey is canceled.
- Taking an offer works only if the address, notes, measurements and standard are still as the adviser's page sent them, and changes only the layout. The survey then has exactly the certain count that was offered, and no compared layout has more.

**Obstacles.** In any change, the starting corner never changes under an obstacle, no two on a roof share a number, and a removed one's number is never used again. An obstacle only joins the list of removed ones as it leaves the roof, with the kind, the ranges and the starting corner that it had then. Nothing alters it there, and once it's off the list it never returns. In particular calls:
- An obstacle is added only if the roof still starts at the corner that the adviser's page sent with it.
- A removed obstacle goes first on the list, followed by the newest four that were there. So the last five can be put back.
- Putting one back is accepted exactly when its adviser asks, the survey isn't canceled, the obstacle is listed, and the roof has fewer than 20 and starts at the corner that it was measured from.
- It comes back with exactly the listed kind and ranges and the next number. No other measurement changes, and just that one leaves the list.

**Approvals and the standard.** In any change, a survey starts on the current standard, and is only approved on the one that's current at that moment. Changing its address, notes, measurements or standard ends its approval. In particular calls:
- Approving works only if the address, notes, measurements and standard are still as the designer's page sent them.
- A standard is saved as it was sent, and every survey is then drawn with it, except that approved and canceled ones stay exactly as they were.
- A redraw works only if the current standard is the one that the designer's page sent. The survey then has that standard, with the address, notes and measurements that the page sent.

**History and canceling.** A history is sent at most 50 entries at a time. In any change:
- A survey that changes gets an entry in its history, and no entry is edited or removed while the survey exists.
- A survey that's given an approval has one in its history. Such a survey is never deleted, and nor is any of its history.
- Only a survey with an approval in its history is canceled, and that leaves its address, notes, measurements and standard as they were. Nothing changes the survey after that.

The server also checks the rules for any change each time that it saves. In data that another release saved, it checks only the obstacles' numbers, as it starts.

### Privacy
These hold for an adviser, who is proved to rank below a designer (src/privacy.stet and src/roles.stet):
- Asking for their list, any survey or history, the standard or their own account tells them nothing of other people's surveys, not even whether those exist.
- Any change that they try on someone else's survey is refused just as if there were no such survey.

These proofs cover only the calls that src/privacy.stet lists. They trust sign-in to say who is calling, and say nothing of how long a reply takes. A new query can only look inside a survey or its history through src/access.stet. But until it's added to src/privacy.stet, no proof stops it from telling which surveys exist, whose they are, how long their histories are, or whether they've ever been approved.

## What's only tested
**The page** is only tested. That includes drawing each shape in the right place, asking for the first measurement in the list, saying "Nothing left to measure" only when that list is empty, ignoring removed obstacles, and disabling Approve during a preview. It also includes that approving, redrawing and taking an offer send what was on the screen. These rules have tests that try many orders of steps:
- A reading goes to the measurement that was named, and what's typed for one never appears in another's form (src/tape_readings.tests).
- The printout is that of the freshly opened survey, whatever was pressed or typed (src/printing.tests). Printing was only tried in Chromium.
- A change stops a decision once, even across signing in again (src/signing_in_again.tests), and a new standard stops a redraw once (src/redrawing.tests).
- A dialog only draws an obstacle from the corner that it was measured from (src/starting_corner.tests).

**Some of the geometry** is only tested: which of two layouts wins a tie, that the measurements which are listed for another layout are that layout's own, and that no measurement is listed twice. share/every_layout.tests checks the ties against a slow model that draws every layout. As a check on the proofs' own definitions, share/every_roof.tests compares the drawing and the stakes with a slow model that tries every roof. It covers portrait and landscape, with wide ranges in quarter meters, and narrow ones where a millimeter decides.

**The rest of what the server does** is only tested:
- Valid calls are accepted. That's proved only of a tape reading and of putting back.
- An edited address or note is saved as it was sent, and a survey is handed to the person who was chosen. Saving a standard leaves each survey's layout alone, and changes such as a handover drop nothing from the list of removed obstacles.
- Each entry in a history says what happened, who did it and what the count was. A history's pages hold every entry once, in order, and nothing is added to a canceled survey's.
- The list of surveys has the right counts and order, and the warning about an older standard has the right names, values and counts. It's proved only that some size is named whenever the standards differ.
- Stale screens, races, lost replies and crashes leave a survey as the rules say.

**Accounts** are only tested, which covers invitations, signing in and giving out roles. That only a designer sets someone else's name is also checked on every change.

**Privacy beyond the proofs** is only tested, such as that the reply to a change of one's own gives away nobody else's survey. src/access.tests plays scenes with and without a secret, and compares every reply to another adviser, a former one, a demoted designer and a visitor.

**Upgrades and speed** are tested on the built server. The three upgrade scripts in test/ start on data that earlier releases wrote, and check that its approved surveys are kept, and that it opens with shifts of 0 and no removed obstacles. test/largest.py has the server compare the largest roof's layouts within two seconds. The page was only timed by hand: in Chromium on a desktop, that roof opens in under a second.

## Known limits
- The history draws a change backwards if both values are in Hebrew or Arabic, as in a handover between two such names. The saved text is right.
- An offer that returns after a spell with none is taken without a stop, even if it's a different one. It's still the one on the screen.
- Browsers in some languages, such as German, Dutch and Spanish, refuse a length with three decimals, like 7,525, since it could be two numbers. Add a zero, as in 7,5250.
- Nobody's name can be corrected once they've joined.
- There's no quota, but all the surveys that a new standard redraws have to fit in one save of 64 MiB. Otherwise it's refused with 413, and nothing changes. That happened with 15,000 unapproved surveys that had the longest notes, and didn't with 90,000 that had no notes or obstacles.

## Working on it
To check a change, run `stet prove --thorough` and then `stet test --thorough --scripts`. Four of the scripts need Python 3. So does slow/long_history.py, which you run by hand after `stet build`.

`stet run --watch` rebuilds the app as you edit, and serves it at http://127.0.0.1:8081. The links in its mail still say 8080, so change that before you open one.

- share/ has the geometry, which the page and the server both use. Start at grid.stet, stakes.stet and layouts.stet.
- src/ is the server. state.stet has the data and its rules, and access.stet says who may do what.
- site/ is the page, which starts in site/src/app.stet. Beside that, advice.stet works out what to measure, and decisions.stet stops a press once.
- The tests in src/ cover the server and the page together, and each file is named for its subject. Their helpers are in company.tests and page.tests, and the scripts' are in test/built_server.py.
- NOTES.md has any open questions, the rules that always hold, and the smaller rules that this file leaves out.

The page uses Stet's look, data_table, pagination, zoomable, dialog, menus, tabs, toasts, icons, avatar and relative_time. It leaves out range_slider, since a thumb can't pick a millimeter out of 40 m, and combobox, since a plain select does for a short list of colleagues. It has no tooltips, since advisers work on phones. Each obstacle's four lengths, whether it's on the roof or removed, the sizes in a warning, the history and the people are lists and not tables, so they don't use data_table.

## Putting it online
Stet's pages are experimental, and `stet doc KNOWN.pages` lists their known bugs.

For a hosting service, run `stet release --verify --target x86_64-linux-gnu` and then `stet deploy docker`, which adds a Dockerfile and out/backup. Ship everything in out/, and give it these settings. `stet doc DEPLOY BACKUPS` has the rest.
- HOST=0.0.0.0 serves other machines, and PORT is 8080 by default. HOSTS lists the names that people call it by, separated by commas, such as notes.example.com or a router's nas.lan or nas.fritz.box. The server refuses any other, apart from an address or a local name such as localhost.
- STET_BEHIND_PROXY=https says that a proxy in front of it handles TLS. With no proxy, as on a local network, set it to `none`. Passwords and cookies then travel unencrypted.
- DATA is the folder that it saves in, which has to be on a disk that lasts. After the first start, set DATA_THERE=1, so that it won't start empty if that disk is missing. Back it up with `out/backup --from FOLDER --to NEW_FOLDER`, and never with cp.
- ADMIN_EMAIL and ADMIN_PASSWORD add an admin. Use an address that's yours, since its mail can reset the password. If no admin can sign in, a new address adds another.
- SMTP is the mail relay's HOST:PORT, and SMTP_LOGIN is user:password@HOST if it needs a login. MAIL_FROM is the sender's address, and SITE_URL is where a mail's links lead.

Once a survey has been canceled, a release from before canceling won't start on that data. Nor will a release from before putting back read the surveys that this one saves, so take a backup before you deploy it.
