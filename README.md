# Measure Only What Matters

A solar roof survey that starts from rough dimensions, and asks for a precise measurement only when it could change the panel count.

1. A **designer** sets the standard: the panel size, the gap and the clearances.
2. An **adviser** enters a roof and its chimneys and vents, with each length as a range. The app draws each panel as certain or doubtful, and points to the measurement with the most panels at stake.
3. A designer approves the drawing or sends it back. Any later change withdraws the approval, and the survey's history says what changed.

## Starting it
It's written in Stet, and needs Node 22.15 or later.

    ADMIN_EMAIL=you@example.com ADMIN_PASSWORD=choose-one stet run --watch

Sign in at http://127.0.0.1:8081, set the standard, and invite a colleague under People. `stet run` prints the mail with their link. You'll need that second account, since nobody approves their own survey.

People get in only by invitation. Designers can invite and disable advisers. Admins give roles, and can demote or disable each other.

To check it, run `stet prove --thorough` and `stet test --thorough --scripts`. One script needs Python 3.

## What's proved
For every roof and standard (share/guarantees.stet):
- Every certain panel clears the edges and every obstacle, for all values within the ranges.
- Every panel of the grid that always clears them is marked certain.
- Certain panels are full size, and at least the gap apart.
- Narrowing ranges, or entering a tape reading, never lowers the count of certain panels.

For every change that the server can make (`State.rules` in src/state.stet, and `approve` in src/reviews.stet):
- An approval is saved only for the address, notes, measurements and standard that the designer's page sent with it. Once any of those changes, the survey isn't approved.
- Only a designer or an admin sets the standard or approves, and nobody approves a survey whose adviser they are.
- Only a survey's adviser changes its address, notes or measurements, or deletes it.
- Every change to a survey adds to its history, and no entry is edited or removed while the survey exists.

A query can only look inside a survey or its history through src/access.stet, which is proved to open them only for their adviser, a designer or an admin. That each query passes it the real caller is only tested.

The proofs don't show that a call never panics.

## What's only tested
- Which panels are doubtful, and which are at stake on each measurement. share/every_roof.tests compares them with a slow model that tries every roof on a quarter-meter grid. Of the measurements that are listed, it's proved that the one with the most comes first, and that none is already exact or has no panels.
- That a survey starts on the current standard, and only a designer redraws it. The server also checks that on every change.
- That the server saves just the range or the reading that the adviser sent.
- Everything on the page, including that it draws each shape in the right place and that Approve sends what was on the screen.
- The words in the history, the order of the review steps, and what happens with stale screens, races, lost replies and crashes.

## Finding your way
- share/ has the geometry, which the page and the server both use. Start at grid.stet and stakes.stet.
- src/ is the server. state.stet has the data and its rules, and access.stet says who may do what.
- site/ is the page, which starts in src/app.stet.
- NOTES.md has the open questions, and the rules that the brief left to us.

The page uses Stet's look, data_table, zoomable, dialog, menus, tabs, toasts, icons, avatar and relative_time. It leaves out range_slider, since a thumb can't pick a millimeter out of 40 m, and combobox, since a plain select does for a short list of colleagues. It has no tooltips, since advisers work on phones. Each obstacle's four lengths, the history and the people are lists and not tables, so they don't use data_table.

## Putting it online
Stet's pages are experimental, and `stet doc KNOWN.pages` lists their known bugs.

For a hosting service, run `stet release --verify --target x86_64-linux-gnu` and then `stet deploy docker`, which adds a Dockerfile and out/backup. Ship everything in out/, and give it these settings. `stet doc DEPLOY BACKUPS` has the rest.
- HOST=0.0.0.0 serves other machines, and PORT is 8080 by default. HOSTS lists the names that people call it by, separated by commas, such as notes.example.com or a router's nas.lan or nas.fritz.box. The server refuses any other, apart from an address or a local name such as localhost.
- STET_BEHIND_PROXY=https says that a proxy in front of it handles TLS. With no proxy, as on a local network, set it to `none`. Passwords and cookies then travel unencrypted.
- DATA is the folder that it saves in, which has to be on a disk that lasts. After the first start, set DATA_THERE=1, so that it won't start empty if that disk is missing. Back it up with `out/backup --from FOLDER --to NEW_FOLDER`, and never with cp.
- ADMIN_EMAIL and ADMIN_PASSWORD add an admin. Use an address that's yours, since its mail can reset the password. If no admin can sign in, a new address adds another.
- SMTP is the mail relay's HOST:PORT, and SMTP_LOGIN is user:password@HOST if it needs a login. MAIL_FROM is the sender's address, and SITE_URL is where a mail's links lead.
