# Was It Worth Attending

Feedback on a weekly meeting, item by item. A chair lists the standing items and shares a link. Attendees mark each item as needed, nice to hear or useless. The app totals the minutes that go on items people don't need, suggests an order with the most needed per minute first, and shows when each person could leave under either order. The chair can adopt the suggestion with one press.

NOTES.md has the rules, and the questions that SPEC.md leaves open.

## Starting it

    stet run --watch    # serves it at http://127.0.0.1:8081, and prints the mail that it would send
    stet prove          # proves the claims
    stet test           # runs the tests; --scripts also opens the built server in Chromium
    stet accept         # records the stored types, after they change

`stet run` needs no settings. Create an account with the code that it prints, and set up a meeting. A built server starts with none too, but nobody can join until SMTP is set, and SMTP=log prints the mail. The tests and `--watch` need Node 22.15 or later, and a few tests need Chromium.

Anyone can create an account, unless share/joining.stet says otherwise. Staff can invite members and disable them. Admins also give roles, and can demote or disable each other. Neither role opens a meeting.

## What's proved
- No call changes anyone's marks but the caller's, or does so in a meeting that they don't attend. The one exception is that marks go when their meeting is deleted.
- No leaving time in a meeting's report comes before the end of an item that the person marked as needed or hasn't marked, in either order.
- The function that works out a leaving time gives the end of the last such item, or the start if there's none.
- The suggested order has exactly the agenda's items, with the most needed per minute first for the marks that it's given. That it's given just the attendees' marks is only tested.
- Only the chair changes a meeting or its agenda, or removes someone else from it. Nobody is put in a meeting by another person.

## What's checked on every change
A meeting's chair attends it, a deleted meeting leaves no attendees or marks, and removing someone changes the invitation link.

## What's only tested
- The totals, the counts of marks, and that ties keep their order.
- That a mark is saved as it was chosen, and lasts through races and restarts.
- That joining takes the link, that outsiders see nothing of a meeting, and that replies don't say who chose "useless" over "nice to hear". The compiler does check that saved marks are only opened on an attendee's behalf.
- Everything on the page, including turning minutes into clock times.

The suggested order isn't always the one that saves the most time. The page says when it's worse than the current one.

## Reading the code
Start with src/schedule.stet, which has the arithmetic. src/state.stet has the saved data and its rules, and src/access.stet says who may see and do what. The page is in site/src, where meeting_screen.stet leads to most of it.

The page uses Stet's look, data tables, sortable list, tabs, dialogs, toasts, tooltips, avatars and icons. The timelines are drawn by hand, since there's no part for charts.

## Putting it online
Stet's pages are experimental, and `stet doc KNOWN.pages` lists their known bugs.

For a hosting service, run `stet release --verify --target x86_64-linux-gnu` and then `stet deploy docker`, which adds a Dockerfile and out/backup. Ship everything in out/, and give it these settings. `stet doc DEPLOY BACKUPS` has the rest.
- HOST=0.0.0.0 serves other machines, and PORT is 8080 by default. HOSTS lists the names that people call it by, separated by commas, such as notes.example.com or a router's nas.lan or nas.fritz.box. The server refuses any other, apart from an address or a local name such as localhost.
- STET_BEHIND_PROXY=https says that a proxy in front of it handles TLS. With no proxy, as on a local network, set it to `none`. Passwords and cookies then travel unencrypted.
- DATA is the folder that it saves in, which has to be on a disk that lasts. After the first start, set DATA_THERE=1, so that it won't start empty if that disk is missing. Back it up with `out/backup --from FOLDER --to NEW_FOLDER`, and never with cp.
- ADMIN_EMAIL and ADMIN_PASSWORD add an admin. Use an address that's yours, since its mail can reset the password. If no admin can sign in, a new address adds another.
- SMTP is the mail relay's HOST:PORT, and SMTP_LOGIN is user:password@HOST if it needs a login. MAIL_FROM is the sender's address, and SITE_URL is where a mail's links lead.
