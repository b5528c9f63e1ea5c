# Was It Worth Attending

Feedback on a weekly meeting, item by item. A chair lists the standing items and shares a link. Attendees mark each item as needed, nice to hear or useless. The app totals the minutes that go on items people don't need, suggests an order with the most needed per minute first, and shows when each person could leave under either order. The chair can adopt the suggestion with one press.

The chair can also give items placement rules, with the Rules button under Edit agenda. An item is in the opening, the main part or the closing, and can have to come after others. The suggestion keeps those rules, and Leaving times says what they cost.

Merge into, on the same rows, makes one item of two. The kept item takes the minutes and “After” rules of both, and its marks carry on. It says “Also covers”, with the names of all that were merged into it. Anyone who needed the merged item counts as needing the kept one, until they say otherwise.

NOTES.md has the rules.

## Starting it

    stet run --watch    # serves it at http://127.0.0.1:8081, and prints the mail that it would send
    stet prove          # proves the claims
    stet test           # runs the tests; --scripts also opens the built server in Chromium
    stet accept         # records the stored types, after they change

`stet run` needs no settings. Create an account with the code that it prints, and set up a meeting. A built server starts with none too, but nobody can join until SMTP is set, and SMTP=log prints the mail. The tests and `--watch` need Node 22.15 or later, and a few tests need Chromium.

Anyone can create an account, unless share/joining.stet says otherwise. Staff can invite members and disable them. Admins also give roles, and can demote or disable each other. Neither role opens a meeting.

## Limits
- A name is refused if it has nothing but spacing and invisible characters. One that only looks blank, such as U+2800 or U+FFFC, is accepted.
- Names that only look alike, such as “Bo” with a Latin o and with a Cyrillic one, count as different. So both are accepted, and such people aren't numbered. Names that differ only by England's or Scotland's flag count as the same.
- People can't change their names. A name can have any words in it, such as “(you)”, so go by the badge to find your own.
- A name's language can't be known, so I, i, İ and ı are one letter. The price is that “Sınır” and “Sinir” are one name, as “Maße” and “Masse” are. An agenda can't be given both, and changing one to the other isn't a rename.
- A person can be in up to 100 meetings. There's no limit on accounts, or on a meeting's attendees, so enough accounts could still fill the server. For a public site, make joining by invitation only, by setting `anyone_may_join` to false in share/joining.stet.
- Neither staff nor admins can name a new chair, so a chair should hand over before their account is disabled. Otherwise nobody can change or join their meeting until it's enabled again.
- An item remembers the ids and names of all that were merged into it, until it's removed. There's no limit on those, and they make replies larger and slower. With 101 attendees, a report takes about 5 ms after 49 merges, and 270 ms after 2,400.
- Once placement rules or merges have been saved, a release from before them won't start on that data unless it's told to drop them (`stet doc STORE-MIGRATIONS.back`).

## What's proved
These are proved of the queries that the page calls, against the saved agenda and marks:
- **Who is listed.** A meeting's report is refused to outsiders and to nobody else. It has one row for each attendee and no others, and only your own is marked as you.
- **Leaving times.** In either order, each person leaves just as the last item ends that they marked as needed or haven't marked, or at the start if there's none.
- **Which marks count,** for those times and the figures below. A mark counts only while its item has the name that it was given for, however that's spelled. “Nice to hear” or “useless” also has to have been said of everything that was merged into the item, either before the merge or by marking the item since. Otherwise the item is treated as unmarked. Which spellings make the same name is only tested.
- **The suggestion** has each of the agenda's items once, and leaves the opening's and the closing's in their current order. It keeps every placement rule, given that the current order does, which is checked below. With no rules, it has the most needed per minute first, going by the current attendees' marks, and items that tie keep their order. With rules, which of the main part's allowed orders it picks is only tested.
- **The price of the rules** is just how much later people would leave in all than under the suggestion without rules. With no rules it's zero.
- **The totals** add up, over the attendees, the minutes that each marked as nice to hear, those marked as useless, and those of both kinds that they sit through before leaving in each order. What the suggestion saves is just how much sooner people would leave in all. Each item's counts of marks are right, and so are each person's needed and unmarked items.
- **The first screen** lists each meeting that you attend once, and no others, with your own row of its report.
- **Disabled accounts.** Attendees, and nobody else, are told just which of them have disabled accounts.
- **Outsiders.** A meeting's marks, agenda and placement rules make no difference to what any of the seven queries about meetings sends someone who isn't in it, even in a refusal (src/privacy.stet).

These are proved of particular changes:
- **Setting a mark** is accepted just when you attend and the item is on the agenda, or was merged into one that is, under the name that you saw, however that's spelled. An accepted mark is saved or cleared as you chose. After “Needed” or a clearing, you need whichever item now covers it. If the item is still listed and your screen was up to date with its merges, the mark then counts, for all that the item covers. If your screen wasn't, what you'd said of the newly merged items stands. For an item that has itself been merged, that the mark reaches just what it had covered on your screen is only tested, and the server takes the page's word for how many items that was. Your marks for other items, and everyone else's, stay as they were. You're sent your marks as they're saved, and which of them a rename or a merge has stopped from counting.
- **Adopting** is accepted just when the chair sends the suggestion as it now stands, and **reordering** just when they began from the current order, name each item once and break no placement rule. Both save the order that was asked for, with every item once and its rules unchanged.
- **Adding or editing an item** leaves the other items as they were. A new item goes at the end of the main part, and never takes an agenda past 50. An edited one keeps its rules, and its record of what was merged into it. No change to an agenda touches marks, attendees or another meeting.
- **Removing an item** gives its “after” rules to the items that had to come after it, and otherwise leaves the rest as they were.
- **Merging** never changes how long the meeting takes, or the order, names and parts of the items that remain, and a refused merge changes nothing. The kept item gets the minutes of both, and takes the merged one's place in every “after” rule except one between the two. It's accepted just when the chair names two different items, both have the names and minutes that the chair saw, the kept one's name is visible, they come to at most 240 minutes, and the resulting rules fit the order.
- **A merge keeps every need that's already saved.** Straight after it, you need the kept item just if you needed, or hadn't marked, either of the two. Your mark for it carries on, unless that would let you miss the merged item when you needed it or hadn't marked it. Your next mark for the kept item is for both. That the page says so is only tested.
- **Changing an item's part** puts it in the last place that breaks no rule, with the others in their order. The chair is refused only if there's no such place, or the item has gone.
- **Adding or dropping an “after” rule** changes only that rule, and moves nothing. The chair can add one just when the other item is earlier, and can drop one from any item.
- **No change to a placement rule** alters anyone's marks, or an item's name or minutes, and whether someone needs an item doesn't depend on its rules.
- **Changing a meeting's name or time, renewing its link and handing over** change nothing else, and leave its agenda, attendees and marks alone. That renewing really ends the old link is only tested. The chair can hand over to just those attendees whose accounts aren't disabled.
- **Leaving and removing** take out just that person, and keep every agenda and mark.
- **Setting up or deleting a meeting** touches no other. Setting one up is accepted just when its name is visible and you're in fewer than 100.
- **Joining** is accepted just when you have the meeting's current link, its chair's account isn't disabled, and you're either in it already or in fewer than 100 meetings. Seeing its invitation takes the first two as well. The Attendees tab's query gives that link to the chair alone.

These are proved of every change, including any that's added later:
- No call changes anyone's saved marks but the caller's, or does so in a meeting that they don't attend. The one exception is that marks go when their meeting is deleted.
- Only the chair changes a meeting or its agenda, or removes someone else from it. Nobody is put in a meeting by another person.
- Only joining by a link, or setting a meeting up, makes a new record of attendance. That doesn't stop later code from copying one.
- Nobody joins a meeting while its chair's account is disabled, and the chair is never handed to a disabled account.
- Nobody is taken past 100 meetings, and someone who is already past it gains none.
- No item, meeting or person is given a name that's all spacing and invisible characters. Which characters those are is only tested.
- Marks are saved as private to their own meeting.

**Where the proofs stop.**
- Several of them assume that the saved agenda passes the checks in the next section, such as that no two items share an id.
- “Accepted” means that the change's own code doesn't refuse it. Those checks run afterward and could still refuse it, with “Something went wrong.” That a valid change passes them all is only tested.
- They cover calls that return, and not one that panics.
- They end at the server's reply, so they say nothing of the page, or of how long a reply takes.
- For the list of disabled accounts, the lines that fetch the saved rows and accounts are only tested.
- They trust Stet's store, and sign-in to say who is calling.

## What's checked on every change
A change is refused unless no two items in an agenda share an id, counting those that were merged, its current order keeps every placement rule, each “after” rule names another of its items and isn't repeated, a meeting's chair attends it, and a deleted meeting leaves no attendees or marks. A new release checks those of the rows that it starts with, too. Removing someone has to change the invitation link.

## What's only tested
- How calls combine, as when marks outlast someone's leaving, and that a new item never gets a removed one's id and marks. src/trials.tests compares the server with a plain model, on generated histories of two meetings.
- That a mark gives the same result whether it arrives before or after any merges. The model takes the mark first, and the server takes it last.
- That the main part goes group by group, with the best rate first and ties as NOTES.md says. src/groups.tests has cases that were worked out by hand, and the model works out groups in another way.
- The wording of a refusal, including which pair it names, and which merged items are named beside a mark that has stopped counting.
- That marks and agendas last through races and restarts.
- That valid changes other than setting up, joining, handing over, marking, adopting, reordering, merging and changing a rule are accepted, and that an edit saves what was typed.
- People's names and the numbering of namesakes, the list on the Attendees tab, the order of the first screen, and that no two items share a name.
- That names are the same just when they differ only in case, spacing, invisible characters and the dot of an i. Letters that look alike in different alphabets count as different.
- That outsiders can't tell who attends or learn anything from a refused change, and that a reply gives "useless" and "nice to hear" only as counts. Those can still give someone away, as NOTES.md says. The compiler does check that saved marks are only opened on an attendee's behalf.
- That no name turns the words around it, on the page, in a refusal or in a copied agenda. src/direction.tests opens the screens with names that try to.
- Accounts, and everything on the page, including the “Also covers” labels, the reader's badge and turning minutes into clock times.

The suggested order isn't always the one that saves the most time. The page says when it's worse than the current one.

## Reading the code
Start with src/schedule.stet, which has the arithmetic. src/placement.stet has the placement rules, src/groups.stet orders the main part under them, and src/merging.stet makes one item of two. src/state.stet has the saved data and its rules, and src/access.stet says who may see and do what. The claims stand at the top of each query and mutation, and src/promises.stet defines their terms. The page is in site/src, where meeting_screen.stet leads to most of it.

The page uses Stet's look, data tables, sortable list, multi-select, menus, tabs, dialogs, toasts, tooltips, avatars and icons. The timelines are drawn by hand, since there's no part for charts.

## Putting it online
Stet's pages are experimental, and `stet doc KNOWN.pages` lists their known bugs.

For a hosting service, run `stet release --verify --target x86_64-linux-gnu` and then `stet deploy docker`, which adds a Dockerfile and out/backup. Ship everything in out/, and give it these settings. `stet doc DEPLOY BACKUPS` has the rest.
- HOST=0.0.0.0 serves other machines, and PORT is 8080 by default. HOSTS lists the names that people call it by, separated by commas, such as notes.example.com or a router's nas.lan or nas.fritz.box. The server refuses any other, apart from an address or a local name such as localhost.
- STET_BEHIND_PROXY=https says that a proxy in front of it handles TLS. With no proxy, as on a local network, set it to `none`. Passwords and cookies then travel unencrypted.
- DATA is the folder that it saves in, which has to be on a disk that lasts. After the first start, set DATA_THERE=1, so that it won't start empty if that disk is missing. Back it up with `out/backup --from FOLDER --to NEW_FOLDER`, and never with cp.
- ADMIN_EMAIL and ADMIN_PASSWORD add an admin. Use an address that's yours, since its mail can reset the password. If no admin can sign in, a new address adds another.
- SMTP is the mail relay's HOST:PORT, and SMTP_LOGIN is user:password@HOST if it needs a login. MAIL_FROM is the sender's address, and SITE_URL is where a mail's links lead.
