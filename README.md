# Was It Worth Attending

This web app helps a team spend less time in a weekly meeting. The chair lists the meeting's standing items, and each attendee marks every item as needed, nice to hear or useless. The app adds up the minutes that people spend on items they don't need. It suggests an order that puts the most needed items per minute first, and shows when each person could leave under the current order and the suggested one.

The chair can also give items *placement rules*, which the suggestion keeps. An item is in the opening, the main part or the closing, and can have to come after other items. If two items belong together, the chair can *merge* one into the other.

## Try it
You need Stet, and Node 22.15 or later. Start the server from this folder, and leave it running:

    stet run

It serves http://127.0.0.1:8080, and saves its data in data/. It prints mail instead of sending it.

1. **Create Ann's account.** Open that address, and press Create an account. Enter `ann@example.com`, the name `Ann` and the password `leave-on-time`, and press Join. The terminal prints a code under “Your code to join”. Enter it, and press Join again.
2. **Set up a meeting.** Press New meeting. Call it `Team sync`, have it start every Monday at 10:00 AM, and press Create meeting. Then add the three items in the table below, in that order.
3. **Create Bo's account, and join.** On the Attendees tab, press Copy link. Open the link in a private window, so that Ann stays signed in. Create an account there in the same way, for `bo@example.com` and `Bo`, and press Join this meeting.
4. **Mark the items.** In each window, go to Your marks, and press that person's marks:

   | Item | Minutes | Ann's mark | Bo's mark |
   |-|-|-|-|
   | Metrics | 20 | Needed | Useless |
   | Hiring | 15 | Useless | Nice to hear |
   | Release | 10 | Needed | Needed |

5. **Read the leaving times.** Open the Leaving times tab. Both people need Release, which is last, so both have to stay to the end. The suggested order is Release, Metrics, Hiring, and the page says that it “would save 50 min of people's time a week”.

   | Attendee | Current order | Suggested order | Change |
   |-|-|-|-|
   | Bo | 10:45 AM | 10:10 AM | 35 min sooner |
   | Ann | 10:45 AM | 10:30 AM | 15 min sooner |

6. **Adopt the suggestion.** In Ann's window, press Use the suggested order. Under the current order, Bo can now leave at 10:10 AM, and Ann at 10:30 AM.

Your browser's language decides how times are written. The suggested order isn't always the one that saves the most time, and the page warns you when it's worse than the current one.

## What's proved
Stet's prover checks these statements about the server for every possible input.

**The times and figures are right.**
- In either order, you leave just as the last item that you need ends. You need an item unless you've marked it as nice to hear or useless, under the name that it has now, and have said as much of everything that was merged into it.
- The results list each attendee once. Their totals, their counts of marks and the time that the placement rules cost all follow from the saved marks. The first screen lists just your meetings, with the same times.
- The suggestion has every item once, and keeps every placement rule. If there are none, it puts the most needed per minute first, and items that tie keep their order.

**Your marks are yours.**
- Nobody else can change your marks, except by deleting the meeting, and you can only change them while you attend it.
- A mark that's accepted is saved as you chose it, and you're told just which of your marks have stopped counting.
- Straight after a merge, you need the kept item just if you needed either of the two. A merge makes no difference to whether a mark is accepted, so if your “Needed” arrives just after its item was merged, you need the kept item.

**Changes do what was asked.**
- The chair can adopt just the suggestion as it now stands. Adopting and reordering save the order that was asked for, with every item once.
- Adding or editing an item leaves the other items as they were. Removing one passes its “after” rules on. Changing a placement rule alters no item's name or minutes.
- A merge never changes how long the meeting takes, or the order of the items that remain. A refused merge changes nothing.
- No change to an agenda touches anyone's marks, who attends, or another meeting. Leaving, or being removed, takes out just that person.
- No item, meeting or person is given a name that has only spacing and invisible characters.

**Only the right people get in.**
- Only the chair can change a meeting or its agenda, or remove someone else. The chair is never handed to a disabled account.
- Nobody is put in a meeting by someone else. Joining takes the meeting's current link, and is refused while its chair's account is disabled. Nobody is taken past 100 meetings.
- A meeting's agenda and marks make no difference to what an outsider is sent when they ask about meetings, even in a refusal.

### Where the proofs stop
- Some rules aren't proved, but are checked on every change, which is refused if it breaks one. No two items share an id, even merged ones. The current order keeps the placement rules, and each “after” rule names another item, once. The chair attends, a deleted meeting leaves nothing behind, and removing someone changes the link. Several proofs assume that the saved agenda has passed those checks.
- Where a change is proved to be accepted, those checks could still refuse it, with “Something went wrong.”
- The proofs end at the server's reply. They say nothing about the page, how long a reply takes, or a call that panics.
- They trust Stet's store, and trust sign-in to say who is calling.

## What's only tested
- Accounts and everything on the page are only tested. That includes turning minutes into clock times, the wording of refusals, and that no name can pass for yours or turn the words around it.
- Tests alone show which names count as the same or as invisible, that no two items are given the same name, and how namesakes are numbered.
- When there are placement rules, only tests show which of the allowed orders is suggested.
- How calls combine is tested by playing generated histories on the server and on a plain model. That shows, for example, that a mark gives the same result whether it arrives before or after a merge, and that a new item never gets a removed one's marks. Other tests cover races and restarts.
- It's only tested that every valid change is accepted, that an edit saves what was typed, and that renewing a link ends the old one.
- It's only tested that outsiders can't tell who attends or learn anything from a refused change, and that attendees get “nice to hear” and “useless” only as counts.
- So are the list on the Attendees tab, fetching the accounts that it labels as disabled, the order of the first screen, and which merged items are named beside a mark that has stopped counting.

## Limits
- An agenda has up to 50 items, each of 1 to 240 minutes. The name of a meeting or an item has up to 80 characters, and a person's has up to 100.
- Two names are the same if they differ only in case, spacing or invisible characters. Splitting a word or joining two makes a different name, and so does an accent. But a name's language can't be known, so I, i, İ and ı are one letter. That makes “Sınır” and “Sinir” one name, as “Maße” and “Masse” are, and so are two that differ only by England's or Scotland's flag. Names that only look alike, such as “Bo” with a Latin o and with a Cyrillic one, are different.
- A name that only looks blank, such as U+2800 or U+FFFC, is accepted.
- People can't change their names. A name can have any words in it, such as “(you)”, so go by the “you” badge to find your own.
- A person can be in up to 100 meetings. There's no limit on accounts, or on a meeting's attendees, so enough accounts could still fill the server. For a public site, make joining by invitation only, by setting `anyone_may_join` to false in share/joining.stet.
- Staff can invite members and disable them. Admins also give roles, and can demote or disable each other. Neither can name a new chair, so a chair should hand over before their account is disabled. Otherwise nobody can change or join their meeting until it's enabled again.
- There's no limit on merges. An item remembers all that were merged into it until it's removed, which makes replies larger and slower. With 101 attendees, a meeting's results take about 5 ms after 49 merges, and 270 ms after 2,400.
- When a mark arrives for a merged item, the server takes the page's word for how many items that one covered. A false number can only change more of the sender's own marks, within the kept item.
- Once placement rules or merges have been saved, a release from before them won't start on that data unless it's told to drop them (`stet doc STORE-MIGRATIONS.back`).

## Working on it

    stet run --watch    # serves it at http://127.0.0.1:8081, and follows your edits
    stet prove          # proves the claims
    stet test           # runs the tests, a few of them in Chromium; --scripts also opens the built server there
    stet accept         # records the saved types, after they change

NOTES.md has the rules. Start reading at src/counting.stet, which says which marks count, and src/schedule.stet, which has the arithmetic. src/state.stet has the saved data, and src/access.stet says who may see and do what. The claims stand at the top of each query and mutation, and src/promises.stet defines their terms. The page is in site/src, where meeting_screen.stet leads to most of it. It uses Stet's own parts, except for the timelines, since there's no part for charts.

## Putting it online
Stet's pages are experimental, and `stet doc KNOWN.pages` lists their known bugs.

For a hosting service, run `stet release --verify --target x86_64-linux-gnu` and then `stet deploy docker`, which adds a Dockerfile and out/backup. Ship everything in out/, and give it these settings. `stet doc DEPLOY BACKUPS` has the rest.
- HOST=0.0.0.0 serves other machines, and PORT is 8080 by default. HOSTS lists the names that people call it by, separated by commas, such as notes.example.com or a router's nas.lan or nas.fritz.box. The server refuses any other, apart from an address or a local name such as localhost.
- STET_BEHIND_PROXY=https says that a proxy in front of it handles TLS. With no proxy, as on a local network, set it to `none`. Passwords and cookies then travel unencrypted.
- DATA is the folder that it saves in, which has to be on a disk that lasts. After the first start, set DATA_THERE=1, so that it won't start empty if that disk is missing. Back it up with `out/backup --from FOLDER --to NEW_FOLDER`, and never with cp.
- ADMIN_EMAIL and ADMIN_PASSWORD add an admin. Use an address that's yours, since its mail can reset the password. If no admin can sign in, a new address adds another.
- SMTP is the mail relay's HOST:PORT, and SMTP_LOGIN is user:password@HOST if it needs a login. MAIL_FROM is the sender's address, and SITE_URL is where a mail's links lead. Nobody can join a built server until SMTP is set, and SMTP=log prints the mail.
