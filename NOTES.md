# Notes

## Open questions
- **Should the app suggest an order that's worse than the current one?** "Most needed per minute first" is a rule of thumb, and can keep people longer in all. The app always suggests that order, as the brief says, and warns when it would cost time.
- **Who may see whose marks?** The brief doesn't say. Everyone in a meeting sees everyone's leaving times, and which items each person needs or hasn't marked. "Nice to hear" and "useless" are shown only as counts. That's tact and not anonymity. Anyone who compares the figures before and after you mark an item can tell which you chose, and the page warns that people may work it out. Showing only their sum would hide it.
- **Does "nice to hear" count as not needed?** Here it does. It keeps nobody in the room, and its minutes are in the totals, where they're also shown apart from the useless ones.
- **Does the chair have to stay to the end?** Here the chair marks items like anyone else. One who has to stay marks them all as needed.
- **Should fixing a typo in an item's name keep its marks counting?** Here it doesn't, since the app can't tell a typo from “Parking” becoming “Pay”. Each person confirms their mark with one press. Letting the chair say “same subject” would save that press, but would let a chair decide what others can miss.
- **What should disabling an account do to its meetings?** Here nothing, so the person counts in the totals until a chair removes them. If they were the chair, nobody can edit the meeting, renew its link or remove anyone, and they can get back in with that link and a new account. So a chair should hand over first. The alternative is to let an admin name a new chair, which gives admins a say in meetings.
- **Should attendees see each other's email addresses?** Here they see only names, which people choose for themselves and can't change. Namesakes are numbered, but nothing tells the chair which is an impostor.
- **Should there be a limit on meetings or attendees?** There's none, and anyone can create an account. So a script can make tens of thousands of meetings in seconds, and enough of them would fill the server's memory and stop everyone's saves. A public site would want a cap, or joining by invitation only.

## Rules that always hold
Who may see and do what:
- A visitor can only sign in, create an account or reset a password.
- Anyone who is signed in can set up a meeting, and is then its chair.
- Someone who has a meeting's invitation link sees its name, time, chair and size, and can join it.
- An attendee sees the meeting's agenda, attendees, totals and leaving times. They mark items for themselves, and can leave the meeting.
- The chair is an attendee who also edits the meeting and its agenda, sees and renews its link, removes attendees, hands over the chair, and deletes the meeting.
- Staff and admins look after accounts. That gives them no way into a meeting.

What's never broken:
1. Only you can change your marks, and only while you attend the meeting. Not even the chair can, though marks go with an item or a meeting that the chair deletes, and wait to be confirmed after a rename.
2. Your leaving time never comes before the end of an item that you need, in either order.
3. An item that you haven't marked under its present name is treated as one that you need.
4. You aren't kept past the last item that you need.
5. The suggested order has every item once, with the most needed per minute first.
6. Only the chair can change a meeting or its agenda.
7. Nobody is put in a meeting by someone else, and only the chair can remove another person.
8. A meeting's chair always attends it.
9. Someone who was removed can't get back in with the link that they had.
10. Nobody outside a meeting sees its agenda, its attendees or their marks.
11. A deleted meeting leaves no attendees or marks behind.
12. No two items in an agenda share an id, so a mark is only ever for one item.

## Other rules
- Marks stand from week to week, until their owner changes them. Pressing a chosen mark again clears it.
- A mark shows as soon as it's pressed. If it makes an item needed, the leaving times beside it say “Updating” until it's saved or given up on.
- Items that are equally needed per minute keep their current order.
- Someone who needs nothing is told that they can skip the meeting.
- Totals are in person-minutes a week: ten minutes that three people don't need count as thirty.
- When an item is renamed, each mark for it stops counting until its owner confirms it or the old name is put back. Changing only its minutes leaves them counting. A mark that's sent for a name that the item no longer has is refused.
- The marks of someone who leaves or is removed stop counting, and count again if they rejoin.
- Attendees whose names read alike are numbered, as “Bo 1” and “Bo 2”, in the order that they made their accounts. The numbers can change when one of them joins or leaves.
- Removing someone renews the invitation link, so the old one stops working for everyone. Leaving doesn't, so to keep out someone who has already left, the chair has to renew it.
- The chair can adopt only the suggestion that they were shown. If it has changed since, they're told.
- Times are on the meeting's own clock, and aren't converted between time zones. One that's past midnight says so.
- An agenda has up to 50 items, each of 1 to 240 minutes. Names of meetings and items have up to 80 characters, and no two items in a meeting can be given the same one. Case, spacing and invisible characters don't make a name different.
