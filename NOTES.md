# Notes

There are no open questions about the spec. README.md has the limits, and says when two names are the same.

## Rules that always hold
Who may see and do what:

1. A visitor can only sign in, create an account or reset a password. Anyone who is signed in can set up a meeting, and is then its chair. Staff and admins look after accounts, which gives them no way into a meeting.
2. Nobody outside a meeting sees its agenda, its placement rules, its attendees or their marks. Its invitation link shows just its name, time, chair and size.
3. An attendee sees the agenda, its rules, the attendees, the totals, everyone's leaving times, and which items each person needs or hasn't marked. They don't see email addresses, and see others' “Nice to hear” and “Useless” only as two counts. Those can still give someone away, and the page says so.
4. Only the chair can change or delete a meeting, change its agenda or placement rules, see or renew its link, remove someone else, or hand over. The chair always attends, and is never handed to a disabled account.
5. People join by themselves, with the meeting's current link, and can leave. Removing someone renews the link, so they can't get back in with it. Nobody joins, or sees the invitation, while the chair's account is disabled.
6. Setting up or joining never takes anyone past 100 meetings, counting those that they chair.
7. A deleted meeting leaves no attendees or marks behind.

Marks and leaving times:

8. Only you can change your marks, and only while you attend. Not even the chair can, though marks go with an item or a meeting that's deleted, and can stop counting under rules 10 and 11.
9. In either order, you leave just as the last item that you need ends, and can skip the meeting if there's none. You need an item unless you have a “Nice to hear” or “Useless” for it that counts.
10. Your mark only counts while its item has the same name as when you marked it. After a rename, even to mend a typo, it waits until you confirm it or the old name is put back.
11. A merge never makes you miss an item that you need, whether your mark reaches the server before it or after.
    - You need the kept item just if you needed either of the two, until you mark it again. So its marks carry on, but your “Nice to hear” or “Useless” is held back if you needed the merged item, even if you had left the meeting. Your marks tells you why, and you can confirm it.
    - A mark is for all that its item covered on your screen, and wherever you can mark an item, you can see all of that.
    - A mark or a clearing from a screen that hadn't shown a merge counts as given just before it, even after further merges. So a late “Needed” or clearing for the merged item also holds back a newer “Nice to hear” or “Useless” for the kept one.

The agenda:

12. The current and suggested orders both have every item once, and keep every placement rule: the opening, the main part and the closing run in that order, and an item is later than each that it has to come after. With no rules, the suggestion has the most needed per minute first, and no price.
13. A placement rule never changes anyone's marks, or which items they need.
14. A merge never changes how long the meeting takes, or the order of the items that remain. A refused one changes nothing.
15. No two items in an agenda share an id, even merged ones, so a mark is only ever for one item.

Names:

16. No item, meeting or person is given a name that has nothing but spacing and invisible characters.
17. No name can pass for yours.
18. No name changes how a leaving time, or any other words around it, read on the page or in a copied agenda.

## Other rules
Marking:
- Marks stand from week to week, and the chair marks like anyone else. Pressing a chosen mark again clears it.
- A mark shows as soon as it's pressed. If it makes an item needed, the leaving times beside it say “Updating” until it's saved or given up on.
- A mark is refused if its item has been renamed or removed since it was shown. For a merged item, that means renamed before the merge, or removed with the item that covers it.
- The marks of someone who leaves or is removed stop counting, and count again if they rejoin.

Figures:
- Totals are in person-minutes a week: ten minutes that three people don't need count as thirty.
- Times are on the meeting's own clock, and aren't converted between time zones. One that's past midnight says so.
- The rules' price is how much later people would leave in all under the suggestion than under the one that the current order would get with no rules. It only shows if it's above zero.

Ordering:
- The suggestion leaves the opening and the closing in their current order. In the main part, an item's group is itself and the unplaced main items that it has to come after, directly or through others. The group with the most needs per minute goes next, in its current order. Of groups that tie, the one whose own item is now earliest goes first.
- If the suggestion or a placement rule has changed since the chair saw it, adopting is refused, and they're told.
- A new item goes at the end of the main part. One that changes part goes as late in its new part as the rules allow, and the others keep their order. Choosing the part that it's already in moves nothing.
- An item can only be made to come after one that's now earlier, in any part. A removed item gets the same refusal as a later one. Adding or dropping such a rule moves nothing, and repeating either is harmless.
- A change of part, a reordering, an Undo or a merge is refused if the order would break a rule. The message names the first item that would be too early, and the first after it that it has to follow. Dragging never changes an item's part.
- Placement rules last through renaming, new minutes, adopting and handing over. When an item is removed, each that was labeled as after it takes over its “After” rules, but not its part.

Merging:
- The chair can merge an item into any other on its agenda, with no Undo. The kept item has its own name, part and place, and the minutes and “After” rules of both. Whatever came after the merged item comes after the kept one, and a rule between the two goes. The merged item's name is free again.
- A merge is refused if it's of an item with itself, if the two come to over 240 minutes, or if either has been removed, renamed or given new minutes since the chair was asked. Changing a rule meanwhile doesn't stop it.
- On Your marks and in both running orders, an item says “Also covers” with all that was merged into it, directly or through others, as it was then called. A copied agenda leaves that out, as it does the placement rules.

Attending:
- Leaving doesn't renew the link. To keep out someone who has already left, the chair has to renew it, which ends the old one for everyone.
- While a chair's account is disabled, their link gets the same answer as an old one, even for someone who attends. It works again if the account is enabled. Attendees can still mark, read and leave, and the meeting's screen tells them that it can't be changed or joined.
- The Attendees tab says “Account disabled” beside each such person. They count in the figures until the chair removes them. Handing over to them is refused with “That person's account is disabled.”
- Someone who is in 100 meetings can still follow the link of one that they're in, and be made its chair. Someone who is already in more keeps them all, and can add none until they're in fewer than 100.

Names:
- No two items on an agenda can be given the same name. Changing an item to another spelling of the same name isn't a rename, and nor is changing its minutes.
- Attendees who have the same name are numbered, as “Bo 1” and “Bo 2”, in the order that they made their accounts. The numbers can change when one of them joins or leaves.
- Your own name has a “you” badge in the table of leaving times, in both running orders and on the Attendees tab. The first screen uses it for a meeting that you chair. A copied agenda marks nobody.
- A name is saved as it was typed, and shown on one line, without any characters that force a direction. An edit form leaves those out too, so saving it drops them. A name in a script such as Hebrew still runs from right to left, and has an invisible character on each side of it in a copied agenda.
- A name that shows as nothing gets the message that an empty one does. One that an older release saved stays, but editing that item or meeting, even just its minutes or time, takes a proper name, and so does merging another item into it. Changing such an item's placement rules doesn't, and nor does merging it into another.
- If an older release saved two item names that now count as the same, both stay, with their marks. Editing either, even just its minutes, takes a distinct name. One can still be merged into the other.
