# Notes

## Rules that always hold
Who may see and do what:
- A visitor can only sign in, create an account or reset a password.
- Anyone who is signed in can set up a meeting, within rule 14, and is then its chair.
- Someone who has a meeting's invitation link sees its name, time, chair and size, and can join it, within rules 13 and 14.
- An attendee sees the meeting's agenda, placement rules, attendees, totals and leaving times. They mark items for themselves, and can leave the meeting.
- The chair is an attendee who also edits the meeting and its agenda, sees and renews its link, removes attendees, hands over the chair, and deletes the meeting.
- Staff and admins look after accounts. That gives them no way into a meeting, and they can't name a new chair.

What's never broken:
1. Only you can change your marks, and only while you attend the meeting. Not even the chair can, though marks go with an item or a meeting that the chair deletes, and wait to be confirmed after a rename, or a merge under rule 21.
2. Your leaving time never comes before the end of an item that you need, in either order.
3. Your mark counts just while the item has the name that you marked, apart from case, spacing and invisible characters, and rule 21 isn't holding it back. Any other item is treated as one that you need.
4. You aren't kept past the last item that you need.
5. The current and suggested orders both have every item once, and keep every placement rule: the opening, the main part and the closing run in that order, and an item is later than each that it has to come after.
6. Only the chair can change a meeting, its agenda or its placement rules.
7. Nobody is put in a meeting by someone else, and only the chair can remove another person.
8. A meeting's chair always attends it.
9. Someone who was removed can't get back in with the link that they had.
10. Nobody outside a meeting sees its agenda, its placement rules, its attendees or their marks.
11. A deleted meeting leaves no attendees or marks behind.
12. No two items in an agenda share an id, so a mark is only ever for one item.
13. Nobody joins a meeting, or sees its invitation, while its chair's account is disabled.
14. Setting up or joining never takes anyone past 100 meetings, counting those that they chair.
15. No item, meeting or person is given a name that has nothing but spacing and invisible characters.
16. With no placement rules, the suggestion has the most needed per minute first, and no price.
17. A placement rule never changes anyone's marks, or which items they need.
18. The chair is never handed to a disabled account.
19. A merge never changes how long the meeting takes, or the order of the items that remain.
20. A refused merge changes nothing.
21. After a merge, you need the kept item just if you needed either of the two, until you mark it again.
22. Wherever you can mark an item, you can see all that your mark will cover.
23. If you say that you need an item, a merge doesn't make you miss it, whichever reaches the server first.
24. No name can pass for yours.
25. No name changes how a leaving time, or any other words around it, read on the page or in a copied agenda.

## Other rules
- Marks stand from week to week, until their owner changes them. Pressing a chosen mark again clears it.
- A mark shows as soon as it's pressed. If it makes an item needed, the leaving times beside it say “Updating” until it's saved or given up on.
- The suggestion leaves the opening and the closing in their current order. In the main part, an item's group is itself and the unplaced main items that it has to come after, directly or through others. The group with the most needs per minute goes next, in its current order. Of groups that tie, the one whose own item is now earliest goes first.
- A new item goes at the end of the main part. One that changes part goes as late in its new part as the rules allow, and the others keep their order. Choosing the part that it's already in moves nothing.
- An item can only be made to come after one that's now earlier, in any part. A removed item gets the same refusal as a later one. Adding or dropping such a rule moves nothing, and repeating either is harmless.
- A change of part, a reordering or an Undo that would break a rule is refused. The message names the first item that would be too early, and the first after it that it has to follow. Dragging never changes an item's part.
- Placement rules last through renaming, new minutes, adopting and handing over. When an item is removed, each that was labeled as after it takes over its “After” rules, but not its part.
- The chair can merge an item into any other on its agenda, with no Undo. The kept item has its own name, part and place, and the minutes and “After” rules of both. Whatever came after the merged item comes after the kept one, and a rule between the two goes. The merged item's name is free again.
- A merge is refused if it's of an item with itself, if the two come to over 240 minutes, or if either has been removed, renamed or given new minutes since the chair was asked. Respelling a name or changing a rule meanwhile doesn't stop it.
- A merge moves nothing, so it's refused if the rules that it passes on wouldn't fit the current order. The message names the pair, as for a reordering.
- On Your marks and in both running orders, an item says “Also covers” with all that was merged into it, directly or through others, as it was then called. A copied agenda leaves that out, as it does the placement rules.
- The kept item's marks carry on. But “Nice to hear” or “Useless” stops counting for someone who needed the merged item or hadn't marked it, even if they had left the meeting. Your marks tells them why, and they can keep the mark. A mark that's given after a merge is for all that the item covers, and one from a screen that hadn't shown the merge counts as given before it.
- A mark or a clearing that arrives for a merged item counts as if it had arrived just before the merge, even after further merges. It's refused if the item had been renamed by then, if the item that covers it has been removed, or if its sender doesn't attend when it arrives. A late “Needed” or clearing holds back a “Nice to hear” or “Useless” that the kept item was given meanwhile, until that's confirmed.
- The rules' price is how much later people would leave in all under the suggestion than under the one that the current order would get with no rules. It only shows if it's above zero.
- Someone who needs nothing is told that they can skip the meeting.
- Totals are in person-minutes a week: ten minutes that three people don't need count as thirty.
- When an item is renamed, each mark for it stops counting until its owner confirms it or the old name is put back. Mending a typo is a rename. Changing only its minutes isn't, and nor is a change between two names that one agenda would refuse as the same. A mark that's sent for a name that the item no longer has is refused, and one for another spelling of its name is accepted.
- The marks of someone who leaves or is removed stop counting, and count again if they rejoin.
- Attendees whose names read alike are numbered, as “Bo 1” and “Bo 2”, in the order that they made their accounts. The numbers can change when one of them joins or leaves.
- Your own name has a “you” badge in the table of leaving times, in both running orders and on the Attendees tab. The first screen uses it for a meeting that you chair. No name is refused for looking like it, and a copied agenda marks nobody.
- Removing someone renews the invitation link, so the old one stops working for everyone.
- While a chair's account is disabled, their meeting's link gets the same answer as an old one, even for someone who attends. It works again if the account is enabled. Attendees can still mark, read and leave, and the meeting's screen tells them that it can't be changed or joined.
- The Attendees tab says “Account disabled” beside each such person. They count in the figures until the chair removes them. Handing over to them is refused with “That person's account is disabled.”
- Someone who is in 100 meetings can still follow the link of one that they're in, and be made its chair. Someone who is already in more keeps them all, and can add none until they're in fewer than 100.
- The chair can adopt only the suggestion that they were shown. If it or a placement rule has changed since, they're told.
- Times are on the meeting's own clock, and aren't converted between time zones. One that's past midnight says so.
- An agenda has up to 50 items, each of 1 to 240 minutes. Names of meetings and items have up to 80 characters, and no two items in a meeting can be given the same one. Case, spacing and invisible characters don't make a name different, but splitting a word or joining two does.
- I, i, İ and ı are the same letter whenever names are compared. Other accents make a difference.
- A saved agenda with two names that now count as the same keeps both, with their marks. Editing either, even just its minutes, takes a distinct name. One can still be merged into the other.
- A name is saved as it was typed, and shown on one line, without any characters that force a direction. An edit form leaves those out too, so saving it drops them. A name in a script such as Hebrew still runs from right to left, and has an invisible character on each side of it in a copied agenda.
- A name that shows as nothing gets the message that an empty one does. One that's already saved stays, but editing that item or meeting, even just its minutes or time, takes a proper name, and so does merging another item into it. Changing such an item's placement rules doesn't, and nor does merging it into another.

Settled by the owner:
- The brief's order is always suggested, with a warning when it costs time.
- Everyone in a meeting sees everyone's leaving times, and which items each person needs or hasn't marked. “Nice to hear” and “useless” are shown as two separate counts. Comparing those before and after someone marks an item shows which they chose, and the page warns that people may work it out.
- “Nice to hear” isn't needed, so it keeps nobody in the room. The chair marks like anyone else.
- Attendees don't see each other's email addresses, and namesakes are numbered.
- Leaving a meeting doesn't renew its link. To keep out someone who has already left, the chair has to renew it.
- A mark doesn't carry on through a merge for someone who needed the merged item or hadn't marked it (rule 21). The other rules about merging stand too.
- Merges are unlimited, nobody replaces a disabled chair, and people can't change their names.
- Names that only look blank or alike are accepted, and names that differ only by England's or Scotland's flag are the same.
