# Reviews

Each bug and question below has since been fixed, or settled by the owner (NOTES.md).

## 2027-01-08, at d7399b3, a second look
This looked where the review below didn't. It found three more bugs, all narrow and all about names. None loses data or makes the server give a leaving time that's too early. The code hasn't changed, so the bugs and questions below are still open too.

The cases start from the ticket's Sales meeting, without Ed or any placement rules, and were seen on the built server in Chromium.

### What was tried
- **Open pages:** six tabs followed 518 random changes, and matched freshly loaded ones in all 660 comparisons. Also editing, dragging, removing and deleting while the same thing changed elsewhere, typing ahead on a slow connection, odd minutes and start times, three time zones, and a session that ended with a mark unsent.
- **Size:** 300 scripted attendees each followed a 50-item meeting and marked every 3 s, and the slowest save took 56 ms. Scrolling the table on a phone reaches all 301 rows. The longest names fit a 320-pixel screen. An agenda of 50 items with 1,176 “after” rules can be adopted and undone.
- **Accounts:** staff acting on an admin, withdrawn and repeated invitations, a reset link for a disabled account, two admins disabling each other at once, a join replayed after removal, a call from another site, and the open tab of someone who is removed or disabled.
- **Running it:** upgrading data from 9c1509a and cd47de2 kept everyone's leaving times, and going back after a merge is refused. Plain HTTP under a local name works, and so does a linked data folder. If that folder is replaced while in use, a mark is refused and isn't silently lost.

### Bugs
1. **An attendee can make their leaving time pass for someone else's own.** It takes a deliberately chosen name.
   - Input: someone with the link creates an account called “Bo (you)”, joins, and marks every item as useless. Bo opens Leaving times.
   - Right answer: Bo can tell which row is his, and it says 10:35 and 10:40. README.md says that only your own row is marked as you, and NOTES.md that names which read alike are numbered.
   - What it did: the table has two rows called “Bo (you)”, with the same style and no numbers. The top one says “Can skip it”, and both running orders begin “Bo (you) can skip the meeting”, though Bo needs Figures and Discounts. His real lines there say only “Bo”. Your marks isn't affected.
2. **Changing the capitals of a Turkish name counts as renaming it.** This one takes only ordinary typing.
   - Input: Figures is called “Satış” (sales), and Di has marked it as useless under that name. Ann edits it to “SATIŞ”, and then adds an item called “Satış”. Changing “İşe alım” (hiring) to “işe alım” does the same.
   - Right answer: Di's mark still counts, so she leaves at 10:15, and the second item is refused. Rule 3 says that case doesn't matter, and the edit form itself says “Changing its capitals or removing extra spaces isn't renaming it.”
   - What it did: Di's mark stops counting, she's told “This was “Satış” when you marked it “Useless””, and her leaving time becomes 10:30. The agenda then accepts “Satış” beside “SATIŞ”.
3. **One person's name can turn other people's leaving times backward.** This is minor.
   - Input: someone joins as “Al” followed by U+202E, the invisible right-to-left override. They need Hiring and call the rest useless, so they leave when Di does.
   - Right answer: the current order says “Al and Di can leave at 10:15 AM”, since SPEC.md has everyone see when they could leave.
   - What it did: that line is drawn as “AlMA 51:01 ta evael nac iD dna”, and the suggested order's likewise. The table above is right, and shows a plain “Al”, so nothing says what's wrong.

### For the owner to decide
1. **Should people be able to change their names?** Once an account is in use, neither its owner nor an admin can. So a typo stays for good, and the chair's only answer to bugs 1 and 3 is to remove the person.
2. **Should “Maße” (dimensions) and “Masse” (mass) be the same name?** They are now, since both are “MASSE” in capitals. One agenda can't have both, and a “Useless” for one still counts after a rename to the other, with no warning. Telling them apart would make “Straße” to “STRASSE” a rename.
3. **Does old data with look-alike names matter?** The release at 9c1509a allowed “Other business” beside the same with two spaces. After an upgrade, changing just the first one's minutes gets “There's already an item with that name.” NOTES.md doesn't mention it.

## 2027-01-08, at 258fb52, after merging was added
Two bugs were found, and both are narrow. The cases start from the ticket's Sales meeting (`sales_with_rules` in src/helpers.tests).

### What was tried
- **The built server:** 8,000 random changes to 40 meetings, 550 of them accepted merges. After each, the suggestion and everyone's leaving times matched a separately written model. Also a stranger, an attendee and a visitor merging, a repeated merge, 81 merges from eight callers at once, a kill and restart, a store cut short (it refuses to start), and odd names. A first screen of 99 meetings, each with 50 items and 30 people, took 0.4 s.
- **The page, in scenes:** a merge while someone is marking, editing or removing either item, an Undo after a merge, two merges on a slow connection, a hand-over while the chair is being asked, and the menu for 50 items on a phone in Chromium.

### Bugs
1. **“Needed” is lost if its item is merged while it's on its way, and the person is told to leave before it.**
   - Input: Di has Your marks open, with Figures and Discounts both useless. Her connection drops (`tab.set_network(:offline)`), and she presses Needed for Figures. Two seconds later Ann merges Figures into Discounts, and three seconds after that Di's connection is back. A request that's just slow (`:late_request(5s)`) does the same.
   - Right answer: Di leaves at 10:35, as she does if her mark arrives just before the merge. NOTES.md says that a mark “from a screen that hadn't shown the merge counts as given before it”, and SPEC.md that nobody's leaving time comes before the end of an item that they need. If the mark has to be refused, she at least has to be told that Discounts now covers Figures.
   - What it did: the mark is refused with “That item has been taken off the agenda.” Discounts stays “Useless” with no warning, and she's told to leave at 10:15 in both orders, just as Figures is about to be covered. The message gives her no reason to mark anything again.
2. **Names that differ only by the flag of England or Scotland count as the same.** This is minor.
   - Input: add “E sales”, where E is England's flag (U+1F3F4 E0067 E0062 E0065 E006E E0067 E007F). Then add “S sales”, with Scotland's (U+1F3F4 E0067 E0062 E0073 E0063 E0074 E007F). Or have Di mark the first as useless, and rename it to the second.
   - Right answer: they're two names, since they're drawn as different flags. So the second can be added, and after the rename Di's mark waits to be confirmed (rule 3).
   - What it did: adding gets “There's already an item with that name.” After the rename, Di's “Useless” still counts, and she's told to leave at 10:15, before an item that she has never marked.

### For the owner to decide
These follow NOTES.md or README.md, but could hurt someone. The first matters most.
1. **Should the page say what a merged item covers?** A new mark is for all that the item covers (rule 21), but the only thing that names a merged item is the warning beside a mark that's held back. In the ticket's case 2, Bo needs Figures, and sees it vanish and Discounts grow to 20 min. If he then calls Discounts useless, he's told “Can skip it”, with no warning. Likewise, if Di needs Hiring and hasn't marked Discounts, then after Hiring is merged into it she sees “Not marked, so needed”. Pressing Useless has her leave at 10:05, before Hiring is covered. Had either pressed just before the merge, they'd have been warned and kept in the room.
2. **Should an unmarked item hold marks back too?** This is the other half of the open question in NOTES.md. If Ann adds a 1-minute item and at once merges it into another, every “Nice to hear” and “Useless” for that one stops counting until its owner confirms it. SPEC.md supports that, but the question doesn't tell Ann, and unlike a rename, she can't take it back.
3. **Should there be a limit on merges?** One account can grow a meeting without end, which gets round the limits of 50 items and 100 meetings. With names of 80 emoji, 3,000 merges took 96 s and made each report 3.4 MB. By 1,000, adopting was refused with “the request is too large”. Ordinary use won't come near that, but anyone can create an account.
4. **Should names that only look blank or alike be refused?** An item named just U+FFFC, U+FFF9 or U+2800 is accepted, and is a blank row in Chromium. “Bo”, and “Bo” with a Cyrillic o, can attend one meeting without being numbered.
5. **Should someone be able to replace a disabled chair?** As README.md says, neither an attendee nor an admin can, so the meeting can't be changed or joined until that account is enabled.

### Slips that the proofs miss
Both were planted in a scratch copy, and `stet prove` still passed all 188 claims. The committed code has neither.
- Renew link keeps the old link.
- A merge repeats an “after” rule that both items had. The store's own check then refuses that valid merge with 500, although README.md called it proved to be accepted.
