# Reviews

## 2027-01-08, at 258fb52, after merging was added
Two bugs were found, and both are narrow. The cases start from the ticket's Sales meeting (`sales_with_rules` in src/helpers.tests).

### What was tried
- **The built server:** 8,000 random changes to 40 meetings, 550 of them accepted merges. After each, the suggestion and everyone's leaving times matched a separately written model. Also a stranger, an attendee and a visitor merging, a repeated merge, 81 merges from eight callers at once, a kill and restart, a store cut short (it refuses to start), and odd names. A first screen of 99 meetings, each with 50 items and 30 people, took 0.4 s.
- **The page, in scenes:** a merge while someone is marking, editing or removing either item, an Undo after a merge, two merges on a slow connection, a hand-over while the chair is being asked, and the menu for 50 items on a phone in Chromium.

### Bugs
1. **“Needed” is lost if its item is merged while it's on its way, and the person is told to leave before it.**
   - Input: Di has Your marks open, with Figures and Discounts both useless. Her connection drops (`tab.set_network(:offline)`), and she presses Needed for Figures. Two seconds later Ann merges Figures into Discounts, and three seconds after that Di's connection is back. A request that's just slow (`:late_request(5s)`) does the same.
   - Right answer: Di leaves at 10:35, as she does if her mark arrives just before the merge. NOTES.md says that a mark “from a screen that hadn't shown the merge counts as given before it”, and SPEC.md that nobody's leaving time comes before the end of an item that they need. If the mark has to be refused, she at least has to be told that Discounts now covers Figures.
   - What it did: the mark is refused with “That item has been taken off the agenda.” Discounts stays “Useless” with no warning, and she's told to leave at 10:15 in both orders, just as Figures is about to be covered. The message gives her no reason to mark anything again.
2. **Names that differ only by the flag of England or Scotland count as the same.** This is minor.
   - Input: add “E sales”, where E is England's flag (U+1F3F4 E0067 E0062 E0065 E006E E0067 E007F). Then add “S sales”, with Scotland's (U+1F3F4 E0067 E0062 E0073 E0063 E0074 E007F). Or have Di mark the first as useless, and rename it to the second.
   - Right answer: they're two names, since they're drawn as different flags. So the second can be added, and after the rename Di's mark waits to be confirmed (rule 3).
   - What it did: adding gets “There's already an item with that name.” After the rename, Di's “Useless” still counts, and she's told to leave at 10:15, before an item that she has never marked.

### For the owner to decide
These follow NOTES.md or README.md, but could hurt someone. The first matters most.
1. **Should the page say what a merged item covers?** A new mark is for all that the item covers (rule 21), but the only thing that names a merged item is the warning beside a mark that's held back. In the ticket's case 2, Bo needs Figures, and sees it vanish and Discounts grow to 20 min. If he then calls Discounts useless, he's told “Can skip it”, with no warning. Likewise, if Di needs Hiring and hasn't marked Discounts, then after Hiring is merged into it she sees “Not marked, so needed”. Pressing Useless has her leave at 10:05, before Hiring is covered. Had either pressed just before the merge, they'd have been warned and kept in the room.
2. **Should an unmarked item hold marks back too?** This is the other half of the open question in NOTES.md. If Ann adds a 1-minute item and at once merges it into another, every “Nice to hear” and “Useless” for that one stops counting until its owner confirms it. SPEC.md supports that, but the question doesn't tell Ann, and unlike a rename, she can't take it back.
3. **Should there be a limit on merges?** One account can grow a meeting without end, which gets round the limits of 50 items and 100 meetings. With names of 80 emoji, 3,000 merges took 96 s and made each report 3.4 MB. By 1,000, adopting was refused with “the request is too large”. Ordinary use won't come near that, but anyone can create an account.
4. **Should names that only look blank or alike be refused?** An item named just U+FFFC, U+FFF9 or U+2800 is accepted, and is a blank row in Chromium. “Bo”, and “Bo” with a Cyrillic o, can attend one meeting without being numbered.
5. **Should someone be able to replace a disabled chair?** As README.md says, neither an attendee nor an admin can, so the meeting can't be changed or joined until that account is enabled.

### Slips that the proofs miss
Both were planted in a scratch copy, and `stet prove` still passed all 188 claims. The committed code has neither.
- Renew link keeps the old link.
- A merge repeats an “after” rule that both items had. The store's own check then refuses that valid merge with 500, although README.md called it proved to be accepted.
