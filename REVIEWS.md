# Reviews

## 8 Jan 2027, at 62fef9c

One bug, and five things for the owner to decide. Each case was seen in the built page, in Chromium,
and starts in a new browser. Totals are Households, Reports, Came back and Still open.

### What was tried

- 1,139 sheets from random sessions of picks, spans, switches, causes and ticks, against a separate
  model of README.md's rules. Titles, totals, entries, cause lines, returns, the ranking and the
  reports taken off all agreed.
- Two tabs, a frozen tab, Back, full storage, and a crash after "Clear all causes". No withdrawn
  household was named again, and no cause was lost without a warning.
- Double clicks, the cause menu by keyboard, a cluster that vanishes, the table's sort and pages,
  the print styles in dark mode, and a narrow phone. A cause on a chain of all 417 reports took half
  a second. No other browser was tried, and page breaks were left to test/print.mjs.

### Bug: a change of rank swaps the open cluster, and its list, for another

**Input.** Click Clusters, and set the span to 2 days. "Main roof" is first, and is open. Without
clicking its heading, press "Make the evidence list". The list is "Main roof", with totals 3, 4, 3
and 1. In a second tab, set aside the damp ceiling at 1405, 13 Jun 2025.

**Right answer.** The first tab still has "Main roof", with totals 2, 2, 1 and 0, and 2 reports taken
off. That cluster has only dropped to second place, and README.md says that one that only changes
rank as a member records its causes stays open. It does if its heading was clicked first.

**What it did.** With no word, the preview and the printout became "Drain stack B", with totals 3, 3,
2 and 2, so a member could print the wrong list.

One tab is enough. From that open cluster, press "12 Jun 2025 · 2 homes", set the same report aside
in Trace, and go back to Clusters. "Drain stack B" is open.

### For the owner to decide

1. **A door can be printed while its household has no box to untick.** Pick "No heating" at 902,
   1 Nov 2026, and tick 902. Set aside that report and 902's other one, of 24 Nov 2025. Put the damp
   ceiling at 806, 23 Feb 2025, down to the floor under 902, and tick 806. The sheet says "Floor
   under door 902", but no list has a box for 902, or shows that it's ticked. If 902 withdraws, a
   member has to think of bringing one of its reports back first. Likewise 1305 has no reports, so
   it can never agree, and its floor can never be named as the cause of 1202's damp ceiling of
   2 Sep 2026. Should a neighbor whose floor is a listed cause have a box on that list?
2. **A failed repair can seem to have held, with no word that the list was trimmed.** The list for
   the damp ceiling at 504, 10 Nov 2025, has totals 2, 2, 1 and 1. Set aside the drain backing up at
   807, 23 Oct 2026, which is its unlisted return, and was never fixed. The totals are 2, 2, 0 and 0,
   the sheet says "There are none among these reports", and the note counts nothing as taken off.
   That follows README.md. Should the note count such a return?
3. **The sheet can report a finding that can't be true.** Put the water on the floor at 104,
   16 Sep 2025, down to the floor under 104, and leave 104 unticked. The line is "Cause found by the
   council: Floor between two apartments.", but nobody lives below 104, so a crew would look in the
   wrong place. Would words that are true of every floor be better?
4. **A tab whose save failed once may never save again.** Fill the storage, and record a cause. Make
   room, and record another in a second tab. Every further cause in the first tab stays unsaved,
   though there's room, and is lost with the tab. It does warn, but offers no way to keep them.
   Should the two tabs' causes be merged?
5. **The closing note doesn't say that "Follow links of links" was off.** With it off, the opening
   chain's totals are 6, 7, 6 and 0 in place of 10, 12, 10 and 0, and the note is the same word for
   word. It owns up to every other way of narrowing. Should it to this one?
