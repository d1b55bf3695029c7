# Reviews

## 8 Jan 2027, at 62fef9c

One bug, and five things for the owner to decide. Each case was seen in the built page, in Chromium,
and starts in a new browser. Totals are Households, Reports, Came back and Still open.

### What was tried

- 1,139 sheets from random sessions of picks, spans, switches, causes and ticks, against a separate
  model of README.md's rules. Titles, totals, entries, cause lines, returns, the ranking and the
  reports taken off all agreed.
- Two tabs, a frozen tab, Back, full storage, and a crash after "Clear all causes". No withdrawn
  household was named again, and no cause was lost without a warning.
- Double clicks, the cause menu by keyboard, a cluster that vanishes, the table's sort and pages,
  the print styles in dark mode, and a narrow phone. A cause on a chain of all 417 reports took half
  a second. No other browser was tried, and page breaks were left to test/print.mjs.

### Bug: a change of rank swaps the open cluster, and its list, for another

**Input.** Click Clusters, and set the span to 2 days. "Main roof" is first, and is open. Without
clicking its heading, press "Make the evidence list". The list is "Main roof", with totals 3, 4, 3
and 1. In a second tab, set aside the damp ceiling at 1405, 13 Jun 2025.

**Right answer.** The first tab still has "Main roof", with totals 2, 2, 1 and 0, and 2 reports taken
off. That cluster has only dropped to second place, and README.md says that one that only changes
rank as a member records its causes stays open. It does if its heading was clicked first.

**What it did.** With no word, the preview and the printout became "Drain stack B", with totals 3, 3,
2 and 2, so a member could print the wrong list.

One tab is enough. From that open cluster, press "12 Jun 2025 · 2 homes", set the same report aside
in Trace, and go back to Clusters. "Drain stack B" is open.

### For the owner to decide

1. **A door can be printed while its household has no box to untick.** Pick "No heating" at 902,
   1 Nov 2026, and tick 902. Set aside that report and 902's other one, of 24 Nov 2025. Put the damp
   ceiling at 806, 23 Feb 2025, down to the floor under 902, and tick 806. The sheet says "Floor
   under door 902", but no list has a box for 902, or shows that it's ticked. If 902 withdraws, a
   member has to think of bringing one of its reports back first. Likewise 1305 has no reports, so
   it can never agree, and its floor can never be named as the cause of 1202's damp ceiling of
   2 Sep 2026. Should a neighbor whose floor is a listed cause have a box on that list?
2. **A failed repair can seem to have held, with no word that the list was trimmed.** The list for
   the damp ceiling at 504, 10 Nov 2025, has totals 2, 2, 1 and 1. Set aside the drain backing up at
   807, 23 Oct 2026, which is its unlisted return, and was never fixed. The totals are 2, 2, 0 and 0,
   the sheet says "There are none among these reports", and the note counts nothing as taken off.
   That follows README.md. Should the note count such a return?
3. **The sheet can report a finding that can't be true.** Put the water on the floor at 104,
   16 Sep 2025, down to the floor under 104, and leave 104 unticked. The line is "Cause found by the
   council: Floor between two apartments.", but nobody lives below 104, so a crew would look in the
   wrong place. Would words that are true of every floor be better?
4. **A tab whose save failed once may never save again.** Fill the storage, and record a cause. Make
   room, and record another in a second tab. Every further cause in the first tab stays unsaved,
   though there's room, and is lost with the tab. It does warn, but offers no way to keep them.
   Should the two tabs' causes be merged?
5. **The closing note doesn't say that "Follow links of links" was off.** With it off, the opening
   chain's totals are 6, 7, 6 and 0 in place of 10, 12, 10 and 0, and the note is the same word for
   word. It owns up to every other way of narrowing. Should it to this one?

## 8 Jan 2027, second review, at b1a23b4

No new bug, and four more things for the owner to decide. The code hasn't changed since the review
above, so its bug and its questions stand. This one looked where that didn't. Each case was again
seen in the built page, in Chromium, and starts in a new browser.

### What was tried

- **What's drawn.** 1,000 chains, from every report at the opening settings, and then with random
  settings and causes, against a separate model. The lit windows and their marks, the timeline, the
  counts above a chain, each row's reason and the sheet's chart all agreed. So did each home's card.
- **The printout** had just the sheet's text with a tooltip, a menu, the list of doors or the notice
  of a failed save showing, and in landscape, on A5 and at 200%.
- **Storage** that the browser blocks, site data cleared under an open tab, and a second crash while
  the first was being recovered from. No withdrawn household was named, and no crash lost a cause.
- **Controls.** The table's search and filters, odd text in "Go to door", typing in the cause menu,
  zooming and dragging, short windows, and touch. A double click or tap on "Make the evidence list"
  doesn't tick the box that takes its place. No other browser was tried, and no screen reader.

### For the owner to decide

6. **A report that the council put down to a part can be missing from that part's list.** Pick the
   damp ceiling at 608, 26 Dec 2026, which is still open, and put it down to drain stack B. The
   cluster "Drain stack B" still has the totals 16, 35, 16 and 4, and nothing in it or on its sheet
   mentions the report, since it's in no outbreak. Its own list is headed "No shared fault found",
   above "Cause found by the council: Drain stack B." That follows README.md, but the ticket calls
   such a finding the council's best evidence. Should a cluster's list have every one for its part?
7. **A report that was taken off can still be printed, and counted against the part.** Open the
   cluster "Drain stack B", put 703's report of 13 Mar 2026 down to the floor under 807, and tick
   703. The note says that 1 report was taken off. But "Came back" stays at 16, and the sheet has
   "Household D, door 703: Damp ceiling, marked fixed 9 Mar 2026, reported again 13 Mar 2026 (not
   listed below)." So the drain's list counts a return that the council knows came from elsewhere.
   README.md's rules for returns ask for that line, yet it also says that the sheet counts the
   reports taken off and "says nothing else about them". Which should give way?
8. **The same list can blame three different walls.** Pick the mold at 703, 17 Sep 2026, then that
   at 708, 25 Sep 2026, and then that at 801, 29 Sep 2026. Each list has the same four reports, but
   the titles are the south, the west and the north wall, floors 6–10. Each explains 2 of the 4
   households, and neither the screen nor the sheet says that it's a tie. Two members could send a
   crew to opposite sides of the tower on the same evidence. Should a tie be shown?
9. **Searching for a date in March finds most of the year.** In Reports, "Mar 2026" gives 178 reports
   and lights 85 homes, since "Mar" is also in "Marked fixed". March has 23 reports, from 18 homes.
   "Feb 2026" gives just February's, and "March 2026" gives none. "2026-03" works, but the page never
   writes a date that way. Should the search leave out the status, which has its own filter?
