# Complaints Along the Same Pipe

The landlord of Heron Point treats every damp ceiling as a separate case. This page lets the
tenants' council narrow 417 made-up repair reports by how the tower's 104 homes physically connect,
and find the handful that point to one shared fault. It runs in the browser, with no server. It's
written in Stet, whose pages are experimental, and has been tried only in Chromium.

    stet run --watch       # serves the page
    stet test --scripts    # runs the tests, which need Chromium
    stet prove             # proves the claims
    stet release           # writes the site to site/dist

## Using it

1. **Reports.** Pick one from the table or the timeline. Click a window, or type its number in
   "Go to door", to see that home's layout and reports. The table shows each recorded cause, can be
   limited to the reports that have one, and has "Clear all causes".
2. **Trace.** Choose which connections to follow, and a span of days. The chain of related reports
   lights up on the building, and the page names the part that could explain the most households.
3. **Clusters.** See the parts around which complaints gather, with the recurring ones first.
4. **Evidence.** Tick the households that have agreed to be named, and print the list for the chain
   or the cluster that you opened last. The ticks are kept in this browser.

In Trace and in the open cluster, each report has a **Cause**, for what a member learned on a visit.
The reports that causes took off are shown under the rest, and their causes can be changed there too.
A report that's put down to a part says so on the printed list.

Among the tabs, the arrow keys, Home and End move the focus, and Enter or Space opens the panel. So
a tab that's only passed over doesn't change the list.

Six shared faults are hidden among 360 random reports, so some links and clusters are coincidences.

## Its rules, and how they're checked

The proofs cover the answers that the rules in site/src/rules give. Three limits apply to them all:

- Which reports, ticks and settings the page gives the rules is only tested. So is which chain or
  cluster is open, and all that's drawn, printed or saved.
- They assume that no two reports share a number, and that each report has its home as the tower
  records it. That's tested of the sample.
- A report that's set aside counts as never made. So setting aside a later report can lower "Came
  back" and "Still open" on an earlier list, as can putting it down to a part other than that list's
  suspect, and the list's closing note won't say so.

A *part* is a drain stack, an outside wall, a roof or a floor. It *explains* a household if the home
touches it, and has a report that fits it and isn't put down to another part. The next section says
what touches and fits. A *return* is the first report of a fault since it was marked fixed.

| Rule | Proved | Only tested |
|-|-|-|
| Homes are linked by the recorded layout | Two reports are linked exactly when they're within the span, and their homes touch the same part, of a chosen kind, that neither report's cause rules out. With "Only symptoms that fit" on, both symptoms must also fit that part. Changing a door number never changes a link. | The sample layout. Whether the table of symptoms suits a real building isn't checked at all. |
| Related reports are chained | A chain has every report that links lead to from the picked one, once each, and no other. With "Follow links of links" off, it has just the picked one and those linked straight to it, all of which are in the full chain. The counts "other reports", "within … days" and "linked to this one" are right. | The count "along the chain", the reason beside each report, and which lines are drawn. |
| The likeliest part is named | A chain's suspect is a part, of a chosen kind, that explains the most of its households. It has one exactly when such a part explains two or more. The parts that tie with it are just the others, of the chosen kinds, that explain as many, once each, and a cluster has none. The finding under the title has the right counts, of households and of those ties, and says that no part explains two households only if that's so. | Which part wins a tie, and the wording of the title, the finding and the sheet's closing note. The sentence about ties is compared with a count over the whole tower, for every chain at three settings, with and without causes. |
| One home is one household | The evidence list, the finding and each cluster count a home once, however often it reported. No outbreak is from one home alone. A list's households are in the order of their first reports, and not of their doors. | That no two households get the same letters. |
| Clusters are ranked | An outbreak is a whole run of reports about one part, each within the span of the last, from at least three households, or two for a roof or a floor. No such run is missed. Every part that has had one is ranked, once. Recurring clusters come first, then those with more households, then those with more returns. A cluster's list is made from its outbreaks' reports, and has as many returns as the cluster. | That an outbreak's trace has all its reports. The sample's outbreaks of all four kinds are also compared with the chains. |
| Faults that returned are listed | A report is marked as a return exactly when it's the first of its symptom from its home since the latest day on which that was marked fixed. A list has just the returns under "Which returns a list has", in that order. If a listed fault was marked fixed and then reported again, the list has its return, once, unless that's unlisted and put down to a part other than the suspect. Neither a list nor a cluster counts such a return. | That the page gives a list its own suspect. The wording of the lines, and the total "Came back". |
| What's still open is counted | "Still open" is the number of listed reports and unlisted returns that were never marked fixed. It's 0 exactly when every report and return on the list was marked fixed. | That the sheet shows that total, and says which ones are open, which is read back for every cluster, and every chain of two or more, at the opening settings. |
| Nobody is named without agreeing | Each report and return on a list has its door number, description and report number exactly when its household is ticked. A cause names a floor by its door exactly when that door's household and the report's own are both ticked. The title never says which floor is suspected, and the finding has only counts. A tick changes only its own household's answer. | That a sheet would be the same if the withheld doors, words and numbers were different, even with floors as causes. That the sheet shows no more, which is read back for every cluster, and every chain of two or more, at the opening settings. That the browser prints only the sheet from any panel. That a new browser names nobody, and that all ticks are dropped if a withdrawal may have been lost. The saving of ticks, with full, damaged or cleared storage, in random sessions of three tabs, and across a crash on a first or a later visit. |
| A printed door can be withdrawn on the spot | A list's boxes are those of its households, in order, and then of any others whose floors are its causes, once each. A tick that isn't one of those changes no entry's details or cause, and names no return's household. | That the panel draws those boxes, and their letters. That a return's line gives no cause. That each door on a sheet has a ticked one, and goes when it's unticked, which is read back under random causes. |
| A recorded cause is respected | A report's choices are just those under "What a cause does". It's never linked through, or counted toward, any part but its cause, and a cause never adds a link. One that's set aside is in no chain or cluster, and is no list's return. A chain is empty exactly when its picked report is set aside. With no causes, the whole log is used, unchanged. | That the page leaves set-aside reports out when it finds returns, and the counts above a chain. Chains, lists and clusters are also compared with a plain model, under random causes. |
| The landlord is told what was found | An entry has a cause exactly when its report is put down to a part, and the cause is that part. A floor whose door is withheld is always called "Floor between two apartments", even if nobody lives below it. | The names of drains, walls and roofs. That the sheet ends just those entries with the line, and follows a change of cause or of a tick. The warning about a cause that few homes share. |
| The landlord is told how many reports were taken off | The reports taken off a chain or a cluster are just those that it would have with no causes, and doesn't have now. | That these and the listed ones add up to the untrimmed list. That the screen shows them, and the closing note counts them. |
| Causes are kept, and name nobody | Nothing. | Saving, other tabs, full or damaged storage, and a crash. That recording and clearing leave the ticks alone, even unsaved ones. |
| A cause doesn't swap the open cluster | Nothing. | Causes from Trace, from the cluster's own rows and from another tab, and random sessions of causes, spans and clicks in every panel. |
| A search for a date finds just that date | Nothing. | Every month and a day of each, against the log. That other searches ignore the status, and that the filters still apply. |
| The keyboard and the mouse give the same list | Nothing. | Going from each panel to each other one, both ways round and by Home and End, after either a chain or a cluster. That the keyboard can reach the list of another chain, and of another cluster, and can change and clear causes. |
| The list can be printed | Nothing. | That the Print button starts a printout. That lists of 12, 35 and 417 reports, on A4 and Letter, have just the preview's text, with no entry, return or block of the chart split between pages, even with a cause on each of the 35. |

The compiler enforces the limits in package.stet: only consent.stet, seal.stet and notebook.stet use
the browser's storage, and only the Evidence panel's file can call for a tick to change. The sheet
can't use the inquiry, the saved causes, the log's reports or the views that show them. It can read
the tower's layout, but isn't told which homes are on its list, and gets a cause only as a name.

The rules for clusters check at run time that the span isn't below zero, which the slider can't give.
A list checks that a floor which it names by its door is one of the building's.
`stet review --guards` lists the indexes and sums that are also checked as they run.

## Which symptoms fit which part

A home touches the drain stack, the one or two outside walls and any roof that its record names,
its own floor, and the floor of the home above it.

| Symptom | Drain | Wall | Roof | Floor |
|-|-|-|-|-|
| Damp ceiling | yes | | yes | the one above, or its own |
| Damp wall, mold | | yes | yes | |
| Leaking window | | yes | | |
| Drain backing up, sewage smell | yes | | | |
| Water on the floor | yes | | | its own |
| No heating, electrical fault, door or lock, pests | | | | |

## Which returns a list has

- Its returns are the listed reports that are returns, and also, for each listed report that was
  marked fixed, the first report of that problem from that home after the day of the repair, however
  much later. It looks no further on from a report that isn't listed.
- A list that suspects a part leaves out any unlisted return that was put down to a different one,
  and no later report takes its place. A listed return always stays, and so does every return on a
  list that suspects no part.
- Each return has one line, with the latest repair before it. Lines go by the day reported again,
  then by report number. If the returning report isn't listed, its line ends "(not listed below).", or
  "(still open, not listed below)." if it was never marked fixed.
- "Came back" counts those lines, so it can be more than "Reports". A cluster's "came back" is the
  same as on its list, and the ranking uses it.
- "Still open" counts the listed reports and the unlisted returns that were never marked fixed, each
  once. An unlisted reminder isn't a return, so it isn't counted.
- The chart, "Every report, by date" and the other two totals cover only the listed reports.

## What a cause does

- Every report has one cause: "Not known" at first, "Set aside" for a problem of that home alone, or
  one part that its home touches and its symptom fits.
- **A report that's put down to a part** links only through that part, even with "Only symptoms that
  fit" off, and counts only toward it, for the suspect, the finding and outbreaks. It can still be on
  a chain whose suspect is another part. It's still a return if it was one, but a list that suspects
  another part has that return only if the report is listed.
- **A report that's set aside** is treated as if it weren't in the log, for chains, the counts above
  them, clusters, returns and lists. It stays in the Reports table and on the timeline. If it's
  picked, it has no chain, and its list has no reports, and says why.
- **A report is taken off** a chain or a cluster if it would be in it with no causes recorded, at the
  same settings, and isn't now. So if the picked report is set aside, its whole chain is taken off.
  The sheet's closing note ends with how many were, even on an empty list. That number doesn't count
  the returns that a list lost, because they were set aside or put down to another part. A report
  that was taken off can otherwise still be a return, with its line, under the rules above.
- **A listed report that's put down to a part** has one more line, boxed, at the end of its entry:
  "Cause found by the council: Drain stack B." That's its own cause, whatever the title is, and
  whether or not its household agreed. No other entry has the line, and nor has a line about a return.
- **That line names a floor by its door,** as in "Floor under door 602", only if both that door's
  household and the report's own have agreed. Otherwise it says "Floor between two apartments". The
  door may be that of a neighbor who isn't on the list, and on a withheld entry it would say just
  where that home is.
- **A household whose floor is a listed report's cause has a box** beside that list, even if it has
  never reported anything. If it has no listed report, its box comes after the others, in the order
  of those causes, says "floor only" in place of a letter, and adds nothing to the totals or the chart.
- **A cluster that has been open on screen,** in Clusters or as its list, stays open through any
  change of cause, in any panel or tab. If it vanishes, the first stands in, and then stays open in
  its turn. Moving the span opens the cluster that was last clicked, or had a cause recorded in its
  own rows. If there's no such cluster at that span, it opens the first. If the span is moved in
  Trace, and that opens a different cluster, it isn't held open until it has been on screen.
- **Causes are kept in this browser,** and its other tabs follow them. If they can't be saved, they
  apply in that tab alone, which says so, and doesn't follow the others until it has saved or been
  reloaded. If the saved ones can't be read, or one of them isn't among its report's choices, every
  cause is "Not known", and the page says that until a cause is recorded or they're cleared.
- **A cause is recorded only when it's chosen,** and not as an arrow key passes it. If that moves its
  report to or from those taken off, the keyboard's focus goes with it.
- Recording or clearing causes never changes who has agreed to be named.

## Choices that the brief left open

- **Withheld isn't anonymous.** A withheld entry or return keeps its dates and its kind of problem,
  which a landlord could match against the log. Its report number is left out, and the building
  isn't printed. A withheld entry still has its line about a cause. The page warns when ten homes
  or fewer share the suspected part, or the part that a withheld entry was put down to.
  It doesn't warn of a tie, though that hints that two of the homes share another part.
- **A list isn't held back when a withheld door could be worked out,** as 602 can from "Floor between
  two apartments" with 506 named. The landlord has the dates in the log anyway, and a household that
  agreed keeps its right to be named. That warning is only in the Evidence panel.
- **The sheet's closing note** gives the span, says whether symptoms had to fit, and says if any kind
  of connection was left out. It doesn't say which, since that could give away a withheld door.
- **A search in Reports** that's only a day or a month of the log as the table writes it, such as
  "5 Mar 2026" or "mar 2026", finds just the reports made then. Any other, even "05 Mar 2026" or
  "30 Feb 2026", finds those that have all its words in their problem, description, door or date.
  None reads the status.
- **The screen is for the council,** and shows every door and description.
- **Agreement** is by household, and covers all its reports and its floor, on every list. A browser
  with no saved ticks starts with nobody named, and a household that was unticked stays withheld
  until a member ticks it.
- **If a withdrawal may have been lost, nobody is named** until they're ticked again, and the page
  says so. That's when the saved ticks can't be read, when the browser has never been able to save,
  and after a withdrawal that couldn't be saved: in other tabs at once, and in its own after a
  reload or a crash. Ticks that couldn't be saved last until then, or until another tab changes
  what's saved or records a withdrawal. A withdrawal that can't be saved erases the saved ticks. If
  the browser then loses all trace of the visit, nobody is named, and there's no warning.
- **After a crash,** the last minute's ticks and withdrawals come back a moment after the page opens,
  which took a quarter of a second when measured. Until then the page has the earlier ticks.
- **The span** applies to each link, in both directions, so a chain can last longer than it.
- **An outside wall** is one face of the tower between movement joints, above floors 5 and 10.
- **The apartment above** links both ways, so a leaking bath also finds the ceiling below it.
- **The suspected part** of a chain is the one, of the ticked kinds, that could explain the most of
  its households, if that's two or more. No link has to go through it, but one that does wins a tie.
  The finding then ends with how many others of those kinds tie, as in "1 other part could explain
  as many.", in Trace and on the sheet. It doesn't name them, and a cluster's finding has no such words.
- **An outbreak** takes three households on a drain or a wall, or two on a roof or a floor. A
  cluster is all of one part's outbreaks, and is recurring if it has two or more.
- **An outbreak's trace may turn a corner,** since it follows every wall. That's how the south wall's
  outbreak of 14 Nov 2025 leads to the west wall, where the fault is.
- **A return** has no time limit, and its gap is shown. A report on the day of the repair isn't one,
  and nor is a reminder about a fault that has already come back. A repair that's dated before its
  own report is taken for a typing mistake, and has no return.

## The code

In site/src, rules/ has the rules, sample/ has the tower and its log, drawing/ has the pictures, and
views/ has the panels and the sheet. inquiry.stet, consent.stet and notebook.stet, which has the
causes, hold the shared state, and seal.stet notices a lost withdrawal. test/print.mjs prints to PDF
in Chromium, and reads that back. test/crash.mjs kills Chromium after a withdrawal or a cause.

It uses Stet's look, data_table, zoomable, combobox, menus, dialog, list_keys, tooltips and icons.
These parts were left:

- tabs, since it selects each tab that an arrow key passes, and reports that just as it does a click.
- data_table for the printed list, which is a document to read, with nothing to sort or page, and
  for a cluster's reports, which go by date and read as a chain's do.
- dialog for the print preview, since an open dialog is printed in place of the page, and the sheet
  has to be the only thing that can be.
- combobox's MultiSelect for the connections and the agreements, since the unticked choices matter
  as much as the ticked ones, and should stay in view.
- panes, since the two halves become one scrolling page on a phone.
