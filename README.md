# Complaints Along the Same Pipe

The landlord of Heron Point treats every damp ceiling as a separate case. This page lets the
tenants' council narrow 417 made-up repair reports by how the tower's 104 homes physically connect,
find the handful that point to one shared fault, and print them as evidence. Six shared faults are
hidden among 360 random reports, so some links and clusters are coincidences.

The page runs in the browser, with no server. It's written in Stet, whose pages are experimental,
and has been tried only in Chromium.

## Making a list

Run `stet run --watch` in this folder, and open the address that it prints. In a browser that hasn't
used the page before:

1. Click **Reports**, type 1301 in "Go to door", and press Enter.
2. Click the "Leaking window" of 24 Jan 2025. **Trace** opens, and lights a chain of three homes on
   the building. Here you could change the connections to follow, or the span of days.
3. Click "Make the evidence list". **Evidence** shows a sheet with the title "West wall, floors
   11–14". Its totals are 3 for Households, 3 for Reports, 3 for Came back and 1 for Still open.
4. Tick 1301, as you would once that household has agreed to be named. Its entry now begins
   "Household A, door 1301", and the other two still have no door or description. A warning says
   that only 8 homes share this wall, so those doors might be guessed.
5. Click "Print".

You can also pick a report on the timeline, or click a window to see that home's layout and reports.
**Clusters** ranks the parts of the building around which complaints gather, and each has a list too.
In Trace and in the open cluster, a report's **Cause** records what a member learned on a visit.
Reports shows those causes, can be limited to the reports that have one, and can clear them all.

## What's proved, and what's only tested

`stet prove` proves these things of the functions in site/src/rules, whose terms the next section
explains. The proofs assume that no two reports share a number, and that each has its home as the
tower records it, which is tested of the sample.

- Links follow the recorded layout, and never a door number. A chain has just the reports that its
  links lead to, once each, and the first three counts above it are right.
- A chain's suspect explains the most households, and the finding has the right counts of households
  and of ties. Which part wins a tie is only tested.
- A list, a finding and a cluster each count a home once, however often it reported.
- No outbreak is missed or made up, and the clusters are ranked in the right order.
- A list has just the returns that the rules below give it, and "Still open" is counted correctly.
- A list's entries and returns have a door, a description or a report number only by agreement. The
  title never says whose floor is suspected, and the finding has only counts.
- A tick changes only its own household's answer. If it has no box beside a list, it names nobody
  on that list.
- A report is offered just the causes that fit it, and a cause never adds a link. A report that's put
  down to a part is explained by no other, and its entry names that part. One that's set aside is in
  no chain or cluster. The right reports are counted as taken off.

The rest is only tested, by `stet test --scripts`, which needs Chromium. That covers which reports,
ticks and settings the page gives those functions, which chain or cluster is open, the count "along
the chain", the households' letters, the search and the keyboard. It also covers all that's worded,
drawn, printed or saved. The tests read the sheets back for leaks, print them to PDF, and try full or
damaged storage, several tabs and a crash. Nothing checks that the table of symptoms suits a real
building.

Two things are checked as the page runs: that a cluster's span isn't below zero, and that a floor
which is named by its door is one of the building's. `stet review --guards` lists the indexes and
sums that are checked too.

## The rules

### Parts and links

A *part* is a drain stack, an outside wall, a roof or a floor. A wall is one face of the tower between
the movement joints above floors 5 and 10. Whatever its door number, a home *touches* the stack, the
one or two walls and any roof that its record names, its own floor, and the floor of the home above.
So a floor links both ways, and a leaking bath finds the ceiling below it.

This table says which symptoms *fit* which part.

| Symptom | Drain | Wall | Roof | Floor |
|-|-|-|-|-|
| Damp ceiling | yes | | yes | the one above, or its own |
| Damp wall, mold | | yes | yes | |
| Leaking window | | yes | | |
| Drain backing up, sewage smell | yes | | | |
| Water on the floor | yes | | | its own |
| No heating, electrical fault, door or lock, pests | | | | |

- Two reports are *linked* if they were made within the span of each other, and their homes touch
  the same part of a chosen kind. With "Only symptoms that fit" on, both must also fit that part.
- A *chain* has every report that links lead to from the picked one, so it can last longer than the
  span. With "Follow links of links" off, it has the picked one and those linked straight to it.
- A home is one *household*, however often it reported. A part *explains* a household that touches it
  and has a report that fits it.
- A chain's *suspect* is the part, of a chosen kind, that explains the most of its households, if
  that's two or more. No link has to go through it, but a part that has one wins a tie.
- The *finding*, in Trace and on the sheet, ends with how many other parts of those kinds tie, as in
  "1 other part could explain as many." It doesn't name them. It says that no part explains two
  households only if none of any kind does.

### Clusters

- An *outbreak* is a whole run of reports that one part could explain, each within the span of the
  last. It takes three households on a drain or a wall, or two on a roof or a floor.
- A *cluster* is all of one part's outbreaks, and is recurring if it has two or more. Its list has
  their reports, with that part as its suspect and no word of a tie.
- Recurring clusters rank first, then those with more households, and then those with more returns.
  A cluster's "came back" is the same as its list's.
- An outbreak's trace has all its reports, and may turn a corner, since it follows every wall. So
  the south wall's outbreak of 14 Nov 2025 leads to the west wall, where the fault is.
- A cluster that has been open on screen, in Clusters or as its list, is held open through any change
  of cause, in any panel or tab. If it vanishes, the first stands in, and is held in its turn.
- Moving the span opens the cluster that was last clicked, or had a cause recorded in its own rows.
  If there's no such cluster at that span, it opens the first. If that's done in Trace, and opens a
  cluster other than the one last seen, that one isn't held until it has been on screen.

### Causes

- A report's cause is "Not known" at first. It can be "Set aside", as a problem of that home alone,
  or *put down to* one part that its home touches and its symptom fits.
- A report that's put down to a part links only through that part, even with "Only symptoms that fit"
  off, and no other part explains it. It can still be on a chain that suspects another part.
- A report that's set aside counts as never made, for chains, the counts above them, clusters,
  returns and lists. It's still in Reports and on the timeline. If it's picked, it has no chain, and
  its empty list says why.
- A report is *taken off* a chain or a cluster if it would be in it with no causes, at the same
  settings, and isn't now. Such reports are shown under the rest, where their causes can be changed.
  They can still be returns.
- Recording or clearing causes never changes who has agreed to be named.

### Returns

- A *return* is the first report of a problem from a home after the day on which that was marked
  fixed, however much later. A reminder that follows it isn't one. A repair that's dated before its
  own report is taken for a typing mistake, and has no return.
- A list has the returns among its own reports, and the return of each of their repairs. It looks no
  further on from a report that isn't listed.
- A list that has a suspect leaves out any unlisted return that was put down to another part, and no
  later report takes its place.
- Each return has one line, with the latest repair before it. Lines go by the day reported again, and
  then by report number. An unlisted return's line ends "(not listed below).", or "(still open, not
  listed below)." if it was never marked fixed. A listed return's entry also gives the gap in days.

### The list

- The list is of the chain or the cluster that was opened last. It's all that's printed, from any
  panel, and no entry, return or block of its chart is split between pages.
- Households are lettered in the order of their first reports.
- "Came back" counts the returns' lines, so it can be more than "Reports". "Still open" counts the
  listed reports and the unlisted returns that were never marked fixed, once each. The other two
  totals, the chart and "Every report, by date" cover only the listed reports.
- The entry of a report that's put down to a part ends with a boxed line, such as "Cause found by the
  council: Drain stack B." That's its own cause, whatever the title, and whether or not its household
  agreed. A return's line gives no cause.
- The closing note gives the span, and says whether symptoms had to fit. It says if any kind of
  connection was left out, but not which, since that could give away a withheld door. If any reports
  were taken off, it ends with how many, even on an empty list.

### Who is named

- The screen is for the council, and shows every door and description. The sheet has a report's door,
  description and number only if its household is ticked. It never has the drawing of the building.
- A tick covers all of a household's reports and its floor, on every list. Nobody is ticked in a new
  browser, and a household that was unticked stays withheld until a member ticks it.
- A cause names a floor by its door, as in "Floor under door 602", only if both that door's household
  and the report's own are ticked. Otherwise it says "Floor between two apartments", as a title does.
- Each household on a list has a box beside it. After those come any other households whose floors
  are the list's causes, in the order of those causes, even if they have never reported anything.
  Their boxes say "floor only" in place of a letter, and add nothing to the totals or the chart.
- The Evidence panel warns when a withheld door could be guessed, because ten homes or fewer share the
  suspect, or the part that a withheld entry was put down to. The warning isn't printed. The list
  isn't held back either, since a household that agreed keeps its right to be named.

### What's saved

- Ticks and causes are kept in this browser, and its other tabs follow them. After a crash, the last
  minute's changes come back about a quarter of a second after the page opens. Until then, the page
  has the earlier ones.
- If a withdrawal may have been lost, nobody is named until they're ticked again, and the page says
  so. That's when the saved ticks can't be read, when the browser has never been able to save, and
  after a withdrawal that couldn't be saved.
- A withdrawal that can't be saved erases the saved ticks. Other tabs stop naming anyone at once, and
  its own does after a reload or a crash. If the browser then loses all trace of the visit, nobody is
  named, and there's no warning.
- Ticks that couldn't be saved last until a reload or a crash, or until another tab changes the saved
  ticks or records a withdrawal.
- Causes that couldn't be saved apply in that tab alone. It says so, and doesn't follow the others
  until it has saved or been reloaded.
- If the saved causes can't be read, or one isn't among its report's choices, every cause is "Not
  known". The page says so until a cause is recorded or they're cleared.

### Searching, and the keyboard

- A search in Reports that's only a day or a month of the log as the table writes it, such as
  "5 Mar 2026" or "mar 2026", finds just the reports made then. Any other, even "05 Mar 2026" or
  "30 Feb 2026", finds those that have all its words in their problem, description, door or date. No
  search reads the status, and the filters apply to them all.
- The keyboard gives the same lists as the mouse. Among the tabs, the arrow keys, Home and End move
  only the focus, and Enter or Space opens the panel.
- A cause is recorded when it's chosen, and not as an arrow key passes it. If that moves its report
  to or from those taken off, the keyboard's focus goes with it.

## Known limits

- Withheld isn't anonymous. A withheld entry or return keeps its dates and its kind of problem, which
  the landlord could match against the log. A door can sometimes be worked out from the sheet alone,
  as 602 can from "Floor between two apartments" with 506 named.
- A tie hints that two of the homes share another part, and the panel doesn't warn of that.
- The closing note doesn't count the returns that a list lost to causes, so "Came back" and "Still
  open" can fall with no word of why.
- A withheld floor is called "Floor between two apartments" even if nobody lives below it, as with
  the floor under 104.
- If a tab couldn't save its causes, and another tab then records one, the first may never save
  again, even when there's room, and its causes are lost with it.
- The closing note doesn't say that "Follow links of links" was off.
- A report that's put down to a part is missing from that part's cluster if it's in no outbreak, and
  its own list can be headed "No shared fault found".

## The code

In site/src, rules/ has the rules, sample/ has the tower and its log, drawing/ has the pictures, and
views/ has the panels and the sheet. The shared state is in inquiry.stet, consent.stet and
notebook.stet, which has the causes, and seal.stet notices a lost withdrawal. `stet release` writes
the site to site/dist.

Each file's tests are beside it. The page tests share their steps in helpers.tests, and
views/privacy.tests checks that the sheet gives nothing away. test/print.mjs prints to PDF, and
test/crash.mjs kills Chromium after a withdrawal or a cause.

The compiler enforces the limits in package.stet. Only consent.stet, seal.stet and notebook.stet use
the browser's storage, and only the Evidence panel's file can call for a tick to change. The sheet
can't use the inquiry, the saved causes, the log's reports or the views that show them. It can read
the tower's layout, but isn't told which homes are on its list, and gets a cause only as a name.

The page uses Stet's look, data_table, zoomable, combobox, menus, dialog, list_keys, tooltips and
icons. It leaves out these parts:

- The tabs widget selects each tab that an arrow key passes, and reports that just as it does a click.
- data_table doesn't suit the printed list, which has nothing to sort or page, or a cluster's
  reports, which go by date and read as a chain's do.
- dialog doesn't suit the print preview, since an open dialog is printed in place of the page.
- MultiSelect would hide the unticked connections and agreements, which matter as much as the rest.
- panes isn't needed, since the two halves become one scrolling page on a phone.
