# Complaints Along the Same Pipe

The landlord of Heron Point treats every damp ceiling as a separate case. This page lets the
tenants' council narrow 417 made-up repair reports by how the tower's 104 homes physically connect,
and find the handful that point to one shared fault. It runs in the browser, with no server. It's
written in Stet, whose pages are experimental, and has been tried only in Chromium.

    stet run --watch    # serves the page
    stet test           # runs the tests, some of them in Chromium
    stet prove          # proves the claims
    stet release        # writes the site to site/dist

## Using it

1. **Reports.** Pick one from the table or the timeline. Click a window to see that home's reports.
   From the keyboard, use the table and its search.
2. **Trace.** Choose which connections to follow, and a span of days. The chain of related reports
   lights up on the building, and the page names the part that could explain the most households.
3. **Clusters.** See the parts around which complaints gather, with the recurring ones first.
4. **Evidence.** Tick the households that have agreed to be named, and print the list for the chain
   or the cluster that you looked at last. The ticks are kept in this browser.

Six shared faults are hidden among 360 random reports, so some links and clusters are coincidences.

## Its rules, and how they're checked

The proofs are about the functions in site/src/rules, for calls that return. All that's drawn,
printed or saved is only tested.

| Rule | Proved | Only tested |
|-|-|-|
| Homes are linked by the recorded layout | Two reports are linked exactly when they're within the span, and their homes touch the same part of a chosen kind, which both symptoms fit if that's asked for. Changing a door number never changes a link. | The sample layout, what it means to touch a part, and which symptoms fit it. |
| Related reports are chained | A chain has every report that links lead to from the picked one, once each, and no other. | The shorter list when "Follow links of links" is off, the counts above it, and the choice of the suspected part. |
| One home is one household | The households of some reports are just their homes, once each. The evidence list and each part's cluster count them so, and no outbreak is from one home alone. | Finding the outbreaks, which for drains and roofs is compared with the proved chains. |
| Clusters are ranked | Recurring ones come first, then those with more households, then those with more returns. | That none is left out, and each one's count of returns. |
| Faults that returned are listed | A report is marked as a return exactly when it's the first of its symptom from its home since the latest day on which that was marked fixed. | The sheet's section that lists them. |
| Nobody is named without agreeing | The list has an entry for each report, which has a door number and a description if and only if that home agreed. | That the sheet shows no other door, that the browser prints only the sheet from any panel, and the saving of ticks. |

No test checks that the Print button opens the browser's dialog.

## Choices that the brief left open

- **Withheld isn't anonymous.** A withheld entry keeps its dates and its kind of problem, which a
  landlord could match against the log. Its report number is left out, and the building isn't
  printed. The page warns when ten homes or fewer share the suspected part.
- **The screen is for the council,** and shows every door and description.
- **Agreement** is by household, and covers all its reports. Fourteen have agreed in the sample. If
  the saved ticks can't be read, nobody has. Clearing the browser's data restores those fourteen.
- **The span** applies to each link, in both directions, so a chain can last longer than it.
- **An outside wall** is one face of the tower between movement joints, above floors 5 and 10.
- **The apartment above** links both ways, so a leaking bath also finds the ceiling below it.
- **An outbreak** takes three households on a drain or a wall, or two on a roof or a floor. A
  cluster is all of one part's outbreaks, and is recurring if it has two or more.
- **A return** has no time limit, and its gap is shown. A report on the day of the repair isn't one,
  and nor is a reminder about a fault that has already come back.

## The code

In site/src, rules/ has the rules, sample/ has the tower and its log, drawing/ has the pictures, and
views/ has the panels and the sheet. inquiry.stet and consent.stet hold the shared state.

It uses Stet's look, data_table, zoomable, tabs, tooltips and icons. These parts were left:

- data_table for the printed list, which is a document to read, with nothing to sort or page.
- dialog for the print preview, since an open dialog is printed in place of the page, and the sheet
  has to be the only thing that can be.
- combobox's MultiSelect for the connections and the agreements, since the unticked choices matter
  as much as the ticked ones, and should stay in view.
- panes, since the two halves become one scrolling page on a phone.
