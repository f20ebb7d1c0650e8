# Reviews
Both bugs below have been fixed. So have the first review's question 1, and the second's 1 and 7. The owner has settled the rest as the app stands, and README.md warns a captain of those that could hurt.

## 2027-01-09, at 4c061c3
One bug, in how the chart is drawn on a tablet. I saw no wrong minute or figure, lost data, leak or panic.

### What I tried
All of it was on the built server, and the screens were in Chromium.
- **The chart:** every dot, figure and grid block of 226 random callouts against a search of all crews, for each period and in two time zones. Widths from 360 to 1,280 px, and 2,000 callouts.
- **Input:** odd minutes in both languages, half-typed and impossible dates, the years 1850 and 9999, both changes of the clocks, and names with odd accents, blanks and invisible characters.
- **Screens:** double clicks, a reload or a restart in the middle of a form, another person's change while a dialog is open, and two people on one browser.
- **The server:** a visitor and someone who is waiting, 100 races of four people for one name, a repeat across a crash, changes of ADMIN_EMAIL, and data saved before there were marks or lists.

### Bug: on a tablet, dots hide each other, and tapping one opens another callout
**Input.** Open the chart in a window 810 or 820 px wide, as on an upright iPad, with any one of these pairs of callouts:

| First | Second | Both had | Their dots, each 13 px wide, are |
|-|-|-|-|
| Mon 2026-12-07 23:50 | Tue 2026-12-08 00:40 | a crew in 5 minutes | 1 to 2 px apart |
| Mon 2026-12-07 10:00 | Mon 2026-12-14 12:00 | no crew | 8 px apart |
| Tue 2026-12-08 10:00 | Tue 2026-12-15 12:20 | a crew in 5 minutes | 9 px apart |

**Right answer.** Two dots, each in its own day's panel, and each opening its own callout. The chart says "Each mark is a callout, and opens it. Those that would overlap are moved a little apart." NOTES.md lets dots overlap only where there's no free place, and says that those with no crew are stacked. Here the panels are nearly empty.

**What it did.** In each pair the second dot covers the middle of the first, so a tap there opens the second callout. In the first pair Monday's dot is almost wholly hidden, and the two days' panels overlap. The second pair also overlaps that much at 1,024 px. With 300 random callouts in a year, the middles of 28 dots led to another callout at 820 px, and none did at 1,280 px.

### For the owner to decide
I tried the gaps that README.md and NOTES.md name, and these could hurt someone. The worst come first.
1. **Should a callout be "Confirmed" and "for certain" while an arrival is out of date?** Ana, Bo (a leader), Cy and Dan report 3 minutes and are listed. The captain then records that Ana has driven since 2000. The page says "The truck was waiting for a driver", "Confirmed" and "It had no crew, for certain", until Ana accepts the record. If she leaves first, that's for good, and the roll call stops mentioning her.
2. **Should a withdrawn invitation still count in a best case?** The captain invites Eva, a driver, at a mistyped address, and lists her with Bo (a leader) and Cy. He withdraws that, invites her at the right one, and qualifies her. All three report 4 minutes. The page says "Best case: a full crew in 4 minutes", with Eva in two places. "Whom to ask" has her as "Has left", and the list of accounts shows just one Eva. Each such list has to be mended by hand.
3. **Should inviting an address again under another name ask first?** Eva is invited, qualified and listed. Inviting "Dan" at her address renames her with no warning, so Dan has her qualifications and her place on the list.
4. **Should withdrawing and reporting again warn that the qualifications will differ?** The captain removes Ana's old period as a driver. She withdraws her arrival and reports again, and a callout that had a crew now lacks a driver, with no warning.
5. **Should a stranger's saves be limited?** Someone who was only waiting to be let in renamed themselves 10,000 times in 18 seconds. None was refused, and the data folder grew by 4 MB.
6. **Should more lookalike names be refused?** "Ana O'Ryan" and "Ana O’Ryan" were both invited, and a phone may type the second by itself. Bo could also take "Ana" with an invisible space after it.
7. **Is the chart exact enough when it's busy?** With 300 callouts in a year, dots were moved by up to 3 hours, and on a phone by up to 4 minutes of a 20-minute axis. At 390 px, the middles of 19 dots led to another callout.
8. **Should a correction be able to put arrivals in the future?** A callout whose crew took 600 minutes was moved to two minutes ago. It was accepted, and gave a time of leaving that's ten hours off.
9. **Is "Update them all" fast enough?** With 100 ms of network delay, 166 arrivals took 19 seconds and 894 took 106.

## 2027-01-09, a second review, at 784ba3e
One more bug: with high contrast on, the chart looks empty. I saw no wrong minute or figure, lost data, leak or panic. The code hasn't changed since the review above, so its bug and its questions stand.

### What I tried
I looked where that review didn't, on the built server and in Chromium. Midnight and Magallanes were in scenes.
- **How it's shown:** dark, high contrast and print, and eight screens in Spanish from 320 to 1,200 px. The log's search in both languages, and each of its orders.
- **Forms:** canceling and reopening, removing a row of qualifications, two captains in one person's record, Back and Forward with a dialog open, typing in several cards as they move, and saving while offline or on a slow line.
- **Open pages:** being demoted, promoted, disabled or signed out, a deleted callout, midnight, and nine tabs over plain HTTP.
- **Mail and accounts:** a relay that refuses, defers, hangs or is down across a crash. Odd addresses, 120 invitations in a row, replaced and withdrawn links, and whether joining or resetting tells a stranger who has an account.
- **The data:** cut short, damaged, behind a link, and opened by two servers. It opened behind the link, and the rest were refused with a reason. With 60 volunteers, 6,000 callouts and 90,000 arrivals, the chart took under 2 seconds.

I couldn't try a backup, since this copy of Stet lacks the tool that `stet deploy docker` needs.

### Bug: with high contrast on, the chart's dots can't be seen
**Input.** Ana is a driver and Bo a leader. For Mon 2026-12-07 10:00, Ana, Bo, Cy and Dan report 5, 2, 3 and 4 minutes. For Wed 2026-12-09 15:00, only Bo reports. Open the chart with forced colors, which is what Windows' contrast themes turn on. I used Chromium's `--force-high-contrast`, and its emulation of `forced-colors: active` in light and dark.

**Right answer.** A dot on Monday at 5 minutes, and one in Wednesday's "No full crew" lane, each with its cause's shape. SPEC.md has the times charted, and keeps those with no crew on the chart. Rule 4 in NOTES.md puts every callout there.

**What it did.** It says "Callouts 2" above seven empty panels, since both dots are white on white, or black on black. The marks in the legend and the grid, a weak block's red and the bars on a callout's page are gone too. Only "No arrivals reported" still shows. So with 120 callouts the chart had one clear dot, and seemed to show one callout with no crew when there were 22.

### For the owner to decide
I saw each of these happen. The worst come first.
1. **Should a captain be able to list someone who has left?** Ana, the only driver, came to a callout, never reported, and has left. The captain takes attendance from the book, and she isn't offered. With the other three ticked, the page says "Confirmed" and "It had no crew, for certain", though it had one. Any older callout that's given a list can go this way.
2. **Should "Remove the list" ask first?** One press removes it, with no undo. If a leaver was on it, that list can't be entered again unless their account is enabled.
3. **Should a captain be told that an invitation wasn't delivered?** The relay refused one address for good, and couldn't take josé@example.com. Both invitations were accepted, and only the server's log said that no mail went. Such a person is on the roster, and can be listed and awaited.
4. **Should disabling a captain end their invitations?** Bo, a captain, invites "Hal" at another address of his own, and is then disabled. The link still works, and he reads every callout as Hal. Also, a disabled captain's row doesn't show the role, and "Enable" gives it back without the warning that "Make captain" has.
5. **Should there be a way to set aside a leaver's slip?** Ana reports 500 minutes for 5, and leaves. That callout reads "Full crew in 500 minutes" and can't be marked, unless she's enabled and corrects it.
6. **Should a stranger be able to send this much mail?** One visitor had join codes mailed to 600 addresses in 4 seconds before being refused, which could use up a small relay's allowance.
7. **Should the log keep its place?** Search it, go to page 2, open a callout and press Back. The search is gone and it's on page 1, so a captain who is working through old callouts starts over after each.
8. **Should the log make it easier to find callouts with no crew?** Sorted by "Full crew in", slowest first, they come last, after those of 0 minutes. Searching for "No full crew" finds none, and there's no filter for them.
9. **Does the company need another clock?** On 1 July at 06:00 in Magallanes, an alarm from 05:30 was refused, as README.md warns. It was accepted 31 minutes later.
