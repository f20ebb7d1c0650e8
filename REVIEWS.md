# Reviews

## 2027-01-09, at 4c061c3
One bug, in how the chart is drawn on a tablet. I saw no wrong minute or figure, lost data, leak or panic.

### What I tried
All of it was on the built server, and the screens were in Chromium.
- **The chart:** every dot, figure and grid block of 226 random callouts against a search of all crews, for each period and in two time zones. Widths from 360 to 1,280 px, and 2,000 callouts.
- **Input:** odd minutes in both languages, half-typed and impossible dates, the years 1850 and 9999, both changes of the clocks, and names with odd accents, blanks and invisible characters.
- **Screens:** double clicks, a reload or a restart in the middle of a form, another person's change while a dialog is open, and two people on one browser.
- **The server:** a visitor and someone who is waiting, 100 races of four people for one name, a repeat across a crash, changes of ADMIN_EMAIL, and data saved before there were marks or lists.

### Bug: on a tablet, dots hide each other, and tapping one opens another callout
**Input.** Open the chart in a window 810 or 820 px wide, as on an upright iPad, with any one of these pairs of callouts:

| First | Second | Both had | Their dots, each 13 px wide, are |
|-|-|-|-|
| Mon 2026-12-07 23:50 | Tue 2026-12-08 00:40 | a crew in 5 minutes | 1 to 2 px apart |
| Mon 2026-12-07 10:00 | Mon 2026-12-14 12:00 | no crew | 8 px apart |
| Tue 2026-12-08 10:00 | Tue 2026-12-15 12:20 | a crew in 5 minutes | 9 px apart |

**Right answer.** Two dots, each in its own day's panel, and each opening its own callout. The chart says "Each mark is a callout, and opens it. Those that would overlap are moved a little apart." NOTES.md lets dots overlap only where there's no free place, and says that those with no crew are stacked. Here the panels are nearly empty.

**What it did.** In each pair the second dot covers the middle of the first, so a tap there opens the second callout. In the first pair Monday's dot is almost wholly hidden, and the two days' panels overlap. The second pair also overlaps that much at 1,024 px. With 300 random callouts in a year, the middles of 28 dots led to another callout at 820 px, and none did at 1,280 px.

### For the owner to decide
I tried the gaps that README.md and NOTES.md name, and these could hurt someone. The worst come first.
1. **Should a callout be "Confirmed" and "for certain" while an arrival is out of date?** Ana, Bo (a leader), Cy and Dan report 3 minutes and are listed. The captain then records that Ana has driven since 2000. The page says "The truck was waiting for a driver", "Confirmed" and "It had no crew, for certain", until Ana accepts the record. If she leaves first, that's for good, and the roll call stops mentioning her.
2. **Should a withdrawn invitation still count in a best case?** The captain invites Eva, a driver, at a mistyped address, and lists her with Bo (a leader) and Cy. He withdraws that, invites her at the right one, and qualifies her. All three report 4 minutes. The page says "Best case: a full crew in 4 minutes", with Eva in two places. "Whom to ask" has her as "Has left", and the list of accounts shows just one Eva. Each such list has to be mended by hand.
3. **Should inviting an address again under another name ask first?** Eva is invited, qualified and listed. Inviting "Dan" at her address renames her with no warning, so Dan has her qualifications and her place on the list.
4. **Should withdrawing and reporting again warn that the qualifications will differ?** The captain removes Ana's old period as a driver. She withdraws her arrival and reports again, and a callout that had a crew now lacks a driver, with no warning.
5. **Should a stranger's saves be limited?** Someone who was only waiting to be let in renamed themselves 10,000 times in 18 seconds. None was refused, and the data folder grew by 4 MB.
6. **Should more lookalike names be refused?** "Ana O'Ryan" and "Ana O’Ryan" were both invited, and a phone may type the second by itself. Bo could also take "Ana" with an invisible space after it.
7. **Is the chart exact enough when it's busy?** With 300 callouts in a year, dots were moved by up to 3 hours, and on a phone by up to 4 minutes of a 20-minute axis. At 390 px, the middles of 19 dots led to another callout.
8. **Should a correction be able to put arrivals in the future?** A callout whose crew took 600 minutes was moved to two minutes ago. It was accepted, and gave a time of leaving that's ten hours off.
9. **Is "Update them all" fast enough?** With 100 ms of network delay, 166 arrivals took 19 seconds and 894 took 106.
