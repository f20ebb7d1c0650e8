# Notes

## Open questions
There are none.

## Who may see and do what
- **A visitor** can sign in, or ask to join.
- **Someone who is waiting to be let in** sees only their own account.
- **A volunteer** sees the callouts, the chart, who arrived when, how many are awaited or out of date, and who is qualified. They report, correct and withdraw their own answers.
- **A captain** is a volunteer who also records callouts and qualifications, keeps the attendance lists, marks a callout as recorded by mistake, lets people in, and sees email addresses, who is listed and who said that they didn't go.

## Rules that must always hold
1. A crew is four different people: a driver, a leader and two others. One person never fills two places, even if they're qualified for both.
2. A callout's time is the first minute at which such a crew was at the station.
3. The truck is never said to have waited for a kind of person that it already had.
4. Every callout is on its period's chart and counts in every figure, even if it never reached a full crew. The one exception is a callout that's marked "Recorded by mistake".
5. Nobody enters, changes or removes another person's answer. That includes the captain, and nobody sets another's arrival aside, even a leaver's.
6. A volunteer has at most one answer for a callout.
7. An arrival is saved with the qualifications that its volunteer held on the day of the callout, and nothing that the captain does later changes it.
8. Only a captain records, corrects, marks, unmarks or deletes a callout, saves or removes its list, or says who is qualified.
9. A callout can't be deleted once anyone has answered it.
10. Nobody records a callout that hasn't happened yet, or reports an arrival that hasn't.
11. Nobody outside the company sees its callouts, its answers or its members.
12. A callout that has an arrival is never marked, whoever acts first. That includes the arrival of someone who has left.
13. Marking and unmarking change nobody's answer, and tell no volunteer who didn't go.
14. A certain "no crew" stays so, and no minute beats its best case, whatever those awaited report and whoever accepts the record, with nothing else changed. Their reports alone never make the minute later.
15. A list never fills a seat, or changes an answer, a minute or a color.
16. A volunteer can't tell another's "I didn't go" from no answer.
17. Nothing done in the app makes two people on the roster newly share a name, even if they act at the same moment.
18. Nobody is renamed, or loses their place on the roster, because someone else wants their name.
19. Every charted callout can be seen and opened, unless its panel is full there.

## Other rules
### Names
- A name is *taken* if someone else on the roster has it. That includes those invited, even once their link has expired. Someone who has left, or is waiting to be let in, doesn't hold one.
- A taken name is refused beside its field when someone on the roster renames themselves, and when a captain invites someone. That saves nothing and sends no mail, and an earlier invitation's link still works.
- Someone who is joining or waiting is never told whether a name is taken, and may enter any.
- Comparing names ignores capitals, spaces at the ends, repeated spaces, and the accents of á, é, í, ó, ú and ü, whether those are typed as one character or two. Any kind of blank counts as a space. ñ isn't n. A name is saved as it was typed.
- Anyone may keep their name, with any change that the comparison ignores. So people who already share a name keep it, but one who gives it up or leaves the roster can't have it back while the other holds it.
- Letting someone in, giving them a role or enabling their account is refused if it would put them on the roster while their name is taken. The refusal gives the name, and says that one of the two must change it first. Inviting them again under that name is refused beside its field.
- A captain that the server's settings add is always added, as "Captain", even if that's taken.

### The attendance list
- A captain ticks who came on the callout's page, and can change or remove that list. An empty list means that nobody came, which differs from having no list.
- People on the roster can be added, and so can those whose account was disabled while they were on it. Those are offered after the roster, with "Has left". Nobody who is waiting to be let in can be added, disabled or not. One who is let in while disabled, as from an old screen, counts as having left.
- Someone who leaves stays listed until they're unticked. That includes someone whose invitation is withdrawn, who then keeps their name and qualifications, and can't be added again.
- Saving or removing is refused if the list or the callout's details differ from when the captain opened it, until they open it again. An answer that came meanwhile doesn't get it refused.
- A list isn't an answer. Anyone may still answer, and an arrival counts whether it's listed or not.
- Someone listed who has no saved arrival is *awaited*, even if they've left or said "I didn't go".
- The roll call names those awaited, those listed who say that they didn't go, and those who arrived unlisted. Those three include people who have left, and a marked callout has none of them.
- A list doesn't prevent marking or deleting, and correcting a callout keeps its list.
- What stays private is the answer "I didn't go", and the screens promise no more. A volunteer may work out who came, or who is listed, from a confirmed callout, a best case or their own reminders.

### Confirmed or provisional
- An arrival is *out of date* while its saved qualifications differ from the record for the callout's day, whether it's listed or not, and even if its volunteer has left. The minute, seats and color still go by the saved ones, and it doesn't make anyone awaited.
- A callout is "Confirmed" while it has a list, nobody is awaited and no arrival is out of date. Otherwise it's "Provisional". Its page and the log say which, and the log filters by it.
- A callout with a list has a *best case*: the first minute with a full crew if everyone awaited had been there at minute 0, with the qualifications that the record now gives them for that day. An arrival keeps its minutes, and has each qualification that either it or the record gives.
- While a callout with a list is provisional, its page shows everyone the best case, and how many arrivals are out of date, if any are.
- The roll call names everyone whose arrival is out of date, leavers included, with or without a list.
- If even the best case has no crew, it had no crew *for certain*. One with no list is never certain.
- Both kinds are on the chart and in every figure. A provisional dot is striped, and has its usual place, color and shape.
- "Callouts" says how many are confirmed, and "Never had a full crew" how many are certain.

### Who is asked
- A callout with a list reminds just those listed who haven't answered, for as long as that takes. One with no list reminds everyone who hasn't, for 30 days from when it's recorded. Either can be answered at any time.
- "Whom to ask" opens from the log, and from a roll call that awaits someone. It gives captains each awaited person, with links to their callouts of any date. The latest five show at first, and a button shows the rest. People with the most come first, and ties go by name. It shows who has left, and where they said that they didn't go.

### A callout that was recorded by mistake
- A captain marks it on its page, and can take the mark off again. An arrival gets that refused, with the reason. An "I didn't go" doesn't.
- It's left off the chart, the figures and the grid, and nobody is reminded of it. The chart's screen tells everyone how many of the period's entries are left out, if any are, even when that's all of them.
- It stays in the log, and its page opens. Both say "Recorded by mistake" in place of a verdict, so the log's "Waiting for" filter doesn't find it.
- It takes no new answer, not even "I didn't go", and says why. Saved answers stay, and their owners can withdraw them.
- It keeps its list, which can't be changed until the mark is off. Meanwhile it's neither confirmed nor provisional, has no best case, and awaits nobody.
- It keeps its date and time to itself, and is corrected or deleted like any other. Correcting it keeps the mark.
- Taking the mark off puts it back as if it had never been marked. So its 30 days of reminders still run from when it was recorded.

### Who the truck was waiting for
- Where several places were empty, the scarcer kind is named. If it lacked both a driver and a fourth person, it was waiting for a driver.
- In "Most often waiting for" and in each block of the grid, a callout that waited for both counts once toward "A driver" and once toward "A leader". "A driver and a leader" isn't named there.
- "A second driver or leader", "More hands" and "No arrivals reported" each count only for themselves. Ties name all that tie.
- A callout with no arrivals counts there, so "No arrivals reported" can come first while new callouts wait for answers.
- The figure above the chart gives its count, such as "6 of 10", out of all the callouts on the chart. A tie gives it once, and it's each one's count. If the truck never waited, there's none.

### Arrivals and qualifications
- The qualifications "held at the time" are those of the callout's day.
- A saved arrival changes only by its own volunteer's act. If the captain's record for that day comes to differ, they're reminded until they accept it or it's put back. They can't decline it.
- Withdrawing, or saying that one didn't go, and then reporting again makes a new arrival, with the captain's present record for that day.
- Correcting a callout may put a saved arrival in the future.

### The rest
- An account is one person.
- The log's search doesn't find "No full crew", and its "Full crew in" order puts those callouts last.
- Someone who is waiting to be let in gets no quota of their own.
- The station's clock is Santiago's.
- Correcting a callout's date or time leaves everyone's minutes as they reported them.
- Two callouts can't have the same date and time, so that one alarm isn't recorded twice.
- A callout's date and time are those on the station's clock, and look the same on every device.
- The time that the truck could have left allows for a change of the clocks. If the alarm was in the hour that the clock repeated or skipped, its minutes are just added on.
- A qualification counts for whole days, from its first through its last. Either may be in the future.
- Someone whose account is disabled leaves the roster, and their arrivals stay.
- Inviting someone again, or letting them in, never lowers their role.
- A volunteer can answer that they didn't go. To the other volunteers that looks the same as no answer.
- An arrival is a whole number of minutes, from 0 for someone who was at the station, up to a day.
- Up to one callout in twenty may be slower than the top of the chart's axis, which goes no higher than two hours. It's drawn at the top, which then reads as "20+ min".
- At every width from 360 px up, the days' panels are apart, each dot is in its own, and a dot's middle opens its callout. Below 1,024 px and on paper, each day has a row to itself.
- On the axis, a dot that would hide another is moved to the nearest free place in its panel, by up to two and a half dots' widths. Only where there's none do they overlap, and then they leave each other's middles clear if there's room for that. A neighbor may be moved to make room. Those with no crew are stacked, however many there are.
- A block of the grid is weak if most of its callouts had no crew. It's then filled in red, whoever was missing.
- Back, Forward and a reload keep the log's search, filters, order and page, which are in its address. If that page no longer exists, it shows the last. Opening it from the menu starts afresh. The company's table does the same.
- With forced colors, each cause keeps its shape and a stronger shade of its color, and "No wait" is a cross. Stripes and the night's shading stay. A weak block is filled with the color of text, and so are the crew's bars, while other bars are hollow.
- On a phone, a callout takes three lines of the log, so a long place is cut short there.
- "Half had a crew within" counts a callout with no crew as the slowest. That includes one that nobody has answered yet.
- "Whom to train next" ranks by callouts that would have gained a crew, and then by minutes saved. It leaves out skills that someone holds today.
