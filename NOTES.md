# Notes

## Rules that must always hold
1. A callout's time is the first minute at which four different people were at the station: a driver, a leader and two others. One person never fills two places, even if they're qualified for both.
2. The truck is never said to have waited for a kind of person that it already had.
3. Every callout is on its period's chart and counts in every figure, even if it never reached a full crew. Its dot can be seen and opened, unless its panel is full there. The one exception is a callout that's marked "Recorded by mistake".
4. A volunteer has at most one answer for a callout, and nobody else enters, changes, removes or sets it aside. That includes a captain, whether they mark the callout, take the mark off or list people, and even once the volunteer has left.
5. An arrival is saved with the qualifications that its volunteer held on the day of the callout, and nothing that a captain does later changes it.
6. Only a captain records, corrects, marks, unmarks or deletes a callout, saves or removes its list, or says who is qualified.
7. A callout that has an answer is never deleted, and one that has an arrival is never marked, whoever acts first. That includes the arrival of someone who has left.
8. Nobody records a callout that hasn't happened yet, or reports an arrival that hasn't.
9. Nobody outside the company sees its callouts, its answers or its members.
10. A volunteer can't tell another's "I didn't go" from no answer, whatever is done with the callout's mark or its list.
11. A list never fills a seat, or changes a minute or a color.
12. A certain "no crew" stays so, and no minute beats its best case, whatever those awaited report and whoever accepts the record, with nothing else changed. Their reports alone never make the minute later.
13. Nothing done in the app makes two people on the roster newly share a name, even if they act at the same moment. Nobody is renamed, or loses their place on the roster, because someone else wants their name.

## Other rules
### Accounts
- A visitor can sign in, or ask to join. Someone who is waiting to be let in sees only their own account.
- A volunteer sees the callouts, the chart, who arrived when, how many are awaited or out of date, and who is qualified.
- A captain is a volunteer who also lets people in, and sees email addresses, who is listed and who said that they didn't go.
- The *roster* is everyone who has been invited or let in and isn't disabled, captains included. Someone whose account is disabled has left, and their arrivals stay.
- Inviting someone again, or letting them in, never lowers their role. One who is let in while disabled, as from an old screen, counts as having left.
- The list of accounts has those who are waiting first and those who are disabled last. The menu counts those who are waiting and aren't disabled.

### Names
- A name is *taken* if someone else on the roster has it, even if their invitation's link has expired. Someone who has left, or is waiting to be let in, doesn't hold one, though a leaver's stays on old callouts and lists.
- Comparing names ignores capitals, spaces at the ends, repeated spaces, and the accents of á, é, í, ó, ú and ü, whether those are typed as one character or two. Any kind of blank counts as a space. ñ isn't n. A name is saved as it was typed.
- A taken name is refused beside its field when someone on the roster renames themselves, and when a captain invites someone, for the first time or again. That saves nothing and sends no mail, and an earlier invitation's link still works.
- Someone who is joining or waiting is never told whether a name is taken, and may enter any.
- Letting someone in, giving them a role or enabling their account is refused if it would put them on the roster while their name is taken. The refusal gives the name, and says that one of the two must change it first. Someone who is disabled can't sign in, so then the other has to.
- Anyone may keep their name, with any change that the comparison ignores. So people who already share a name keep it, but one who gives it up or leaves the roster can't have it back while the other holds it.
- A captain that the server's settings add is always added, as "Captain", even if that's taken.

### Callouts and the clock
- A callout's date and time are those on the station's clock, and look the same on every device. Two callouts can't have the same, so that one alarm isn't recorded twice.
- No date is before 1851, and a place has at most 120 characters.
- The time that the truck could have left allows for a change of the clocks. If the alarm was in the hour that the clock repeated or skipped, its minutes are just added on.

### A callout that was recorded by mistake
- An arrival gets the mark refused, with the reason. An "I didn't go" or a list doesn't.
- A marked callout is left out of the figures and the grid as well as the chart, and nobody is reminded of it. The chart's screen tells everyone how many of the period's entries are left out, if any are, even when that's all of them.
- Its page and its row in the log say "Recorded by mistake" in place of a verdict, so the log's "Waiting for" filter doesn't find it.
- It takes no new answer, not even "I didn't go", and says why. Its saved answers can still be withdrawn.
- It keeps its list, which can't be changed until the mark is off. Meanwhile it's neither confirmed nor provisional, has no best case, and awaits nobody.
- It keeps its date and time to itself, and is corrected or deleted like any other. Correcting it keeps the mark.
- Taking the mark off puts it back as if it had never been marked. So its 30 days of reminders still run from when it was recorded.

### Answers and qualifications
- An answer is an arrival or "I didn't go", and its volunteer can give, correct or withdraw it at any time. An arrival is a whole number of minutes, from 0 for someone who was at the station, up to a day.
- A qualification counts for whole days, from its first through its last. Either may be in the future.
- An arrival is *out of date* while its saved qualifications differ from the record for the callout's day, whether it's listed or not, and even if its volunteer has left. The minute, seats and color still go by the saved ones, and it doesn't make anyone awaited.
- Its volunteer is reminded until they accept the record or it's put back. They can't decline it. "Update them all" saves one arrival at a time, for as long as the page stays open.
- A callout with a list reminds just those listed who haven't answered, for as long as that takes. One with no list reminds everyone who hasn't, for 30 days from when it's recorded.
- "Your latest answers" has the twelve for the latest callouts, apart from any that are out of date.

### The attendance list
- An empty list means that nobody came, which differs from having no list.
- People on the roster can be added, and so can those whose account was disabled while they were on it. Those are offered after the roster, with "Has left". Nobody who is waiting to be let in can be added, disabled or not.
- Someone who leaves stays listed until they're unticked. That includes someone whose invitation is withdrawn, who then keeps their name and qualifications, and can't be added again.
- Saving or removing is refused if the list or the callout's details differ from when the captain opened it, until they open it again. An answer that came meanwhile doesn't get it refused.
- A list doesn't prevent deleting a callout, and correcting one keeps its list.

### Confirmed or provisional
- Someone listed who has no saved arrival is *awaited*, even if they've left or said "I didn't go".
- A callout's page and the log say whether it's confirmed or provisional, and the log filters by it. A provisional dot has its usual place, color and shape under its stripes.
- A callout with a list has a *best case*: the first minute with a full crew if everyone awaited had been there at minute 0, with the qualifications that the record now gives them for that day. An arrival keeps its minutes, and has each qualification that either it or the record gives.
- While a callout with a list is provisional, its page shows everyone the best case, and how many arrivals are out of date, if any are.
- If even the best case has no crew, it had no crew *for certain*. One with no list is never certain.

### The roll call and "Whom to ask"
- The roll call names those on the roster who haven't answered or didn't go, and everyone whose arrival is out of date, leavers included.
- With a list, it also names those awaited, those listed who say that they didn't go, and those who arrived unlisted. Those three include leavers, and a marked callout has none of them.
- It says "Everyone has answered." once all who are on the roster or awaited have, even if that's with "I didn't go".
- "Whom to ask" opens from the log, and from a roll call that awaits someone. It gives captains each awaited person, with links to their callouts of any date. The latest five show at first, and a button shows the rest. People with the most come first, and ties go by name. It shows who has left, and where they said that they didn't go.

### The figures and the grid
- "Callouts" says how many are confirmed, and "Never had a full crew" how many are certain.
- "Half had a crew within" counts a callout with no crew as the slowest. That includes one that nobody has answered yet.
- "Most often waiting for" and the grid's blocks never name "A driver and a leader", which counts toward each. "A second driver or leader", "More hands" and "No arrivals reported" each count only for themselves. Ties name all that tie.
- That figure gives its count, such as "6 of 10", out of all the callouts on the chart. A tie gives it once, and it's each one's count. If the truck never waited, there's none.
- A block of the grid is weak if most of its callouts had no crew. It's then filled in red, whoever was missing.
- "Whom to train next" ranks by callouts that would have gained a crew, and then by minutes saved. It leaves out skills that someone holds today.

### The chart's dots
- Up to one callout in twenty may be slower than the top of the axis, which goes no higher than two hours. It's drawn at the top, which then reads as "20+ min".
- At every width from 360 px up, the days' panels are apart, each dot is in its own, and a dot's middle opens its callout. Below 1,024 px and on paper, each day has a row to itself.
- On the axis, a dot that would hide another is moved to the nearest free place in its panel, by up to two and a half dots' widths. Only where there's none do they overlap, and then they leave each other's middles clear if there's room for that. A neighbor may be moved to make room. Those with no crew are stacked, however many there are.
- With forced colors, each cause keeps its shape and a stronger shade of its color, and "No wait" is a cross. Stripes and the night's shading stay. A weak block is filled with the color of text, and so are the crew's bars on a callout's page, while other bars are hollow.

### The log
- Back, Forward and a reload keep the log's search, filters, order and page, which are in its address. If that page no longer exists, it shows the last. Opening it from the menu starts afresh. The company's table does the same.
- On a phone, a callout takes three lines of the log, so a long place is cut short there.
