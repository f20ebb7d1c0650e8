# Notes

## Open questions
- **Does "the qualifications held at the time" mean at the callout, or when the volunteer reports?** We took it to mean at the callout, since reports come days later. So the captain records each qualification with its dates.
- **What if the captain's record was wrong when someone reported?** A saved arrival keeps what it had. The app tells its volunteer that the record now differs, and only they can bring it up to date. They can't decline, so the reminder stays until they accept or the record is put back. The same happens if the callout is corrected to a day on which they held something else.
- **Should a captain be able to set aside a wrong answer?** Rule 5 says no. So once a volunteer has left, their wrong minutes or outdated qualifications stay in the chart, and the roll call no longer lists them. And by rule 9, one "I didn't go" keeps a callout that was recorded by mistake on the chart, as "No full crew", until it's withdrawn. The alternative is a visible mark that leaves an answer or a callout out of the figures.
- **Should a withdrawn arrival remember its qualifications?** It doesn't. Someone who withdraws, or says that they didn't go, and then reports again gets what the captain's record then gives for that day. If the record has changed, that has the effect of accepting it, with no warning.
- **May a correction put an arrival in the future?** It may. If an alarm at 05:00 with a crew in 50 minutes is corrected at 06:00 to 05:59, the page says that the truck could have left at 06:49. Refusing would let one volunteer's wrong minutes hold up the captain's correction for up to a day.
- **Is an account one person?** We assume so, and rules 1 and 5 rest on it. A captain can invite a second address of their own under any name, and answer from it. Anyone can take another's name, and only the captain's list of accounts tells the two apart. The alternative is unique names that only a captain sets, which wouldn't stop the second account.
- **Who was the truck waiting for, if several places were empty until the last minute?** We name the scarcer kind. If it lacked both a driver and a fourth person, it was waiting for a driver.
- **Does "A driver and a leader" also count toward each of them in "Most often waiting for"?** It doesn't, since each callout has one color. So three of "A driver", three of both and four of "More hands" read as "More hands", though six lacked a driver.
- **Does a callout with no reported arrivals count in "Most often waiting for"?** Rule 4 says every figure, so it does, as "No arrivals reported". That can come first while a batch of new callouts waits for answers.
- **Is the company on Santiago's clock?** We assume so. It decides what today is, whether a time has passed yet, and the time that the truck could have left if the clocks changed meanwhile. In Magallanes, whose clock is an hour ahead in winter, a callout or an arrival would be refused for its first hour.

## Who may see and do what
- **A visitor** can sign in, or ask to join.
- **Someone who is waiting to be let in** sees only their own account.
- **A volunteer** sees the callouts, the chart, who arrived when, and who is qualified. They report, correct and withdraw their own answers.
- **A captain** is a volunteer who also records callouts and qualifications, lets people in, and sees email addresses and who said that they didn't go.

## Rules that must always hold
1. A crew is four different people: a driver, a leader and two others. One person never fills two places, even if they're qualified for both.
2. A callout's time is the first minute at which such a crew was at the station.
3. The truck is never said to have waited for a kind of person that it already had.
4. A callout that never reached a full crew stays on the chart, and counts in every figure.
5. Nobody enters, changes or removes another person's answer. That includes the captain.
6. A volunteer has at most one answer for a callout.
7. An arrival is saved with the qualifications that its volunteer held on the day of the callout, and nothing that the captain does later changes it.
8. Only a captain records, corrects or deletes a callout, or says who is qualified.
9. A callout can't be deleted once anyone has answered it.
10. Nobody records a callout that hasn't happened yet, or reports an arrival that hasn't.
11. Nobody outside the company sees its callouts, its answers or its members.

## Other rules
- Correcting a callout's date or time leaves everyone's minutes as they reported them.
- Two callouts can't have the same date and time, so that one alarm isn't recorded twice.
- A callout's date and time are those on the station's clock, and look the same on every device.
- The time that the truck could have left allows for a change of the clocks. If the alarm was in the hour that the clock repeated or skipped, its minutes are just added on.
- A qualification counts for whole days, from its first through its last. Either may be in the future.
- Someone whose account is disabled leaves the roster, and their arrivals stay.
- Inviting someone again, or letting them in, never lowers their role.
- A volunteer can answer that they didn't go. To the other volunteers that looks the same as no answer.
- An arrival is a whole number of minutes, from 0 for someone who was at the station, up to a day.
- Up to one callout in twenty may be slower than the top of the chart's axis, which goes no higher than two hours. It's drawn at the top, which then reads as "20+ min".
- On the axis, up to three callouts with the same minute and nearly the same time are drawn a little apart, and any more overlap. Those with no crew are stacked, however many there are.
- "Half had a crew within" counts a callout with no crew as the slowest. That includes one that nobody has answered yet.
- A volunteer is reminded of a callout for 30 days from when it's recorded, and can answer it at any time.
- "Whom to train next" ranks by callouts that would have gained a crew, and then by minutes saved. It leaves out skills that someone holds today.
