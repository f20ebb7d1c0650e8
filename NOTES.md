# Notes

## Open questions
- **Does "the qualifications held at the time" mean at the callout, or when the volunteer reports?** We took it to mean at the callout, since reports come days later. So the captain records each qualification with its dates.
- **What if the captain's record was wrong when someone reported?** A saved arrival keeps what it had. The app tells its volunteer that the record now differs, and only they can bring it up to date.
- **Who was the truck waiting for, if several places were empty until the last minute?** We name the scarcer kind. If it lacked both a driver and a fourth person, it was waiting for a driver.
- **Does a callout with no reported arrivals count in "Most often waiting for"?** Rule 4 says every figure, so it does, as "No arrivals reported". That can come first while a batch of new callouts waits for answers.
- **Is the company on Santiago's clock?** We assume so. It only decides what today is, and whether a time has passed yet.

## Who may see and do what
- **A visitor** can sign in, or ask to join.
- **Someone who is waiting to be let in** sees only their own account.
- **A volunteer** sees the callouts, the chart, who arrived when, and who is qualified. They report, correct and withdraw their own answers.
- **A captain** is a volunteer who also records callouts and qualifications, lets people in, and sees email addresses and who said that they didn't go.

## Rules that must always hold
1. A crew is four different people: a driver, a leader and two others. One person never fills two places, even if they're qualified for both.
2. A callout's time is the first minute at which such a crew was at the station.
3. The truck is never said to have waited for a kind of person that it already had.
4. A callout that never reached a full crew stays on the chart, and counts in every figure.
5. Nobody enters, changes or removes another person's answer. That includes the captain.
6. A volunteer has at most one answer for a callout.
7. An arrival is saved with the qualifications that its volunteer held on the day of the callout, and nothing that the captain does later changes it.
8. Only a captain records, corrects or deletes a callout, or says who is qualified.
9. A callout can't be deleted once anyone has answered it.
10. Nobody records a callout that hasn't happened yet, or reports an arrival that hasn't.
11. Nobody outside the company sees its callouts, its answers or its members.

## Other rules
- Correcting a callout's date or time leaves everyone's minutes as they reported them.
- Two callouts can't have the same date and time, so that one alarm isn't recorded twice.
- A callout's date and time are those on the station's clock, and look the same on every device.
- A qualification counts for whole days, from its first through its last. Either may be in the future.
- Someone whose account is disabled leaves the roster, and their arrivals stay.
- Someone who withdraws an arrival, or says that they didn't go, and then reports again has a new arrival. It gets what the captain's record then gives for that day.
- A volunteer can answer that they didn't go. To the other volunteers that looks the same as no answer.
- An arrival is a whole number of minutes, from 0 for someone who was at the station, up to a day.
- Up to one callout in twenty may be slower than the top of the chart's axis, which goes no higher than two hours. It's drawn at the top, which then reads as "20+ min".
- "Half had a crew within" counts a callout with no crew as the slowest. That includes one that nobody has answered yet.
- A volunteer is reminded of a callout for 30 days from when it's recorded, and can answer it at any time.
- "Whom to train next" ranks by callouts that would have gained a crew, and then by minutes saved. It leaves out skills that someone holds today.
