# Notes

## Rules that must always hold
1. A learner copies only someone who is in front of them, with nobody in the way, and never moves before that person does.
2. Anyone with no model and no memory of the move waits, and nobody else does.
3. Every copied mistake can be traced to whoever first made it.
4. The teachers always do the routine right, and on the count.
5. A learner remembers only what they came with or have done, and whatever they copy often enough sticks, right or wrong.
6. Nobody is sure of a wrong move without having copied it wrong at least four times.
7. Two people never stand on the same spot. The viewer moves only the chosen teacher, and only between mornings, so if another teacher is on the spot that `u` would go back to, nobody moves.
8. Only beginning a morning changes a memory, a trace or a morning's luck. A forecast, `u`, a replay, skipping and the speed change none of them.
9. Once a morning or a replay is showing, no other morning begins before Enter is pressed.
10. A move goes exactly as forecast (how people face, who waits, who copies whom, how late, and who is wrong) unless someone makes a new slip in it or in an earlier turn.
11. After `b`, no free spot for that teacher would help more.
12. In a trace, whoever copied the mistake is shown with the person they last caught it from in front of them, and nobody who is shown stands in the way of a line.
13. When `r` in a trace opens the replay, it shows somebody making that very mistake.

## Other rules that a user would notice
- The routine has 13 moves and goes once around, by quarter turns. A step goes out and comes back, so it doesn't change who sees whom.
- Nobody is painted over anyone else. A step that would run into someone is drawn shorter, or on the spot.
- Where two people have no room between them for a dotted line, a dot or two beside them stands for it.
- Each move has one wrong version: the opposite step, a similar pose, or facing the opposite way.
- "In front" is a wedge: at most two paces to the side for each pace ahead. Distance never hides anyone.
- A body is in the way if it's less than half a pace from the line of sight. Sight is judged as a move begins.
- The whole group finishes one move before the next begins.
- A wait lasts for that one move. They try again at the next, and if it was a turn that they missed, they still face the old way.
- A learner follows whoever they notice first. A distant model takes longer to notice, and is more often misread. A teacher within two paces, or a knight's move, is never misread.
- A learner with a hazy memory prefers a model. If nobody in view moves, they guess, and the more people they can see, the longer they hold out. A wrong guess replaces their memory with one that's as faint as a memory can be.
- Four copies make a beginner sure of a move. Going by a right memory counts half as much as copying. Copying it the other way wears a memory down, and then replaces it.
- Going by a wrong memory, hazy or sure, leaves it just as it was. Its owner goes on making the mistake, and others can copy it. Misreading a model counts as copying the move wrong.
- Two people who make the same slip separately have made two mistakes, and each copy leads back to the one it really came from.
- A sure learner starts on the count and copies nobody, unless they're wrong and have a close teacher in view.
- Someone who remembers a mistake, and then copies the same one from another origin, still remembers the first origin.
- In a trace, the maker and everyone on a line face as they did when that move began, on the morning when they first made or caught the mistake, even if they no longer have it. If the trace's histories give someone several mornings, the latest counts. Everyone else faces as the routine says.
- A trace's histories are those of what people remember, and of what they did on the last morning. So copying a mistake that they already remember counts as catching it only until the next morning.
- In a trace of a wrong turn too, heads point as they did before turning. A step is drawn from the facing that's shown.
- Four learners start with no memories. The other eight get hazy ones by chance, mostly of the turns, so in a rare park one of them has none either. Learners keep off the edges and never start three abreast, so a teacher can always be put close in front of any of them.
- A teacher who is moved skips over taken spots, and stops at the edge.
- Between mornings or in a forecast, `u` sends the chosen teacher to where they stood during the last morning, or before the first, to where they started. Only beginning a morning changes that spot, so a second `u` does nothing.
- When `u` is refused, the line above the lawn reads as in "Mei can't go back: Noor is on that spot." It stays until another of that screen's keys is pressed. `?` counts, and so does a key with nothing to do, such as an arrow at the edge, or `r` before the first morning. A teacher who is already back gets no message.
- Two teachers who have swapped spots need an arrow or `b` before either can go back.
- After `u`, the same teacher is chosen, the preview keeps its facing, and a forecast stays on the same move.
- When a morning is over, ↑, ↓, Tab, `+` and `-` work as in a pause, and leave it over. → pauses it on the last move.
- The preview between mornings shows a move that no learner remembers, whatever they really know.
- A forecast counts as between mornings, so the teachers can be moved in it, and they stay where they were put.
- A new slip is misreading a right model, or misremembering a right move. In a forecast, remembered mistakes are still made and copied, a close teacher still puts them right, and a missed or wrong turn carries into the moves after it.
- A move is "known" only if its learner is sure of the right version. A right guess from a hazy memory is "helped", and so is a wrong habit that a teacher puts right.
- A forecast opens on the first move in which anyone would wait or be wrong, or else on move 1. It stays on the same move while teachers are chosen and moved, and `,` and `.` wrap round.
- A forecast draws everyone holding the move that they would make, with heads pointing as they would when it begins, even in a turn.
- "Lost at a turn" names the learners who would begin the shown move facing otherwise than the routine says, in the chart's order.
- If a teacher's own spot ties for the most helped moves, `b` leaves them there. Other ties go to the fewest wrong moves, then the row nearest the pond, then the column nearest the pines.
- "Learned" is the share of the learners' moves that they're sure of and have right.
- The words under the park get three rows, and end in "…" if they need more. A trace always names its maker.
- With 16 colors or more, the legend's six colors all differ, and no dotted line is the color of the ground under it.
- At 80 by 24, every screen's keys fit on the bottom row, and the help shows whole.
- The chart needs 69 columns and 21 rows, and its whole key needs 24 rows. Below 49 columns or 19 rows, the program asks for more room.
