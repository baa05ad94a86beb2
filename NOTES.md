# Notes

## Rules that must always hold
1. A learner copies only someone who is in front of them, with nobody in the way, and never moves before that person does.
2. Anyone with no model and no memory of the move waits, and nobody else does.
3. Every copied mistake can be traced to whoever first made it.
4. The teachers always do the routine right, and on the count.
5. A learner remembers only what they came with or have done, and whatever they copy often enough sticks, right or wrong.
6. Nobody is sure of a wrong move without having copied it wrong at least four times.
7. Two people never stand on the same spot. The viewer moves only the chosen teacher, and only between mornings, so if another teacher is on the spot that `u` would go back to, nobody moves.
8. Only beginning a morning changes a memory, a trace or a morning's luck. A forecast, `u`, a replay, skipping and the speed change none of them.
9. Once a morning or a replay is showing, no other morning begins before Enter is pressed.
10. A move goes exactly as forecast (how people face, who waits, who copies whom, how late, and who is wrong) unless someone makes a new slip in it or in an earlier turn.
11. After `b`, no free spot for that teacher would help more.
12. In a trace, whoever copied the mistake is shown with the person they last caught it from in front of them, and nobody who is shown stands in the way of a line.
13. When `r` in a trace opens the replay, it shows somebody making that very mistake.

## Other rules that a user would notice
### A move
- The routine has 13 moves and goes once around, by quarter turns. A step goes out and comes back, so it doesn't change who sees whom.
- Each move has one wrong version: the opposite step, a similar pose, or facing the opposite way.
- Sight is judged as a move begins. A body is in the way if it's less than half a pace from the line of sight, and distance never hides anyone.
- A distant model takes longer to notice, and is more often misread.
- The more people someone with a hazy memory can see, the longer they hold out before guessing.
- The whole group finishes one move before the next begins.
- A wait lasts for that one move. They try again at the next, and if it was a turn that they missed, they still face the old way.

### Memories
- Four learners start with no memories. The other eight get hazy ones by chance, mostly of the turns, so in a rare park one of them has none either.
- Copying a move the other way wears a memory down, and then replaces it.
- Someone who goes by a wrong memory, hazy or sure, makes the mistake again, and others can copy it.
- Someone who remembers a mistake, and then copies the same one from another origin, still remembers the first origin.

### Placing the teachers
- Learners keep off the edges and never start three abreast, so a teacher can always be put close in front of any of them.
- A teacher who is moved skips over taken spots, and stops at the edge.
- When `u` is refused, the line above the lawn reads as in "Mei can't go back: Noor is on that spot." It stays until another of that screen's keys is pressed. `?` counts, and so does a key with nothing to do, such as an arrow at the edge, or `r` before the first morning.
- Two teachers who have swapped spots need an arrow or `b` before either can go back.

### A forecast
- A right guess from a hazy memory is "helped", and so is a wrong habit that a teacher puts right.
- A forecast opens on the first move in which anyone would wait or be wrong, or else on move 1. It stays on the same move while teachers are chosen and moved, and `,` and `.` wrap round.
- Its words give the totals, what the chosen teacher's best spot would give, and who is "Lost at a turn". Those are the learners who would begin the shown move facing otherwise than the routine says, in the chart's order.
- If a teacher's own spot ties for the most helped moves, `b` leaves them there. Other ties go to the fewest wrong moves, then the row nearest the pond, then the column nearest the pines.

### A trace
- A trace's histories are those of what people remember, and of what they did on the last morning. So someone on a line may no longer have the mistake, and copying one that they already remember counts as catching it only until the next morning.

### The screen
- In a forecast everyone holds the move that they would make, and in a trace those who have the mistake hold that. Even in a turn, heads point as they did before it. A step is drawn from the facing that's shown.
- A step that would run into someone is drawn shorter, or on the spot.
- Where two people have no room between them for a dotted line, a dot or two beside them stands for it.
- When a morning is over, ↑, ↓, Tab, `+` and `-` work as in a pause, and leave it over. → pauses it on the last move.
- The "% learned" is the share of all 156 of the learners' moves.
- The words under the lawn get three rows, and end in "…" if they need more. A trace always names its maker.
- At 80 by 24, every screen's keys fit on the bottom row, and the help shows whole.
- The chart needs 69 columns and 21 rows, and its whole key needs 24 rows. Below 49 columns or 19 rows, the program asks for more room.
