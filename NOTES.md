# Notes

## Open questions about the spec
- **How wide is "in front"?** Taken as a wedge: at most two paces to the side for each pace ahead. Distance never hides anyone.
- **How long does someone wait?** For that one move. They try again at the next, and if it was a turn that they missed, they still face the old way.
- **Who first made a mistake that two people made separately?** Both did. They count as two mistakes, and each copy leads back to the one it really came from.
- **Must a mistake be copied to become a habit?** Taken as no: one wrong guess replaces a hazy memory, and going by that memory then makes it sure. So nearly half of all wrong habits belong to someone who never copied the mistake. The alternative is for a wrong guess only to wear the memory down, as a wrong copy does.
- **Which way do people face in a trace?** As the routine says, since a trace spans many mornings. So someone who had missed a turn, or turned wrong, can seem to have copied a person behind them, as in about one copy in twenty. The alternative is to draw each as they faced when they caught it.
- **May the words under the park be cut?** Taken as yes: they get three rows, and end in "…" if they need more. At 80 columns that rarely cuts a move's list of makers, and on a narrow screen it often does. A trace always names its maker. The alternative is to take rows from the lawn.

## Rules that must always hold
1. A learner copies only someone who is in front of them, with nobody in the way.
2. A learner never moves before the person they copy.
3. Anyone with no model and no memory of the move waits, and nobody else does.
4. Every copied mistake can be traced to whoever first made it.
5. The experienced members always do the routine right, and on the count.
6. A learner remembers only what they have done, and whatever they copy often enough sticks, right or wrong.
7. Two people never stand on the same spot, and the viewer moves only the experienced members, between mornings.

## Other rules that a user would notice
- The routine has 13 moves and goes once around, by quarter turns. A step goes out and comes back, so it doesn't change who sees whom.
- Nobody is painted over anyone else. A step that would run into someone is drawn shorter, or on the spot.
- Where two people have no room between them for a dotted line, a dot or two beside them stands for it.
- Each move has one wrong version: the opposite step, a similar pose, or facing the opposite way.
- A body is in the way if it's less than half a pace from the line of sight. Sight is judged as a move begins.
- The whole group finishes one move before the next begins.
- A learner follows whoever they notice first. A distant model takes longer to notice, and is more often misread. A teacher within two paces, or a knight's move, is never misread.
- A learner with a hazy memory prefers a model. If nobody in view moves, they guess, and the more people they can see, the longer they hold out. A wrong guess becomes their memory.
- Four copies make a beginner sure of a move. Going by memory counts half as much as copying. Doing it the other way wears a memory down, and then replaces it.
- A sure learner starts on the count and copies nobody, unless they're wrong and have a close teacher in view.
- Someone who remembers a mistake, and then copies the same one from another origin, still remembers the first origin.
- Four learners start with no memories. The other eight get hazy ones by chance, mostly of the turns, so in a rare park one of them has none either. Learners keep off the edges and never start three abreast, so a teacher can always be put close in front of any of them.
- A teacher who is moved skips over taken spots, and stops at the edge.
- Skipping, replaying or changing the speed never changes what's learned.
- The preview between mornings shows a move that no learner remembers, whatever they really know.
- "Learned" is the share of the learners' moves that they're sure of and have right.
- The chart needs 69 columns and 21 rows, and its whole key needs 24 rows. Below 49 columns or 19 rows, the program asks for more room.
