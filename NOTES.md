# Notes

## Open questions about the spec
- **How wide is "in front"?** Taken as a wedge: at most two paces to the side for each pace ahead. Distance never hides anyone.
- **How long does someone wait?** For that one move. They try again at the next, and if it was a turn that they missed, they still face the old way.
- **Who first made a mistake that two people made separately?** Both did. They count as two mistakes, and each copy leads back to the one it really came from.

## Rules that must always hold
1. A learner copies only someone who is in front of them, with nobody in the way.
2. A learner never moves before the person they copy.
3. Anyone with no model and no memory of the move waits, and nobody else does.
4. Every copied mistake can be traced to whoever first made it.
5. The experienced members always do the routine right, and on the count.
6. A learner remembers only what they have done, and whatever they copy often enough sticks, right or wrong.
7. Two people never stand on the same spot, and the viewer moves only the experienced members, between mornings.
