# Follow Whoever You Can See

A park of tai chi learners, in your terminal. Three people know the routine by heart. Twelve more copy whoever is in front of them, a moment late, so every turn changes who is leading. Between mornings you move the three around, and watch the group learn the routine, along with any mistakes that were copied often enough.

    stet build
    tmp/main        # a new routine and group
    tmp/main 3      # park 3, which always starts the same

It looks best at 80 by 24 or larger. Nothing is saved.

| Between mornings | | During a morning | |
|-|-|-|-|
| Space | begin the next morning | Space | pause |
| arrows | move a teacher | ← → | go to another move |
| Tab | pick another teacher | ↑ ↓ | see through someone's eyes |
| t | turn the group, to see who could follow | + - | change the speed |
| m | trace the mistakes | Enter | skip to the end |
| r | replay the last morning | | |

`?` shows help, and `q` quits.

A head points the way that its owner faces, and the teachers wear white. Colors run from green through yellow to orange as people get later. A blue `?` is waiting, and a pink `!` is making a mistake. Dotted lines show who copies whom, and the chart shows what each learner remembers of each move.

To start, watch one morning, and see what happens when the group turns its back on the pond. Then send a teacher to the gate.

## What's proved
In every move, given where people stand, how they face and what they remember:
- A learner copies only someone who is in front of them, with nobody in the way. That's never someone behind them or beside them, or behind a person who stands squarely between. The exact width of the view and of a body is only tested.
- A learner starts later than the person they copy.
- Someone waits exactly when they have no memory of the move and can see nobody do it.
- A new mistake names its maker and the morning. A copied or remembered one keeps that origin, and each copy adds the copier to its history.
- Anyone who knows the move by heart does it right, on the count.

Also:
- Practice leaves a learner remembering either what they just did or what they remembered before.
- By the rule for memory, nine copies in a row of one version make anyone sure of it.
- No two people have the same spot. Moving a teacher moves nobody else, and does nothing during a morning.

## What's only tested
- Carrying facings and memories from one move and one morning to the next. Over 40 mornings, each mistake's history is compared with what really happened.
- That a group left alone learns some mistakes, and that a patient viewer can teach it the whole routine, in 20 parks.
- Inventing the routine, the list of mistakes, the keys and all of the drawing.
