# Follow Whoever You Can See

This is a park of tai chi learners in your terminal, for watching how a group learns by copying. Three teachers know the routine by heart. Twelve learners copy whoever is in front of them, a moment late, so every turn changes who is leading. Between mornings you move the teachers around, and watch the group learn the routine, along with any mistakes that were copied often enough.

    stet build
    tmp/main        # a new routine and group
    tmp/main 9      # park 9, which always starts the same

It looks best at 80 by 24 or larger. Lateness and lit spots need a terminal with color, though 16 colors are enough. `?` shows the help, and `q` quits. Nothing is saved.

## A first visit
Start with `tmp/main 9`. Mei, Noor and Otto, the teachers, wear white and stand by the pond. Each head points the way that its owner faces, and dotted lines show who copies whom. The chart on the right shows what each learner remembers of each move.

**Watch a morning.** Press Space, and the group begins its routine. Colors run from green through yellow to orange as people get later. A blue `?` marks someone who is waiting, and a pink `!` someone who is making a mistake. When the group turns its back on the pond, the teachers are behind it, and the learners have to lead. Once the heading says "Morning 1, over", press Enter, and the words under the lawn begin:

    That morning had 46 waits and 10 wrong moves. The routine is 0% learned.

**Trace a mistake.** Press `m` to see the most widespread of those mistakes, and the lines along which it spread:

    Move 7: Lift the Sun instead of Carry Two Buckets
    First made by Cleo on morning 1 → Gus → Hana
    Made or remembered now by Ada, Bo, Cleo, Gus, Hana

Press `r` to see it being made, and then Enter to leave the replay.

**Move a teacher.** The words say "gate 0", since a new move would reach nobody while the group faces the gate. Press ↓ three times to take Mei to that side, and they change:

    Learners that a new move would reach: pond 11, sunrise 8, gate 7, pines 7.

Press Space to begin the second morning, and Enter to skip to its end. Fewer people had to wait:

    That morning had 35 waits and 13 wrong moves. The routine is 0% learned.

A move counts as learned once a learner is sure of it and has it right, which takes several mornings. Keep going, and try to teach everyone the whole routine.

## The screens
### During a morning
| Key | What it does |
|-|-|
| Space | It pauses, or plays on. |
| ← → | They go to another move. |
| ↑ ↓ | They choose someone, tell their story and light the spots that they can see. |
| + - | They change the speed. |
| Enter | It skips the rest, or goes on once the morning is over. |

A morning or a replay that plays to its end stays on its last picture until you press Enter. Space does nothing there, and ← and → go back into it, paused.

### Between mornings
The lawn is a preview of how a move would spread if no learner remembered it.

| Key | What it does |
|-|-|
| Space | It begins the next morning. |
| arrows | They move the chosen teacher. |
| Tab | It chooses another teacher. |
| u | It sends the chosen teacher back to where they stood during the last morning, or before the first, to where they started. If another teacher is there, the line above the lawn says who, so move that one first. |
| t | It turns the group in the preview. |
| f | It forecasts the next morning. |
| m | It traces the mistakes. |
| r | It replays the last morning. |

### A forecast
A forecast shows the next morning as it would go if nobody made a new slip. Unlike the preview, it goes by what people remember, mistakes and all, and by who would miss a turn. The lawn shows one move, and the chart gives each of the learners' 156 moves a mark:

| Mark | Name | What it means |
|-|-|-|
| `▇` | known | The learner is already sure of the move, and has it right. |
| `+` | helped | They would do it right, but don't know it yet. |
| `?` | waiting | They would have nothing to go by. |
| `!` | wrong | They would make or copy a remembered mistake. |

A forecast counts as between mornings, so Space, the arrows, Tab and `u` work in it too. `,` and `.` go to another move. `b` puts the chosen teacher on the best spot, which is the one that gives the most helped moves with everyone else staying put. `f`, Enter or Escape closes the forecast, and leaves the teachers where they are.

### A trace
A trace shows the learners, without the teachers, and the path of one mistake. ← and → go to another mistake, and `m`, Enter or Escape closes the trace. The same wrong move from another maker, or from another morning's slip, is a different mistake.

`r` replays the move in which the mistake was made on the last morning. If it's only remembered, and nobody made it then, the trace says "but not in the replay", and `r` does nothing.

A trace has two limits:
- After `r`, the lawn shows that very mistake, but the words are those of any replay, and needn't name its maker. They follow whoever was last chosen with ↑ or ↓, and a long list of makers can end in "…" first.
- People face as they did on the latest morning that they made or caught the mistake, so an older line can seem to come from behind them.

## What's proved
A learner's *model* is the person they copy. A teacher is *close* within two paces, or a knight's move. A *slip* is a new mistake, made by misreading a right model or misremembering a right move, and a morning's *luck* decides who slips.

In every move:
- A learner copies only someone who is in front of them, with nobody in the way, and starts later than that person. The view takes in two paces to each side for each pace ahead, and someone who stands squarely between always blocks it.
- Someone waits exactly when they have no memory of the move and can see nobody do it.
- A learner who isn't sure follows whoever they notice first. One with a hazy memory waits a while for a model, and guesses only if nobody in view has started by then.
- A sure learner starts on the count and does as they remember, unless they're wrong and have a close teacher in view. No other learner starts on the count.
- The three teachers do it right, on the count. Anyone with a close teacher in view does it right too.

Over any number of mornings:
- Each move starts from where people stand, the way that the last move left them facing, and what they had learned by the end of the morning before.
- A learner remembers only what they came with or have done. Going by a right memory counts half as much as copying, and going by a wrong one leaves it just as it was. A wrong guess replaces a hazy right memory at once, with the faintest there is. Waiting teaches nothing.
- Four copies in a row, all right or all wrong, make someone who had no memory of a move sure of it. Nine make any learner sure of the way that they copied.
- Nobody is sure of a wrong move without having copied it wrong on at least four mornings. Misreading a model counts as copying it wrong.
- Every mistake that's made or remembered has a true history: who first slipped and on which morning, and then each person who copied it from the one before, down to whoever has it now.
- No two people have the same spot. The viewer moves only the teachers, and only between mornings. Nothing but beginning a morning changes what anyone knows.
- Once a morning or a replay is showing, no other morning begins before Enter is pressed.

In a forecast:
- It goes by the same rules as a morning, from where people stand and what they remember now, and nobody in it makes a new slip.
- When the morning comes, each move goes exactly as forecast (how people face, who waits, who copies whom, how late, and who is wrong) unless someone makes a new slip in it or in an earlier turn.
- It changes no memory, no trace and no morning's luck.
- Its totals are the counts of the learners' helped, waiting, wrong and known moves.
- `b` moves only the chosen teacher, and afterward no free spot for them would give more helped moves.

When a teacher is sent back with `u`:
- Between mornings or in a forecast, the chosen teacher goes to where they stood during the last morning, or before the first, to where they started. Only beginning a morning changes that spot.
- If someone else is on that spot, they're given as the reason, and nothing else changes. No reason is given for a teacher who goes back, or is back already.
- Nothing changes during a morning, a replay or a trace.
- Nobody else moves, and no memory, trace or morning's luck changes.
- The same teacher stays chosen, and the preview keeps its facing. A forecast follows at once, and stays on the same move.

In what the screen is given to draw (the drawing itself is only tested):
- During a morning, a figure stays as it was until its owner starts. If a learner is moving, their model was already moving a tick earlier. Only someone who waits is marked as waiting, and only someone who is wrong as mistaken.
- During a morning, each dotted line joins a learner to their model. The spots that are lit are exactly those that the chosen person could see as the move began.
- In a forecast, everyone faces as they would when the move begins, just those who would wait or be wrong are marked so, each line joins a learner to their model, and the chart has each learner's outcome for each move.
- After a morning, the viewer is told that everyone knows the whole routine by heart exactly when every learner is sure of every move and has it right.
- The list of mistakes has every one that was made on the last morning or is remembered, just once and under whoever first made it, and no other.
- A trace shows all of the learners and no teachers, and nobody in it is in the way of a line.
- A trace picks out whoever first made the mistake, and marks those who have it. It has a line wherever the mistake passed between two people on its way to them, and nowhere else.
- In a trace, the maker and everyone on a line face as they really did when that move began, on the latest morning that the trace gives them. If they caught the mistake then, the person they caught it from is in front of them. Everyone else faces as the routine says.
- `r` in a trace pauses the last morning while somebody is making that very mistake. If nobody made it that morning, nothing changes.

## What's only tested
- Drawing the screen is only tested, and so is choosing which screen or which mistake to show. Tests read the cells of an 80 by 24 screen, to see who moves on each tick, which spots are lit, whom a trace joins and which way heads point. Others draw packed crowds at a range of sizes, to see that nobody is drawn over and that every line shows.
- So are the words and numbers on the screen, except for saying that everyone knows the routine. A mistake's history and a forecast's totals are proved right, but printing them isn't.
- The colors are tested. With 16, 256 or more, the legend's six differ, and no dotted line is the color of the ground under it.
- Tests cover the chart of memories, the pose or step that a figure makes, the way that the routine has people face in a trace, and the preview.
- They also cover which move a forecast opens on, who is lost at a turn, and how ties for the best spot are broken.
- Every printable key, the arrows, Tab, Enter and Escape are tried on each screen, to see what each does, which take away the "can't go back" message, and that none changes the park while the help is open. The speeds are timed.
- How far off the line of sight a body still blocks it is compared with a ruler, for every three spots on the lawn.
- A few examples show how distance slows a learner down, and how likely a slip is.
- Inventing the routine, placing the learners and giving them their first memories are tested. All that's proved of those memories is that they have no mistakes.
- In 5 parks, a group that's left alone learns some mistakes, and in 20, a patient viewer teaches it the whole routine.

The proofs don't rule out a crash or a hang. Indexes and arithmetic that the compiler couldn't prove safe are checked as the program runs.
