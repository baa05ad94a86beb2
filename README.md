# Follow Whoever You Can See

A park of tai chi learners, in your terminal. Three people know the routine by heart. Twelve more copy whoever is in front of them, a moment late, so every turn changes who is leading. Between mornings you move the three around, and watch the group learn the routine, along with any mistakes that were copied often enough.

    stet build
    tmp/main        # a new routine and group
    tmp/main 3      # park 3, which always starts the same

It looks best at 80 by 24 or larger. Lateness and lit spots need a terminal with color, and 16 colors are enough. Nothing is saved.

| Between mornings | | During a morning | |
|-|-|-|-|
| Space | begin the next morning | Space | pause |
| arrows | move a teacher | ← → | go to another move |
| Tab | pick another teacher | ↑ ↓ | see through someone's eyes |
| u | send the teacher back | + - | change the speed |
| t | turn the group, to see who could follow | Enter | skip the rest, or go on once it's over |
| f | forecast the next morning | | |
| m | trace the mistakes | | |
| r | replay the last morning | | |

`?` shows help, and `q` quits.

A morning or a replay that plays to its end stays on its last picture, headed "over", until you press Enter. Space does nothing there, and ← and → go back into it, paused.

Between mornings or in a forecast, `u` sends the chosen teacher back to where they stood during the last morning, or before the first, to where they started. One press takes back all of their moves since then, and leaves the other teachers alone. If another teacher is standing on that spot, the teacher stays put, and the line above the lawn says who it is, so move that one first.

A head points the way that its owner faces, and the teachers wear white. Colors run from green through yellow to orange as people get later. A blue `?` is waiting, and a pink `!` is making a mistake. Dotted lines show who copies whom, and the chart shows what each learner remembers of each move.

A trace shows the twelve learners, and no teachers. The maker, and everyone on its lines, face as they did when the move began, on the morning when they made or caught the mistake. If it gives someone several mornings, the latest counts, so an older line can seem to come from behind them.

In a trace, `r` replays the move in which the mistake was made on the last morning. If it's only remembered, and nobody made it then, the trace says "but not in the replay", and `r` does nothing. The same wrong move from another maker, or from another morning's slip, is a different mistake. The words under the replay are those of any replay, and needn't name the traced maker.

To start, watch one morning, and see what happens when the group turns its back on the pond. Then send a teacher to the gate.

## The forecast
Between mornings, `f` shows the whole next morning as it would go if nobody made a new slip. Unlike the preview, it goes by what people remember, mistakes and all, and by who would miss a turn. The lawn shows one move as a still picture, with everyone facing as they would when it begins. The chart gives each of the learners' 156 moves a mark:

| Mark | | The learner |
|-|-|-|
| `▇` | known | is already sure of the move, and has it right |
| `+` | helped | would do it right, but doesn't know it yet |
| `?` | waiting | would have nothing to go by |
| `!` | wrong | would make or copy a remembered mistake |

The words below give the totals, what the chosen teacher's best spot would give, and who is lost at a turn. The best spot is the one that gives the most helped moves, with everyone else staying put.

| In a forecast | |
|-|-|
| `,` `.` | go to another move |
| arrows, Tab | move a teacher, or pick another |
| b | put the teacher on the best spot |
| u | send the teacher back to where they stood during the last morning |
| Space | begin the morning |
| f, Enter, Escape | go back, leaving the teachers where they are |

## What's proved
A learner's *model* is the person they copy. A teacher is *close* within two paces, or a knight's move. A *slip* is a new mistake, made by misreading a right model or misremembering a right move, and a morning's *luck* decides who slips.

In every move:
- A learner copies only someone who is in front of them, with nobody in the way, and starts later than that person. The view takes in two paces to each side for each pace ahead, and someone who stands squarely between always blocks it.
- Someone waits exactly when they have no memory of the move and can see nobody do it.
- A learner who isn't sure follows whoever they notice first. One with a hazy memory waits a while for a model, and guesses only if nobody in view has started by then.
- A sure learner starts on the count and does as they remember, unless they're wrong and have a close teacher in view. No other learner starts on the count.
- The three teachers do it right, on the count. Anyone with a close teacher in view does it right too.

Over any number of mornings:
- Each move starts from where people stand, the way that the last move left them facing, and what they had learned by the end of the morning before.
- A learner remembers only what they came with or have done. Going by a right memory counts half as much as copying, and going by a wrong one leaves it just as it was. A wrong guess replaces a hazy right memory at once, with the faintest there is. Waiting teaches nothing.
- Four copies in a row, all right or all wrong, make someone who had no memory of a move sure of it. Nine make any learner sure of the way that they copied.
- Nobody is sure of a wrong move without having copied it wrong on at least four mornings. Misreading a model counts as copying it wrong.
- Every mistake that's made or remembered has a true history: who first slipped and on which morning, and then each person who copied it from the one before, down to whoever has it now.
- No two people have the same spot. The viewer moves only the teachers, and only between mornings. Nothing but beginning a morning changes what anyone knows.
- Once a morning or a replay is showing, no other morning begins before Enter is pressed.

In a forecast:
- It goes by the same rules as a morning, from where people stand and what they remember now, and nobody in it makes a new slip.
- When the morning comes, each move goes exactly as forecast (how people face, who waits, who copies whom, how late, and who is wrong) unless someone makes a new slip in it or in an earlier turn.
- It changes no memory, no trace and no morning's luck.
- Its totals are the counts of the learners' helped, waiting, wrong and known moves.
- `b` moves only the chosen teacher, and afterward no free spot for them would give more helped moves.

When a teacher is sent back with `u`:
- Between mornings or in a forecast, the chosen teacher goes to where they stood during the last morning. Before the first morning, that's where they started.
- If someone else is on that spot, they're given as the reason, and nothing else changes. No reason is given for a teacher who goes back, or is back already.
- Nothing changes during a morning, a replay or a trace.
- Only beginning a morning changes the spot that they go back to.
- Nobody else moves, and no memory, trace or morning's luck changes.
- The same teacher stays chosen, and the preview keeps its facing. A forecast follows at once, and stays on the same move.

In what the screen is given to draw (the drawing itself is only tested):
- During a morning, a figure stays as it was until its owner starts. If a learner is moving, their model was already moving a tick earlier. Only someone who waits is marked as waiting, and only someone who is wrong as mistaken.
- During a morning, each dotted line joins a learner to their model. The spots that are lit are exactly those that the chosen person could see as the move began.
- In a forecast, everyone faces as they would when the move begins, just those who would wait or be wrong are marked so, each line joins a learner to their model, and the chart has each learner's outcome for each move.
- After a morning, the viewer is told that everyone knows the whole routine by heart exactly when every learner is sure of every move and has it right.
- The list of mistakes has every one that was made on the last morning or is remembered, just once and under whoever first made it, and no other.
- A trace shows all of the learners and no teachers, and nobody in it is in the way of a line.
- A trace picks out whoever first made the mistake, and marks those who have it. It has a line wherever the mistake passed between two people on its way to them, and nowhere else.
- In a trace, the maker and everyone on a line face as they really did when that move began, on the latest morning that the trace gives them. If they caught the mistake then, the person they caught it from is in front of them. Everyone else faces as the routine says.
- `r` in a trace pauses the last morning while somebody is making that very mistake. If nobody made it that morning, nothing changes.

## What's only tested
- Drawing the screen, and choosing which screen or which mistake to show. Tests read the cells of an 80 by 24 screen, to see who moves on each tick of a morning, which spots are lit, whom a trace picks out and joins, and which way their heads point. Others draw packed crowds at a range of sizes, to see that nobody is drawn over and that every line shows.
- All of the words and numbers on the screen, except for saying that everyone knows the routine. So a mistake's history and a forecast's totals are proved right, but printing them is only tested.
- With 16, 256 or more colors, that the legend's six differ, and that no dotted line is the color of the ground under it.
- The other colors, the chart of memories, which pose or step a figure makes, which way the routine has people face in a trace, and the preview between mornings.
- Which move a forecast opens on, who is lost at a turn, and how ties for the best spot are broken. The best spot is compared with a plain ranking of them all.
- That each key does what the screen says, which keys take away the "can't go back" message, and that `u` and the other keys leave the park alone while the help is open. Every printable key, the arrows, Tab, Enter and Escape are tried on each screen, and the speeds are timed.
- How far off the line of sight a body still blocks it. That's compared with a ruler for every three spots on the lawn.
- How distance slows a learner down, and how likely a slip is.
- Inventing the routine, where the learners stand, and what they remember at first, apart from its having no mistakes.
- That a group left alone learns some mistakes, in 5 parks, and that a patient viewer can teach it the whole routine, in 20.

The proofs don't rule out a crash or a hang. Indexes and arithmetic that the compiler couldn't prove safe are checked as the program runs.
