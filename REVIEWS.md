# Reviews

## 2027-01-09, at 70b62e4
No bug found.

### What was tried
- The ticket's cases in the built program: `u` twice, after `b`, after a replay, a trace and the help, and with its spot taken.
- 18,000 random keys in the built program, in 12 parks, with pastes, bad bytes and resizing from 1 to 200 columns. Another 24,000 went through the view, with time passing, in 60 parks. Nothing panicked.
- Each size limit in NOTES.md, the help on small screens, a whole morning at 500 by 140, and terminals with 16 and 256 colors.
- Parks that are negative, the largest, too large or not numbers, and SIGTERM, SIGHUP and SIGINT during a morning, which all put the terminal back.
- 5,000 mornings, which took 7 s and at most 16 MB.
- 3,712 traces in 80 parks at 80 by 24. None had its words cut short.
- Pressing `b` for each teacher before every morning. It taught all of 30 parks the whole routine, in 8 to 21 mornings.

### For the owner to decide
None of these breaks a written rule, but each could mislead a viewer or lose their work. Columns count from 1 at the pines, and rows from 1 at the pond.

1. **`u` says nothing when its spot is taken.** In park 9, press ←, Tab, ←, ←, Tab, Tab, `u`. Noor has Mei's old spot, so Mei stays in column 2, and the screen doesn't change at all. That's also how it looks when she's already back. If the viewer now presses Space, the morning goes ahead with her there, and `u` has forgotten column 3. NOTES.md asks what `u` should do here. Should the screen at least say why it did nothing?
2. **A trace can show someone copying through a teacher.** In park 9, skip eight mornings, then press Tab, ↓, `m`. The line from Cleo to Gus runs straight through Noor, as if she had blocked Gus's view or passed the mistake on. She wasn't there when Gus copied it: a trace has people facing as they did then, but standing where they are now. The words are right. Should it show the teachers somewhere else, or leave them out?
3. **An older line in a trace can come from behind.** In park 141, skip two mornings and press `m`. Dev faces the pond, and has a line from Finn, who is behind. README.md warns of this. With the teachers left alone, there were 22 such lines in 28,014 traces.
4. **Nothing is saved, and nothing asks first.** `q` ends a season at once, even from the help. Space also begins a morning, which can't be taken back, while the screen only says "The park needs 49 columns and 19 rows".
5. **With 16 colors, "a moment late" and "unsure" are the same yellow,** as with `TERM=xterm`. With 256 they differ.

## 2027-01-09, at 1088dd4
No bug found. This review looked where the one above didn't, and that one's five points are still open.

### What was tried
- 132,000 frames in 150 parks, at sizes from 49 by 19 to 130 by 50, with the teachers moved: every tick of two mornings, and every move of a forecast and every trace for six. Nothing panicked. They went through a `Session`, since the built program undoes an event that panics.
- 19,120 traces over 25 mornings, two thirds of the parks with the teachers moved at random. None had its words cut short at 80 by 24, and the longest history had five copiers.
- The words at widths from 49 to 80. Where they were cut short, they ended in "…", even when a whole sentence was left out.
- The speeds, by the clock. The fastest morning takes 6.9 s at both 80 by 24 and 400 by 110, and about as long with a key held down. It uses no processor time between mornings, and a key in a forecast takes under 3 ms.
- Ctrl-Z and `fg` during a morning, a terminal that stops reading for 12 s, one that closes while SIGHUP is ignored, piped input or output, `NO_COLOR`, `TERM=dumb` and `LANG=C`.
- The lit spots with 16 and 256 colors, keys pressed just as a morning ends, and going from a trace to its replay.

### For the owner to decide
None of these breaks a written rule.

1. **A late pause begins a morning for good.** In park 9, skip a morning, press `r`, and press Space just after the replay ends. Morning 2 begins, with no chance to move the teachers, and can't be taken back. A late ↓ or ← moves Mei instead, which `u` can undo. Should a morning hold its last move until a key is pressed?
2. **`r` in a trace may show a different mistake.** In park 30, skip two mornings, and press `m` and → three times. The trace is of Ada's wrong turn from morning 1. `r` then shows the same wrong turn "from Cleo on morning 2", and doesn't name Ada. It always replays the last morning, on which a remembered mistake may not have been made. That was so in 661 of the 19,120 traces, and in 334 of those the replay had the same wrong move from another origin. Should the trace say so?
3. **A habit can be credited to someone who didn't teach it.** In park 22, Dev misreads move 12 once, and then copies Esi's mistake on four mornings, which makes it a habit. After five mornings, the trace of what Dev remembers (`m`, ←) says "First made by Dev on morning 1". Esi's trace names him too, but only because he copied her that morning. NOTES.md gives this rule. Of 399 wrong habits after five mornings, 12 had at least three copies from a maker other than the one credited.
4. **`b` can add wrong moves, and the offer doesn't say so.** In park 54, skip a morning and press `f`. It offers "135 helped", and `b` takes the wrong moves from 2 to 7. They went up in 17 of 600 presses. The totals do show it afterward.
5. **Below 80 by 24, some keys are hard to find.** At 69 by 21, a forecast's bottom row loses "q quit", and the help stops before `b` and all of the keys for a morning. Page Down scrolls it, but nothing says so, and ↓ does nothing.
6. **With 16 colors, a faded line can't be seen on a lit spot,** since both are the same gray. With `TERM=xterm`, in park 9, press Space twice, ↓ six times and → twice. With `NO_COLOR`, the spots aren't lit at all.
