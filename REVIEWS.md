# Reviews

## 2027-01-09, at 70b62e4
No bug found.

### What was tried
- The ticket's cases in the built program: `u` twice, after `b`, after a replay, a trace and the help, and with its spot taken.
- 18,000 random keys in the built program, in 12 parks, with pastes, bad bytes and resizing from 1 to 200 columns. Another 24,000 went through the view, with time passing, in 60 parks. Nothing panicked.
- Each size limit in NOTES.md, the help on small screens, a whole morning at 500 by 140, and terminals with 16 and 256 colors.
- Parks that are negative, the largest, too large or not numbers, and SIGTERM, SIGHUP and SIGINT during a morning, which all put the terminal back.
- 5,000 mornings, which took 7 s and at most 16 MB.
- 3,712 traces in 80 parks at 80 by 24. None had its words cut short.
- Pressing `b` for each teacher before every morning. It taught all of 30 parks the whole routine, in 8 to 21 mornings.

### For the owner to decide
None of these breaks a written rule, but each could mislead a viewer or lose their work. Columns count from 1 at the pines, and rows from 1 at the pond.

1. **`u` says nothing when its spot is taken.** In park 9, press ←, Tab, ←, ←, Tab, Tab, `u`. Noor has Mei's old spot, so Mei stays in column 2, and the screen doesn't change at all. That's also how it looks when she's already back. If the viewer now presses Space, the morning goes ahead with her there, and `u` has forgotten column 3. NOTES.md asks what `u` should do here. Should the screen at least say why it did nothing?
2. **A trace can show someone copying through a teacher.** In park 9, skip eight mornings, then press Tab, ↓, `m`. The line from Cleo to Gus runs straight through Noor, as if she had blocked Gus's view or passed the mistake on. She wasn't there when Gus copied it: a trace has people facing as they did then, but standing where they are now. The words are right. Should it show the teachers somewhere else, or leave them out?
3. **An older line in a trace can come from behind.** In park 141, skip two mornings and press `m`. Dev faces the pond, and has a line from Finn, who is behind. README.md warns of this. With the teachers left alone, there were 22 such lines in 28,014 traces.
4. **Nothing is saved, and nothing asks first.** `q` ends a season at once, even from the help. Space also begins a morning, which can't be taken back, while the screen only says "The park needs 49 columns and 19 rows".
5. **With 16 colors, "a moment late" and "unsure" are the same yellow,** as with `TERM=xterm`. With 256 they differ.
