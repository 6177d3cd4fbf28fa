# Reviews

## 2027-01-07, at b884802
**No bug found.** The cases under "For the owner to decide" follow the rules as they're written, but could hurt a user.

### What was tried
All of it was done with the built program, on a terminal.
- 600 random surveys, with ties, shared places and depths where a figure changes its width. Each had random keys, undo back to the start, `f` twice, a resume, a carry-over to a corrected survey, and Ctrl-C. A separate script checked the saved labels, their room, the hidden shallows, and that carrying over lost nothing silently.
- Surveys with a byte-order mark, other line endings, blank lines, quotes, a second header, repeated rows, odd ways of writing a number, and the ends of each range. Also one from a pipe, one replaced while open, and the program's own tables as surveys.
- Linked folders and files, a second run, a draft.json that was cut short, a save that hit a file size limit, and a folder that was deleted or replaced by a file.
- Keys sent all at once and one by one, pastes, odd text in notes, screens from 1 by 1 to 200 by 60, Ctrl-Z, and closing the terminal while suspended.
- A million soundings in ten shapes, such as all at one place, a ring, a north-south strip and all printed. No opening, switch, save, resume or carry-over took over eight seconds.

### For the owner to decide
Worst first. A survey's rows follow the header `x,y,depth`, and the options are the defaults, unless others are given.

1. **Two ditto marks in a remarks column hide a row, with no warning.** This survey opens with "3 of 3 printed" and "Nothing is left to ask about". The 0.8 m rock is in neither table.

       x,y,depth,bottom
       0,0,12,rock
       500,0,11,"
       1000,0,0.8,"
       1500,0,12,sand

   By the rules of CSV, all that's between the two quotes is one remark, so this isn't counted as a bug. With a third ditto mark, the survey is refused. But NOTES.md says that other columns are ignored, and this isn't among the mistakes that README.md warns of. Should a cell that runs over several lines be refused, or at least one that has a line like a sounding in it?
2. **A survey with heights in place of depths is charted upside down.** `0,0,-12` and `100,0,-0.8` print only -12.0, with nothing to ask, so the 0.8 m rock is in neither table. README.md says that depth is positive downward, but doesn't list this among the mistakes that go unnoticed. Should it, or should a survey that dries everywhere bring a warning?
3. **A referral covers a danger that arose after it was made.** Open `0,0,4`, `40,0,5`, `50,0,12` and `1000,0,1`, and refer the crowded 5. Carry that over with the 4 corrected to 9. The 5 is now a hidden shallow, 4 m above its label, and concerns.csv lists it as one. But the screen says "0 open, 1 referred", though it was referred only for being crowded. Should it open again?
4. **A swap can take the survey's least depth out of both tables.** Open `0,0,4`, `40,0,4.4` and `50,0,12`, and press `s`. The screen warns beforehand, but the 4 is within the tolerance of the 4.4, so whoever gets the tables sees no trace of it. Should the least depth always be printed or listed?
5. **Going to feet and back can cost labels,** which is the open question in NOTES.md. The sample harbor, made 30 m deeper, prints 44 labels, and 41 after `f`. Save, resume and press `f`, and it still prints 41, with the other three in the queue. A switch can also leave the spot, though the ticket says that it doesn't: with `0,0,40`, `50,0,42`, `60,0,50` and `140,0,40.2` at `--spacing 20`, `f` displaces the 42, which clears the chosen 40.2.
6. **Quitting trusts a save whose folder has since been deleted.** Decide something, press `w`, delete the folder and press `q`. The screen still says "saved", the exit code is 0, and the decisions are gone. Should quitting look at the folder, and offer to save again?
7. **At 80 columns, a large survey cuts the top row short.** With a million soundings, 70,562 spots and `--tolerance 0.55`, it ends in "tolerance 0.5…", and the tolerance is shown nowhere else.

A survey in degrees, a "no data" mark of -99 and a last number that's cut off all do what README.md warns of. The owner has settled those.
