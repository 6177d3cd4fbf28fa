# Reviews
The second review's bug has been mended, and so have cases 1, 6, 7 and 8. The owner has decided that the other cases stand as built.

## 2027-01-07, at b884802
**No bug found.** The cases under "For the owner to decide" follow the rules as they're written, but could hurt a user.

### What was tried
All of it was done with the built program, on a terminal.
- 600 random surveys, with ties, shared places and depths where a figure changes its width. Each had random keys, undo back to the start, `f` twice, a resume, a carry-over to a corrected survey, and Ctrl-C. A separate script checked the saved labels, their room, the hidden shallows, and that carrying over lost nothing silently.
- Surveys with a byte-order mark, other line endings, blank lines, quotes, a second header, repeated rows, odd ways of writing a number, and the ends of each range. Also one from a pipe, one replaced while open, and the program's own tables as surveys.
- Linked folders and files, a second run, a draft.json that was cut short, a save that hit a file size limit, and a folder that was deleted or replaced by a file.
- Keys sent all at once and one by one, pastes, odd text in notes, screens from 1 by 1 to 200 by 60, Ctrl-Z, and closing the terminal while suspended.
- A million soundings in ten shapes, such as all at one place, a ring, a north-south strip and all printed. No opening, switch, save, resume or carry-over took over eight seconds.

### For the owner to decide
Worst first. A survey's rows follow the header `x,y,depth`, and the options are the defaults, unless others are given.

1. **Two ditto marks in a remarks column hide a row, with no warning.** This survey opens with "3 of 3 printed" and "Nothing is left to ask about". The 0.8 m rock is in neither table.

       x,y,depth,bottom
       0,0,12,rock
       500,0,11,"
       1000,0,0.8,"
       1500,0,12,sand

   By the rules of CSV, all that's between the two quotes is one remark, so this isn't counted as a bug. With a third ditto mark, the survey is refused. But NOTES.md says that other columns are ignored, and this isn't among the mistakes that README.md warns of. Should a cell that runs over several lines be refused, or at least one that has a line like a sounding in it?
2. **A survey with heights in place of depths is charted upside down.** `0,0,-12` and `100,0,-0.8` print only -12.0, with nothing to ask, so the 0.8 m rock is in neither table. README.md says that depth is positive downward, but doesn't list this among the mistakes that go unnoticed. Should it, or should a survey that dries everywhere bring a warning?
3. **A referral covers a danger that arose after it was made.** Open `0,0,4`, `40,0,5`, `50,0,12` and `1000,0,1`, and refer the crowded 5. Carry that over with the 4 corrected to 9. The 5 is now a hidden shallow, 4 m above its label, and concerns.csv lists it as one. But the screen says "0 open, 1 referred", though it was referred only for being crowded. Should it open again?
4. **A swap can take the survey's least depth out of both tables.** Open `0,0,4`, `40,0,4.4` and `50,0,12`, and press `s`. The screen warns beforehand, but the 4 is within the tolerance of the 4.4, so whoever gets the tables sees no trace of it. Should the least depth always be printed or listed?
5. **Going to feet and back can cost labels,** which is the open question in NOTES.md. The sample harbor, made 30 m deeper, prints 44 labels, and 41 after `f`. Save, resume and press `f`, and it still prints 41, with the other three in the queue. A switch can also leave the spot, though the ticket says that it doesn't: with `0,0,40`, `50,0,42`, `60,0,50` and `140,0,40.2` at `--spacing 20`, `f` displaces the 42, which clears the chosen 40.2.
6. **Quitting trusts a save whose folder has since been deleted.** Decide something, press `w`, delete the folder and press `q`. The screen still says "saved", the exit code is 0, and the decisions are gone. Should quitting look at the folder, and offer to save again?
7. **At 80 columns, a large survey cuts the top row short.** With a million soundings, 70,562 spots and `--tolerance 0.55`, it ends in "tolerance 0.5…", and the tolerance is shown nowhere else.

A survey in degrees, a "no data" mark of -99 and a last number that's cut off all do what README.md warns of. The owner has settled those.

## 2027-01-07, at 9c3dddf
A second review, which looked where the first didn't. **One bug found,** and five more cases for the owner.

### The bug
**If one of a draft's files is a symbolic link, the draft resumes as "saved", but no save works, and closing the terminal loses the decisions without a word.**

Input: open the cove of TICKET.md with the folder `out`, and press `w` and `q`. Give the table a name to publish it under, and leave a link in its place:

    cd out && mv selection.csv cove.csv && ln -s cove.csv selection.csv

Resume the draft, press `a`, close the terminal, and resume it again.

The right answer is "4 of 6 printed". NOTES.md says that a closed terminal saves any new decisions, that a save replaces all of the draft's tables, and that decisions are saved somewhere or she's told that they weren't (rules 6 and 9). The folder and every file in it can be written. It would also do to refuse the draft on opening, before there's anything to lose.

The program opens with "saved" and no warning. After the terminal is closed, it resumes with "3 of 6 printed" and "saved". The other ways of saving fail too, but do say so:
- `w`, or `q` and `y`, shows "Not saved: access is denied". That names no file and no link, so she can't tell what to mend. If the link is removed, `w` works.
- Ctrl-C exits with code 1, and the decisions are gone. Only then does standard error name the link.

A linked concerns.csv or draft.json loses them in the same way. So does a selection.csv that's linked to a file outside the folder, though that draft opens as "not saved".

### What was tried
All of it was done with the built program, on a terminal.
- 300 random surveys under various options, each resumed and carried over up to three times, with about 22,000 keys and resizes. A separate model of NOTES.md checked the screen after each one: the counts, the sentences' figures, distances and directions, and each label's text, place and underline on the map. It also checked the three tables, but for the spots' order. Nothing differed.
- The build from before there were feet (b47631a) against this one, in 30 random sessions. The saved files were the same byte for byte, and each old draft resumed as saved.
- Eleven signals, `nohup`, a terminal that's closed during a dialog or a flood of keys, and a suspended run with `kill %1`, `bg`, `disown` or `exit` in a shell.
- The mouse, Tab, paging, function keys and other terminals' escape codes, also inside dialogs. `NO_COLOR`, and a note of 300 KB.
- Options in other orders and spellings, odd folder names, one draft inside another, both surveys from pipes, a deleted parent folder, and tables replaced by folders or links.
- A million soundings at the ends of the options' ranges, and carried from one end to the other. No step took over ten seconds.

### For the owner to decide
Worst first, and numbered on from the first review's.

8. **A corrected survey that's written with full floating-point digits loses most of its matches.** A tool that writes `%.18e` turns 40.3 into `4.029999999999999716e+01`, which is rounded down to 40.299, and so is another place. The sample harbor, rewritten that way with no correction at all, carries over 11 of its 41 labels. With two referrals, changes.csv lists 78 soundings as `gone`, though none is. Nothing is lost silently, but her choices are undone. Should positions be rounded to the nearest millimeter?
9. **A survey that was converted from whole feet prints four in five of those depths a foot short.** 6 ft is 1.8288 m, which is kept as 1.828 and printed as 5. Depths of 1 to 10 ft print as 0, 1, 2, 3, 5, 5, 6, 7, 8 and 10. The ticket asks for this, and it errs on the safe side, but the label is then a whole foot from the depth in the file. Should README.md warn of it?
10. **Not every signal saves,** though NOTES.md and README.md just say "a signal". Press `a` on the cove, and send one. SIGHUP, SIGINT, SIGTERM and SIGQUIT save. SIGUSR1, SIGUSR2, SIGALRM and SIGXCPU (a limit on CPU time) end the run with nothing saved. Should they save, or should the pages name the four that do?
11. **A signal saves nothing while the terminal isn't taking output.** Press `a`, stop the terminal's output as flow control does, and send SIGTERM. After 100 seconds nothing was saved. It saved once the output was let go, but a shutdown would have killed it by then. Should the save come first?
12. **Alt with a letter acts as that letter.** Some terminals send Option-Right as Alt-f, so that arrow switches the labels to feet, which can displace some. The screen says so, and `u` takes it back. Should such keys be ignored?
