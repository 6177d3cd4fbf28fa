# Notes

## Rules that must always hold

### The survey
1. No row of the survey that I'm charting is skipped without my being told.
2. A position with up to six decimals is the same place when it's rewritten with full floating-point digits.
3. No decision or undo changes the survey or the tolerance.

### The chart
4. Every printed depth is one that was measured, at the place where it was measured.
5. A printed figure never shows deeper water than was measured. One in feet is less than a foot from the depth as it's kept, to the millimeter.
6. An omitted point that's shallower than its nearest printed neighbor by more than the tolerance is always flagged, whatever I swap, add, refer, switch or undo.
7. Selected labels never overlap, in the unit that they're printed in.
8. The unit that the screen and selection.csv give is always the one that their labels are in.
9. The survey's least depth is always printed when a draft begins, whether as a first selection or by being carried over.

### Saving
10. However I leave, and whatever happened to the folder, my decisions are saved where I can resume them, unless I discarded them or was told that they weren't saved. A saved selection always comes with its own list of concerns.
11. A save never replaces a draft that this run didn't open or write.

### Carrying over
12. Carrying over loses nothing silently. Each old label or referred sounding is still printed or referred at the same depth, or is in changes.csv.
13. No fresh sounding arrives already referred, and every rule of a draft holds for the new survey.
14. Carrying over never changes the old draft's files, or either survey.

## Other rules
These are the ones that neither SPEC.md nor README.md gives.

### Reading a survey
- One bad row refuses the whole survey, even if it already has a draft. The exit code is 1, and no file or folder is made. A second column named x, y or depth refuses it too. Other columns are ignored, and needn't be UTF-8.
- A depth outside -9,000 to 12,000 m makes a bad row. So does a line break in any column, whether it's LF or CR.
- A depth is judged as a "no data" mark once it's rounded down to the millimeter, so 9999.0004 and -998.9996 are refused too. Those values are fine as x or y.
- The old survey of a draft that's carried over is rounded like any other, so a draft that's damaged by the rounding can't be carried over either.

### Labels
- In meters, labels are rounded down to tenths of a meter in less than 21 m of water, to halves in less than 31 m, and otherwise to whole meters. A foot is 0.3048 m. In both units, a drying height is printed with a minus sign.
- A character is 1.5 by 3 mm on paper. A label is centered on its sounding, and labels side by side stay a character apart. Its room is that of its figure in the draft's unit, even when it's carried over.
- Wherever soundings are taken from the shallowest down, the earlier line comes first among equal depths.
- The top of a shoal is proposed even within the spacing. It's the shallowest sounding in a block 4.5 mm square on paper, and more than the tolerance above another there. A sparse survey may have few, and so few crowded spots.

### The queue and its decisions
- The tolerance runs from the neighbor's measured depth, and not from its rounded figure.
- A spot is all the open soundings of one kind that share a nearest label. The worst hidden shallows come first, then crowded spots, and then referrals.
- A sounding that's both crowded and hidden is shown as hidden. A hidden shallow can't be dismissed, only printed or referred.
- A swap may drop a shallower depth, after a warning. That depth is then flagged like any other omitted point. So even the survey's least depth may leave both tables, if it's within the tolerance of its nearest label.
- A referral stays listed until it's withdrawn. If later edits or carrying over make one of its soundings a hidden shallow, it's listed as one, but stays referred and isn't counted as open.
- Undo goes back only to the start of this run.

### Switching the unit
- A draft that was saved with no unit is in meters.
- A switch gives the labels room from the shallowest down, and displaces those that have none. So one that was added in feet can be displaced by switching to meters.
- Switching works when the queue is empty too. It and its undo stay on the chosen sounding, unless displacing a label takes that out of the queue.

### The screen and the keys
- On a screen of at least 60 columns by 24 rows, the counts, the scale and the tolerance are shown whole, on more rows if need be. A smaller one has as many of them as fit whole in one row, in that order. On one of five rows or fewer, they're left out while a dialog is open, since it would cover part of them.
- Spaces around a referral's note are dropped. The screen shows up to five rows of it, and concerns.csv has all of it.
- `=` acts as `+`, and Alt with a letter acts as that letter.

### Opening a folder
- Other options than the draft's, a changed survey file, a damaged draft.json, a second run, a link in a save's way, or tables in the folder with no draft are refused with exit code 1. For a changed survey, the message names `--from`.
- Only the folder that a run opened is closed to a second run. One that's made again can be opened twice, and whichever run saves there second is rescued.
- A resumed draft shows as not saved if any table isn't just what it would write, as after an edit by hand or with a draft.json from a backup.
- A changes.csv beside a draft that wasn't carried over is another draft's if it begins with that table's header. This one then shows as not saved, and a save removes it. Any other file of that name is left alone. With no draft in the folder, either kind is refused on opening.

### Saving
- A save replaces all of the draft's tables, so edits made to them by hand are lost. It replaces them even if draft.json has gone. One that's cut short may leave no selection.csv until the next save.
- Drafts are told apart by the bytes of draft.json. A run's own is the one that it last wrote in the folder, or else opened, or one that its failed save left. Any other is another's, even an earlier one of its own that's put back, one that's damaged, or one that the program isn't allowed to read.
- A rescue has all of the draft's files, and takes the first number that's free. It counts as saved, with the usual exit code, and the program says whether a link or another draft caused it. One that fails may leave its folder unfinished, and the next takes a new number.
- Standard error names a rescue only if that was the last save, even if it was made earlier with `w`.
- A save leaves a link's target alone too, wherever that is. The files that mustn't be links are draft.json, the draft's tables, the `.NAME.new` that each is first written as, and a changes.csv that's another draft's. Beside a draft that wasn't carried over, a linked changes.csv that leads out of the folder can't be read, and so is left alone.

### Leaving
- The save after Ctrl-C, a signal or a closed terminal takes as long as it needs, and no further signal cuts it short. Only SIGKILL, or `kill -INT` twice while the screen is still busy, stops it sooner.
- Those don't save a first selection, or a draft that was just carried over, until there's a new decision.
- After a rescue, the draft.json that leaving checks is the one in the rescue's folder. One that can't be read, or that has become a link, counts as gone. The draft then has unsaved decisions until it's next saved, and `q` says why it's asking.

### Carrying a draft over
- An old sounding's *successor* is the new one at the same x and y. Several at one place are paired off, shallowest first. A new sounding is *fresh* if it succeeds none, or is shallower than its predecessor by more than the new tolerance.
- A sounding that's *proposed* is printed if its label has room, and otherwise is crowded. Successors of crowded soundings stay crowded unless they're printed, and those of kept ones aren't crowded unless they're proposed.
- Successors of labels are proposed first, from the shallowest down. If none has the new survey's least depth, its shallowest sounding goes before them.
- Then each other sounding, shallowest first, is proposed if it's a fresh top of a shoal, or is at least the spacing from every label and crowded sounding so far. It doesn't fill such a gap if its predecessor was at least the old spacing, at the old scale, from every old label.
- So a crowded sounding never fills a gap. If the label that crowded it is gone, it stays in the queue.
- A referral keeps its note, its turn, and its soundings' successors that aren't fresh. With none, it ends.
- The screen counts a label as carried over if its successor is printed, at any depth, and a referral if any of it is left.
- In changes.csv, a sounding has one row, for the first that applies of `gone`, `displaced`, `added` and `changed`. Rows go by old line, and then those with none by line. Carrying over again starts a new table.
- `--from` or `--from-survey` without the other gives exit code 2. The code is 1, and no file or folder is made, if FOLDER has a draft or tables, if OLD_FOLDER has no draft or couldn't be resumed with OLD.csv, or if no sounding has a successor.
- The old folder is closed to other runs only while it's being read, and links within it are followed.
