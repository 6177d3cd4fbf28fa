# Notes

## Rules that must always hold

### The survey
1. No row of the survey that I'm charting is skipped without my being told.
2. A position with up to six decimals is the same place when it's rewritten with full floating-point digits.
3. No decision or undo changes the survey or the tolerance.

### The chart
4. Every printed depth is one that was measured, at the place where it was measured.
5. A printed figure never shows deeper water than was measured. One in feet is less than a foot from the depth as it's kept, to the millimeter.
6. An omitted point that's shallower than its nearest printed neighbor by more than the tolerance is always flagged, whatever I swap, add, refer, switch or undo.
7. Selected labels never overlap, in the unit that they're printed in.
8. The unit that the screen and selection.csv give is always the one that their labels are in.
9. The survey's least depth is always printed when a draft begins, whether as a first selection or by being carried over.

### Saving
10. However I leave, and whatever happened to the folder, my decisions are saved where I can resume them, unless I discarded them or was told that they weren't saved. A saved selection always comes with its own list of concerns.
11. A save never replaces a draft that this run didn't open or write.

### Carrying over
12. Carrying over loses nothing silently. Each old label or referred sounding is still printed or referred at the same depth, or is in changes.csv.
13. No fresh sounding arrives already referred, and every rule of a draft holds for the new survey.
14. Carrying over never changes the old draft's files, or either survey.

## Other rules
The owner has settled these:
- The tolerance runs from the neighbor's measured depth, and not from its rounded figure.
- A hidden shallow can't be dismissed, only printed or referred. A crowded spot may be kept as it is.
- A survey is a CSV of projected meters, with depth positive downward.
- A survey in degrees, one with "no data" marks other than -999 and 9999, and one that's cut off in its last number are taken as they stand. README.md must warn of all three.
- A sparse survey may have few crowded spots.
- A depth is judged as a "no data" mark once it's rounded down to the millimeter, so 9999.0004 and -998.9996 are refused too.
- Once a run has saved in the folder, only the draft.json that it last wrote there is its own. An earlier one that's put back is kept, and the save is rescued.
- A changes.csv beside a draft that wasn't carried over is another draft's if it begins with that table's header. This one then shows as not saved, and a save removes it. Any other file of that name is left alone. With no draft in the folder, either kind is refused.
- A crowded sounding never fills a gap when it's carried over. If the label that crowded it is gone, it stays in the queue.
- It's fine that a million soundings that are all printed take some fourteen seconds to carry over.
- Where labels have no room in the other unit, `f` *displaces* the deeper one: it comes off the chart and joins the queue as crowded, and the screen says how many did. Switching back after a resume doesn't print it again.
- A survey with heights in place of depths is taken as it stands.
- A swap may take the survey's least depth out of both tables, if it's within the tolerance of its nearest label.
- A depth that was converted from whole feet may print a foot short, since it's first rounded down to the millimeter.
- The signals that save are SIGHUP, SIGINT, SIGTERM and SIGQUIT, and they wait while the terminal isn't taking output. Any other that ends the run saves nothing.
- Alt with a letter acts as that letter.

The rest:
- In meters, labels are rounded down to tenths of a meter in less than 21 m of water, to halves in less than 31 m, and otherwise to whole meters. A drying height is printed with a minus sign.
- Positions and depths are kept to the millimeter, and further places are rounded down. A position is first rounded to the nearest millionth of a meter, with halves going to the greater number. That goes for `--from-survey` too, and for a draft that was saved when positions were only rounded down. If two of its labels then overlap, it's refused as damaged.
- One bad row refuses the whole survey, as does a depth outside -9,000 to 12,000 m. So does a second column named x, y or depth. Other columns are ignored, and needn't be UTF-8.
- A cell with a line break in it (LF or CR) makes a bad row, in any column, even in the header, and even in a survey that already has a draft. The exit code is 1, no file or folder is made, and the message gives the line where that row begins. Only `--from-survey` may have such cells.
- A depth that comes to -999 or 9999 m is a bad row, even in a survey that already has a draft. The exit code is 1, and the message gives the line and says that it looks like a "no data" mark. Those values are fine as x or y.
- A character is 1.5 by 3 mm on paper. A label is centered on its sounding, and labels side by side stay a character apart.
- The top of a shoal is proposed even within the spacing. It's the shallowest sounding in a block 4.5 mm square on paper, and more than the tolerance above another there.
- A spot is all the open soundings of one kind that share a nearest label. The worst hidden shallows come first, then crowded spots, and then referrals.
- A sounding that's both crowded and hidden is shown as hidden.
- A swap may drop a shallower depth, after a warning. That depth is then flagged like any other omitted point.
- A referral covers its whole spot, and stays listed until it's withdrawn. If later edits settle one of its soundings, that's listed as `cleared`. If they make one a hidden shallow, it's listed as one, but stays referred and isn't counted as open.
- On a screen of at least 60 columns by 24 rows, the counts, the scale and the tolerance are shown whole, on more rows if need be. A smaller one has a single row, with as many of them as fit whole, in that order. On one of five rows or fewer, they're left out while a dialog is open, since it would cover part of them.
- The screen shows up to five rows of a referral's note. concerns.csv has all of it.
- Undo goes back only to the start of this run.
- Quitting asks whether to save. Ctrl-C, a signal or a closed terminal saves any new decisions without asking, however long that takes, and no further signal cuts that save short. Only SIGKILL, or `kill -INT` twice while the screen is still busy, stops it sooner.
- A draft keeps its options and its survey. Other options, a changed survey file, a damaged draft.json, a second run, or tables in the folder with no draft are refused with exit code 1. For a changed survey, the message names `--from`.
- A save replaces all of the draft's tables, so edits made to them by hand are lost. One that's cut short may leave no selection.csv until the next save.
- Every way of saving makes the folder again if it's gone. If the folder has a draft.json other than the one that this run opened or last wrote there, its files are left alone, and all of this draft's are saved in a new folder inside it: `rescued-1`, or the first such number that's free. That counts as saved, with the usual exit code.
- A save never changes a symbolic link or its target. If a file that it would replace or remove is one, wherever that leads, opening is refused with exit code 1, and the message names it. If the link appears later, every way of saving goes to `rescued-N`, and says why.
- Those files are draft.json, the draft's tables, the `.NAME.new` that each is first written as, and a changes.csv that's another draft's. Beside a draft that wasn't carried over, a linked changes.csv that leads out of the folder can't be read, and so is left alone. Links to the folder or to a survey are followed, and so are links within OLD_FOLDER.
- Drafts are told apart by the bytes of draft.json. One that's damaged, or that the program isn't allowed to read, counts as another's. One that this run's failed save left is its own. With no draft.json, any tables in the folder are replaced.
- If the last save was a rescue, standard error names its folder when the program ends, even if it was made earlier with `w`. A rescue that fails may leave its folder unfinished, and the next one takes a new number.
- Only the folder that a run opened is closed to a second run. One that's made again can be opened twice, and whichever run saves there second is rescued.
- Every way of leaving checks that the draft.json which this run last saved, or else resumed, is still there with the same bytes. After a rescue, that's the one in the rescue's folder. If it isn't, even if the folder was only renamed, the draft counts as having unsaved decisions until it's next saved, and `q` says why it's asking. One that can't be read, or that has become a link, counts as gone. Leaving doesn't check the tables, so if one has become a link since the last save, the run ends without a word, and resuming is refused until the file is put back.
- A resumed draft shows as not saved if any table isn't just what it would write, as after an edit by hand or with a draft.json from a backup. Quitting then offers to save.

Labels in feet, with `f`:
- A label in feet is a whole number at any depth. It's the measured depth over 0.3048 m, rounded toward shallower water, and a drying height keeps its minus sign.
- Only labels' figures are in feet: on the map, in the sentences, and in selection.csv, whose last column is then `label_ft`. The screen always says which unit they're in.
- Switching is a decision, so it needs saving and can be undone. It works when the queue is empty too. It and its undo stay on the chosen sounding, unless displacing a label takes that out of the queue.
- New drafts are in meters, as are those that were saved with no unit. A draft keeps its unit when it's resumed or carried over.
- A label's room is that of its figure in the draft's unit, when adding, swapping and carrying over. So one that was added in feet can be displaced by switching to meters.
- A switch gives the labels room from the shallowest down, with the earlier line first among equals, and displaces those that have none.
- `u` prints displaced labels again, and so does `f` if the switch is still this run's latest decision. Otherwise they stay in the queue.

Carrying a draft over, with `--from` and `--from-survey`:
- The scale, tolerance and spacing are the old draft's, unless given. Undo doesn't reverse the carrying.
- An old sounding's *successor* is the new one at the same x and y. Several at one place are paired off, shallowest first. A new sounding is *fresh* if it succeeds none, or is shallower than its predecessor by more than the new tolerance. Among equal depths, the earlier line always comes first.
- A sounding that's *proposed* is printed if its label has room, and otherwise is crowded. Successors of crowded soundings stay crowded unless they're printed, and those of kept ones aren't crowded unless they're proposed.
- Successors of labels are proposed first, from the shallowest down. If none has the new survey's least depth, its shallowest sounding goes before them.
- Then each other sounding, shallowest first, is proposed if it's a fresh top of a shoal, or is at least the spacing from every label and crowded sounding so far. It doesn't fill such a gap if its predecessor was at least the old spacing, at the old scale, from every old label.
- A referral keeps its note, its turn, and its soundings' successors that aren't fresh. With none, it ends.
- The screen counts a label as carried over if its successor is printed, at any depth, and a referral if any of it is left.
- The new draft opens as not saved. Like a first selection, it isn't saved by Ctrl-C or a signal until there's a new decision.
- Every save of it writes changes.csv, which later decisions don't alter. Carrying over again starts a new one.
- There a sounding has one row, for the first that applies: `gone` (an old label or referred sounding with no successor), `displaced` (an old label's successor that had no room), `added` (printed by the carrying, and succeeds no label) or `changed` (an old label's or referred sounding's successor at another depth). The note is the old referral's. Rows go by old line, and then those with none by line.
- One option without the other gives exit code 2. The code is 1, and no file or folder is made, if FOLDER has a draft or tables, if OLD_FOLDER has no draft or couldn't be resumed with OLD.csv, or if no sounding has a successor.
- The old folder is closed to other runs only while it's being read.
