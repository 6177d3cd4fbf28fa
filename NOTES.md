# Notes

## Open questions about the spec
- **Is 9999.0004 a "no data" mark?** It's refused as one, and so is -998.9996. A depth is judged once it's rounded down to the millimeter, since those would be saved as 9999 and -999.
- **Is an earlier draft.json of this run's still its own, if it's put back?** No. Once the run has saved in the folder, only what it last wrote there counts, even against the one that it opened. So a backup that's restored meanwhile is kept, and the save goes to a `rescued-` folder.

## Rules that must always hold
1. Every printed depth is one that was measured, at the place where it was measured.
2. A printed figure never shows deeper water than was measured.
3. An omitted point that's shallower than its nearest printed neighbor by more than the tolerance is always flagged, whatever I swap, add, refer or undo.
4. Selected labels never overlap.
5. The shallowest point of the survey is always in the first selection.
6. A saved selection always comes with its own list of concerns, and my decisions are there when I come back.
7. No decision or undo changes the survey or the tolerance.
8. A save never replaces a draft that this run didn't open or write.
9. Whatever happened to the folder's name, my decisions are saved somewhere that I can resume from, or I'm told that they weren't.

## Other rules
The owner has settled these:
- The tolerance runs from the neighbor's measured depth, and not from its rounded figure.
- A hidden shallow can't be dismissed, only printed or referred. A crowded spot may be kept as it is.
- A survey is a CSV of projected meters, with depth positive downward.
- A survey in degrees, one with "no data" marks other than -999 and 9999, and one that's cut off in its last number are taken as they stand. README.md must warn of all three.
- A sparse survey may have few crowded spots.

The rest:
- Depths are rounded down to tenths of a meter in less than 21 m of water, to halves in less than 31 m, and otherwise to whole meters. A drying height is printed with a minus sign.
- Positions and depths are kept to the millimeter, and further places are rounded down.
- One bad row refuses the whole survey, as does a depth outside -9,000 to 12,000 m. So does a second column named x, y or depth. Other columns are ignored, and needn't be UTF-8.
- A depth that comes to -999 or 9999 m is a bad row, even in a survey that already has a draft. The exit code is 1, and the message gives the line and says that it looks like a "no data" mark. Those values are fine as x or y.
- A character is 1.5 by 3 mm on paper. A label is centered on its sounding, and labels side by side stay a character apart.
- The top of a shoal is proposed even within the spacing. It's the shallowest sounding in a block 4.5 mm square on paper, and more than the tolerance above another there.
- A spot is all the open soundings of one kind that share a nearest label. The worst hidden shallows come first, then crowded spots, and then referrals.
- A sounding that's both crowded and hidden is shown as hidden.
- A swap may drop a shallower depth, after a warning. That depth is then flagged like any other omitted point.
- A referral covers its whole spot, and stays listed until it's withdrawn. If later edits settle one of its soundings, that's listed as `cleared`. If they make one a hidden shallow, it's listed as one, but stays referred and isn't counted as open.
- The screen shows up to five rows of a referral's note. concerns.csv has all of it.
- Undo goes back only to the start of this run.
- Quitting asks whether to save. Ctrl-C, a signal or a closed terminal saves any new decisions without asking, however long that takes, and no further signal cuts that save short. Only SIGKILL, or `kill -INT` twice while the screen is still busy, stops it sooner.
- A draft keeps its options and its survey. Other options, a changed survey file, a damaged draft.json, a second run, or tables in the folder with no draft are refused with exit code 1.
- A save replaces both tables, so edits made to them by hand are lost. One that's cut short may leave no selection.csv until the next save.
- Every way of saving makes the folder again if it's gone. If the folder has a draft.json other than the one that this run opened or last wrote there, its files are left alone, and all three are saved in a new folder inside it: `rescued-1`, or the first such number that's free. That counts as saved, with the usual exit code.
- Drafts are told apart by the bytes of draft.json. One that's damaged, or that the program isn't allowed to read, counts as another's. One that this run's failed save left is its own. With no draft.json, any tables in the folder are replaced.
- If the last save was a rescue, standard error names its folder when the program ends, even if it was made earlier with `w`. A rescue that fails may leave its folder unfinished, and the next one takes a new number.
- Only the folder that a run opened is closed to a second run. One that's made again can be opened twice, and whichever run saves there second is rescued.
- Quitting doesn't look at the folder. If it's renamed after a save, the decisions are under its new name.
- A resumed draft shows as not saved if either table isn't just what it would write, as after an edit by hand or with a draft.json from a backup. Quitting then offers to save.
