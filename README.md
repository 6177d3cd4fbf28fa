# Soundings for the Chart

A sea survey holds far more soundings, or depth measurements, than a chart has room to print. This terminal program helps a cartographer choose which ones to print. It makes a first selection that favors shallow points, and then takes you through a queue of the spots that it couldn't settle, each on a small map. It asks about two kinds of sounding:

- A **hidden shallow** was left out, but is shallower than the nearest printed sounding by more than the tolerance. A sailor who went by the chart would expect more water than there is.
- A **crowded** sounding would have been printed, as the top of a shoal is, but another label is in its way.

You add a sounding, swap it in, or refer its spot to someone else. The program saves your draft as two tables: the soundings to print, and the concerns that remain.

## Charting the sample harbor
Build the program, and give it a survey and a folder to save the draft in:

    stet build
    tmp/main samples/harbor.csv tmp/harbor

The top row says "26 open, 0 referred" and "41 of 3,750 printed". The worst spot comes first, and the sentences under its map say what's wrong:

    4.97 m lies 69 m northeast of the printed 8.5, and is 3.57 m shallower.
    Add prints 4.9 too. Swap drops 8.5.

1. Press `a` to add that sounding. The screen says "Added 4.9.", and shows the next spot.
2. Press `r`, type `wreck?` and press Enter, to refer that spot with a note. The screen says "Referred 31 soundings."
3. Press `w` to save, and `q` to quit.

The folder tmp/harbor now has two tables, and a `draft.json` to resume from. Run the same command again to carry on where you left off.

### The saved tables
`selection.csv` has a row for each printed sounding. This is its header, and the row of the one that you added:

    line,x,y,depth,label
    2446,534.2,388.8,4.97,4.9

`concerns.csv` has a row for each sounding that's still open or referred, in the order of the queue. This is its header, and the first row of the spot that you referred:

    line,x,y,depth,concern,neighbor_line,neighbor_depth,shallower_by,spot,status,note
    2151,591.8,343.3,4.25,hidden shallow,1775,7.4,3.15,27,referred,wreck?

| Column | Means |
|-|-|
| `line` | The sounding's line in the survey file, where the header is line 1 |
| `x`, `y`, `depth` | Its position and its measured depth, in meters |
| `label` | The figure that the chart prints, which is rounded toward shallower water |
| `concern` | `hidden shallow` or `crowded`, or `cleared` for a referred sounding that later decisions have settled |
| `neighbor_line`, `neighbor_depth` | The line and the measured depth of the nearest printed sounding |
| `shallower_by` | How many meters shallower it is than that neighbor, which is negative if it's deeper |
| `spot` | Its spot's number in the queue |
| `status` | `open` or `referred` |
| `note` | The note that you referred it with |

### The keys
| Key | Does |
|-|-|
| ← → or `p` `n` | Goes to another spot |
| ↑ ↓ | Chooses one of the spot's soundings |
| `a` | Adds it, if its label has room |
| `s` | Swaps it in for the labels in its way, or else for the nearest one |
| `r`, `x` | Refers the spot to someone else with a note, or withdraws that |
| `k` | Keeps a crowded spot as it is |
| `f` | Switches the labels from meters to feet, or back |
| `u` | Undoes a decision |
| `+` `-` | Zooms the map |
| `w`, `q` | Saves, or quits |

On the map, north is up. The chosen sounding is in brackets, or is an `@` where there's no room for its figure. The labels that a swap would drop are underlined.

### Your own survey
A survey is a CSV file with the columns `x`, `y` and `depth`, in meters. x runs east and y north, so project latitudes and longitudes first. Depth is positive downward, and a drying height is negative. Read the [limits](#limits) before you trust a chart, since some mistakes in a survey bring no warning.

| Option | Default | Sets |
|-|-|-|
| `--scale N` | 10000 | The chart's scale, 1:N |
| `--tolerance METERS` | 0.5 | How much shallower an omitted point may be without a flag |
| `--spacing MM` | 12 | How far apart the first selection's depths are on paper |

## Saving and leaving
If the draft isn't saved, `q` asks whether to save it. Ctrl-C or a closed terminal saves your new decisions without asking.

When you leave, the program checks that the draft.json which it last saved or resumed is still there, unchanged. If it isn't, even if the folder was only renamed, `q` asks whether to save, and Ctrl-C or a closed terminal saves it again.

If the folder is renamed or deleted while it's open, a save makes it again. If another draft has taken its place, that's left alone, and yours is saved in a new folder inside it: `rescued-1`, then `rescued-2` at the next save, and so on. The screen names that folder, as does standard error when the program ends. To carry on from it, give it as the folder.

A save never changes a symbolic link. If one of the files that it would replace or remove is a link, the draft is refused on opening, with that file's name. If the link appears while the draft is open, saves go to `rescued-N` too. The folder and the survey may be links.

## Labels in feet
After `f`, each label is a whole number of feet, rounded toward shallower water: on the map, in the sentences and in `selection.csv`, whose last column is then `label_ft`. All else stays in meters. The row above the map says which unit the labels are in. Switching is a decision, so it needs saving and `u` takes it back. A draft keeps its unit when it's resumed or carried over.

**A switch can take labels off the chart.** A figure may be wider in the other unit, as 40 m is 131 feet. Where two labels then collide, the deeper one is *displaced*: it goes to the queue as crowded, and the screen says how many did. `u` prints them again, and so does `f` before any other decision in that run. Adding and swapping go by the room that labels take in the present unit.

## Carrying a draft over
A draft belongs to one survey file, and to its scale, tolerance and spacing. To take your decisions to a corrected survey, or to other options, give a new folder:

    tmp/main NEW.csv FOLDER --from OLD_FOLDER --from-survey OLD.csv

**Keep the old survey file,** just as it was, and save the corrected one under another name. A draft can't be resumed or carried over without the file that it was made from.

The options are the old draft's, unless you give others. The new draft opens unsaved, and the screen says how many labels and referrals were carried over. Once it's saved, resume it without `--from` and `--from-survey`. The old draft is left as it is, and undo doesn't reverse the carrying.

Soundings are matched by their x and y, to the millimeter, so one whose position was corrected counts as gone, and as new. One that's new, or shallower than before by more than the tolerance, is never referred for you. It's flagged like any other. NOTES.md has the exact rules.

Every save of the new draft also writes `changes.csv`, which later decisions don't alter. Its `line`, `x`, `y` and `depth` are those of the new survey, and `old_line` and `old_depth` are those of the old one. A sounding that's gone has its old position, and no line or depth. `note` is the old referral's.

| `change` | Means |
|-|-|
| `gone` | An old label or referred sounding isn't in the new survey |
| `displaced` | An old label has no room now |
| `added` | It's printed now, and wasn't before |
| `changed` | An old label or referred sounding has another depth |

## Limits
### Mistakes that bring no warning
These are taken as they stand, so check the survey first:
- A survey of heights is charted upside down. Its deepest points are favored, and a rock may be in neither table.
- Positions in degrees are read as meters. The chart then has a single label, and may have nothing to ask.
- A "no data" mark that could be a depth, such as -99, 0 or 999, is taken for one. It can be printed, and push a real rock off the chart.
- If the file is cut off in its last number, that's read as far as it goes, so 12.5 may become 1.

### Surveys that are refused
- A depth of -999 or 9999 is refused as a "no data" mark, with its line.
- No cell may have a line break in it, even in quotes or in the header, since two ditto marks (`"`) would then hide the rows between them. Such a survey is refused, with the line where that row begins, even if it already has a draft. It's still accepted as `--from-survey`, so mend a copy and carry the draft over to that.

### Rounding
- Lengths are kept to the millimeter. x and y are rounded to the nearest millionth of a meter, with halves going to the greater number, and then down to the millimeter. So a position with up to six decimals is the same place when a tool rewrites it with full floating-point digits, as 40.3 is as `4.029999999999999716e+01`. A depth is only rounded down, so that one would be 40.299.
- A depth that was converted from whole feet can print a foot short. For example, 6 feet is 1.8288 m, which is kept as 1.828 and printed as 5.
- A draft that was saved when positions were only rounded down resumes with them rounded as above. If two of its labels then overlap, it's refused as damaged.

### Saving
- Of the signals, only SIGHUP, SIGINT, SIGTERM and SIGQUIT save, and they wait while the terminal isn't taking output. Any other that ends the run saves nothing.
- Leaving checks only draft.json. If a table has become a link since the last save, your decisions are safe, but resuming is refused until the file is put back.
- Two runs that save in the very same instant aren't told apart, and nor is a folder that's exchanged for another in the middle of a save. A link that's made in the middle of a save may be missed.

### The screen
On a screen smaller than 60 columns by 24 rows, any of the counts, the scale and the tolerance that don't fit in the top row are left out.

### Speed
- A million soundings open in about a second, whichever way the survey runs, and a decision then takes a tenth of one. Nine million take seven seconds and 1.2 GB.
- A chart that's far too tall for any paper is slower: 250,000 labels, in a strip 160 m from top to bottom, took ten seconds.
- A switch of unit takes a quarter of a second on a million soundings, and three seconds on nine million, or on a million that are all printed.
- A million soundings carry over in about a second, and nine million in ten seconds and 2 GB. That takes about twice as long as opening, so a million that are all printed, which open in six seconds, took fourteen.

## What's proved
`stet prove` checks the rules below for every input. The proofs cover the soundings that were read from the survey, and stop before anything is drawn or put in a file. That every row is read, and read correctly, is only tested. The one thing proved of reading is that no depth of -999 or 9999 m is let in.

These hold for every draft after any decisions, even one that was carried over, or resumed from an edited file:
- Every printed sounding is one from the survey, with its own position and depth.
- A depth is never rounded toward deeper water. Rounding takes off less than a meter, or in feet less than a foot.
- Every hidden shallow is flagged in the queue, either as open or as referred, and the queue is never out of date. If two labels are equally near, either can cause the flag.
- No two labels overlap, given the number of characters that each has in the draft's unit.
- No decision or undo changes the survey or the tolerance, and one that's refused leaves the draft as it was.
- Adding drops no label, and keeping, referring or withdrawing changes none.
- A switch changes the unit, and no other decision does. It takes a label off only if a printed one that's no deeper is in its way, and then marks it as crowded.
- A decision is marked as unsaved until a save of the draft has reported success.

`q` quits without asking only if it has just looked for the saved draft.json, and not found it lost. The looking is only tested.

The first selection prints the survey's least depth, and is in meters. A `--scale` or `--tolerance` that you give is never ignored.

When a draft is carried over:
- It prints the new survey's least depth, and keeps the old draft's unit. Each option is the one that you gave, or else the old draft's.
- Each old label is still printed, at the same place and depth, or is listed among the changes.
- Each sounding that was referred is still referred, at the same place and depth, or is listed among the changes.
- A sounding arrives referred only if one at its place was referred before, and it hasn't risen by more than the tolerance.
- No later decision or undo alters the list of changes.

If a saved `draft.json` is accepted, the resumed draft has the options, unit, labels, crowded soundings, referrals and changes that were saved.

These rules lean on a few things that are only tested:
- That a sounding which is marked as crowded, or is referred, appears in the queue. This is proved only for hidden shallows.
- That a label is said to be in another's way only if the two would be less than a character apart.
- That no two soundings get the same line number, which resuming and carrying referrals over rely on.
- That a saved draft is accepted when you resume it.

## What's only tested
Tests check these, and no proof does:
- Reading the survey, rounding it to the millimeter, and what's said of a bad row. That no row is skipped is tried with generated stray quotes, and that a position stays put with generated ones that are rewritten as floats.
- selection.csv and concerns.csv. Every cell is compared with a plain model (src/model.tests), after generated decisions and under several scales and tolerances.
- Which decisions are accepted, which labels a swap drops, which ones switching back prints again, undo, the order of the queue, and that it flags nothing else as a hidden shallow. These use the same model.
- What carrying over prints, crowds and refers, how it pairs off soundings that share a place, whether any sounding matches, and every cell of changes.csv. These are compared with another plain model (src/carrying_model.tests), after generated decisions and corrections.
- That carrying over leaves the old draft's files and both surveys as they were, and each way that it's refused.
- That a label's text is its charted depth and has the expected number of characters. This is tried for every figure that can be printed, in both units.
- That the screen and selection.csv name the unit that their labels are in, and that a switch stays on the chosen sounding if that's still in the queue.
- The spacing of the first selection, and finding shoals and crowded spots.
- That each key does what it says, that the arrows bring every concern onto the screen, that its sentences and the numbers at the top are shown whole, and the map.
- That Ctrl-C, a signal or a closed terminal saves the decisions, even if another follows.
- That leaving saves again just if the latest draft.json is gone or changed. This is tried after generated saves, moves, edits and other drafts, with every way of leaving.
- That a link in a save's way refuses the draft or brings a rescue, and is left alone. This is tried with generated names and targets.
- That a resumed draft is called saved only if the folder has its own tables.
- That a save replaces no draft but the run's own, and can be resumed from. This is tried after generated moves, edits and other drafts, with every way of saving, and after a failure at each step of a save.
- Writing and reading the folder's files. `stet test --thorough` tries every single fault that the simulator has for a small save, and a kill, a power cut, a failing disk and a signal at each of its steps in the whole program. It doesn't try every combination of faults.

The example of the harbor, above, is a test in src/scenes/deciding.tests. test/large_survey.py runs the built program on a million soundings, carries the draft over to a corrected survey, and checks the saved files with its own arithmetic. test/survey_shapes.py times both on long, bent and sparse surveys. test/survey_in_feet.py switches a million deep soundings to feet, and checks the labels and their room.
