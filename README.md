# Soundings for the Chart

Thins a dense depth survey into readable chart numbers. It makes a first selection that favors shallow points, and then takes you through a queue of the places that it couldn't settle, each on a small map:

- A **hidden shallow** is an omitted sounding that's shallower than the nearest printed one by more than the tolerance.
- A **crowded** sounding was chosen too, as the top of a shoal is, but its label collided with a shallower one.

## Running it

    stet build
    tmp/main samples/harbor.csv tmp/harbor

The survey is a CSV file with the columns `x`, `y` and `depth`, in meters. x runs east and y north, so project latitudes and longitudes first. Depth is positive downward, and a drying height is negative. The draft is saved in the folder, and the same command carries on from it.

| Option | Default | Sets |
|-|-|-|
| `--scale N` | 10000 | The chart's scale, 1:N |
| `--tolerance METERS` | 0.5 | How much shallower an omitted point may be without a flag |
| `--spacing MM` | 12 | How far apart the first selection's depths are on paper |

| Key | Does |
|-|-|
| ← → or `p` `n` | Goes to another spot |
| ↑ ↓ | Chooses one of the spot's soundings |
| `a` | Adds it, if its label has room |
| `s` | Swaps it in for the labels in its way, or else for the nearest one |
| `r`, `x` | Refers the spot to someone else with a note, or withdraws that |
| `k` | Keeps a crowded spot as it is |
| `u` | Undoes a decision |
| `+` `-` | Zooms the map |
| `w`, `q` | Saves, or quits |

On the map the chosen sounding is in brackets, or is an `@` where there's no room for its figure. The labels that a swap would drop are underlined.

A save writes `selection.csv` (the printed soundings and their labels), `concerns.csv` (each sounding that's still open or referred) and `draft.json` (to resume from). Their `line` is a line of the survey file.

A million soundings open in about a second, and a decision then takes a tenth of one. Nine million take seven seconds and 1.2 GB. A scale that's far too large for the survey is slow: 360,000 labels, which would fill 12 m of paper each way, took 43 seconds.

## What's proved
For every survey, after any decisions, and in a draft that was resumed from an edited file:
- Every printed sounding is one of the survey's, with its own position and depth.
- The charted depth is never deeper than the measured one, and is less than a meter shallower.
- Every hidden shallow is flagged in the queue. If two labels are equally near, either can cause the flag.
- No two labels overlap, given the number of characters in each.

The first selection is also proved to print the survey's least depth.

## What's only tested
- Reading the survey, and writing the queue and the selection out as CSV.
- That a label's text is its charted depth and has the expected number of characters. This is tried for every figure that can be printed.
- The spacing of the first selection, and finding shoals and crowded spots.
- That the queue flags nothing else as a hidden shallow.
- That each key does what it says, undo, and the map.
- Saving and resuming, including crashes, power cuts and a full disk.

test/large_survey.py runs the built program on a million soundings, and checks the saved files with its own arithmetic.
