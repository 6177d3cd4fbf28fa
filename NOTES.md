# Notes

## Open questions about the spec
- **Is an omitted point compared with its neighbor's measured depth, or with the rounded figure?** The measured depth is used. The figure is never deeper than that, so this flags all that the other reading would, and a few more.
- **May a flag be dismissed?** The spec says "always flagged", so a hidden shallow can only be printed or referred, and a referred one stays in the list of concerns. A crowded spot may be kept as it is, though the spec names only swap, add and refer.
- **What does a survey look like?** The spec gives no format. It's a CSV of projected meters, with depth positive downward.

## Rules that must always hold
1. Every printed depth is one that was measured, at the place where it was measured.
2. A printed figure never shows deeper water than was measured.
3. An omitted point that's shallower than its nearest printed neighbor by more than the tolerance is always flagged, whatever I swap, add, refer or undo.
4. Selected labels never overlap.
5. The shallowest point of the survey is always in the first selection.
6. A saved selection always comes with its own list of concerns, and my decisions are there when I come back.
