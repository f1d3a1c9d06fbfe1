# Notes

## Open questions about the spec
- **Which pieces are urgent?** Taken as those due by tomorrow (UTC), unless the claim names another
  date. If nothing that the roll can take is due by then, the earliest date that's waiting is urgent,
  so a cutter isn't left idle.
- **Where are a roll's margins?** Taken as a strip of the same width along each of its two edges.
  There's no leader or trailer, and no space between pieces, so sales include any weeding border in
  a piece's size.
- **Is the due date the sign's or the piece's?** Taken as the piece's. A sign is due with its earliest.
- **What if a dye batch runs out partway through a sign?** The batch rule wins. The rest of that
  color waits until more of the batch arrives, or an operator spoils the pieces that were cut, which
  frees the color for any batch.
- **Does a layout that was never cut give its vinyl back?** Taken as no, since every layout deducts
  its length. To correct a roll, retire it and enter what's really left as a new one.

## Rules that must always hold
1. No two pieces of a layout overlap, and none crosses the roll's margins or runs past its end.
2. A directional piece is never rotated.
3. All of one sign's pieces in a color come from the same dye batch.
4. Each layout takes exactly its own length off its roll, once, and nothing else shortens a roll.
5. No piece is lost or handed out twice: it's waiting, on one open layout, or cut, and a spoiled one
   waits again.
6. A sign is released for assembly when every piece is cut, and never before.
7. Later pieces only fill gaps. They never lengthen a layout or take an urgent piece's place.

## Other rules
- A sign's color is split over layouts only if its batch's stock looks enough to finish it, after the
  signs already begun on that batch and those due sooner. Otherwise all its pieces in that color go
  on one layout or wait, and all count as due with the earliest, so they may then lengthen it.
- That estimate holds no vinyl back from urgent work, so a batch can still run out.
