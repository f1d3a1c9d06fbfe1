# Notes

## Rules that must always hold
1. No two pieces of a layout overlap, and none crosses the roll's margins or runs past its end.
2. A directional piece is never rotated.
3. All of one sign's pieces in a color come from the same dye batch.
4. Each layout takes exactly its own length off its roll, once, and nothing else shortens a roll.
5. No piece is lost or handed out twice: it's waiting, on one open layout, or cut, and a spoiled one
   waits again.
6. A sign is released for assembly when every piece is cut, and never before.
7. Later pieces only fill gaps. They never lengthen a layout or take an urgent piece's place.
   Pieces that are kept together to protect rule 3 (see below) all count as due with the earliest.
   A sign that's passed over for rule 9 is an exception, and counts as if it weren't in the queue.
8. A dismissed manager can do nothing.
9. A new sign that other stock could do never takes the vinyl that a begun sign looks to need, even
   one that the same layout begins.
10. A claim with a code gets exactly the layout that was shown, or takes nothing.
11. If nothing has changed, a claim gets what its preview showed.
12. Looking never changes anything.
13. A correction changes that one piece's size, or nothing at all.
14. A layout that has been claimed keeps the sizes and the length that it was claimed with.
15. Whether a sign is offered, or shown as short, never depends on the order of its pieces or on the
    rolls' ids. Ids only break ties in the list of rolls.

## Other rules
- A due date is the piece's, and a sign is due with its earliest.
- Urgent pieces are those due by tomorrow (UTC), unless the claim names another date. If nothing that
  the roll can take is due by then, the earliest date that's waiting is urgent, so a cutter isn't left idle.
  That doesn't apply to `urgent_only`, `left_out` or the board. There a piece is urgent only if its own date
  is by then, even if it's kept together with an earlier one.
- `urgent_only` takes the usual layout or nothing. It never packs a different one.
- A code stands for a roll and its pieces' sizes, positions and turns, in whatever order they were placed. So
  resizing one of them gets the claim 409 `changed`, even if nothing moves. It doesn't carry the preview's
  terms, so the claim repeats those. It works again if spoilage or another correction brings that layout back.
- A code outlasts an upgrade, including one that was given out before pieces could be resized, so long as
  the new build plans the same layout.
- A `code` of null is no code. Any other text that isn't the layout's, even an empty one, gets 409 `changed`.
- In `left_out`, `too_big` goes by what's left of the roll. `kept_together` is only for a sign that this
  claim wouldn't split, so one that may be split has `no_room`. `held` covers all that are passed over.
- Colors and rolls' ids are put in order byte by byte, so of rolls that count as one, R10 is listed and not R2.
- A page of the board goes on from the last one's date and color. So a color whose `due` changes in between
  may be on both or on neither.
- A roll's margins are a strip of the same width along each of its two edges. There's no leader or
  trailer, and no space between pieces, so sales include any weeding border in a piece's size.
- If a dye batch runs out partway through a sign, rule 3 wins. The rest of that color waits until more of
  the batch arrives, or an operator spoils the pieces that were cut, which frees the color for any batch.
- The batch estimate keeps no vinyl spare, so that the ends of rolls get used. The real packing now and
  then takes more than the estimate, and strands a sign.
- A layout that was never cut doesn't give its vinyl back. To correct a roll, retire it and enter what's
  really left as a new one.
- A sign's color is split over layouts only if its batch's stock looks enough to finish it, after the
  signs already begun on that batch and those due sooner, and if what the first layout leaves still looks
  enough for the rest. Otherwise all its pieces in that color go on one layout, or all wait. If keeping
  one sign together would strand another, that claim splits only those that the batch's other rolls cover.
- That estimate, which README.md describes, only decides what's kept together or passed over.
- A sign is begun on a batch once a piece in that color is claimed or cut from it. It's short if the
  estimate doesn't find enough of the batch for its waiting pieces, after the begun signs that are due
  sooner. Each goes by its earliest waiting piece in that color, and then by which was entered first.
- A new sign is passed over, whole, if it would leave a begun sign short that otherwise wouldn't be, and
  other stock could do it. That holds even if it's urgent, or only fills a gap. A layout that leaves nobody
  short passes nobody over.
- Other stock is another batch, after its own begun signs, or the loaded batch's other rolls. It has to look
  enough for all of the sign's pieces in that color, so a sign that needs the loaded roll for one can't move.
- It must also have a roll that could cut the sign first: a claim there on the same terms, with only the begun
  signs and this one in the queue, would begin it and not hold it. That claim's `urgent_through` is never
  before the sign's own date. If begun signs' urgent pieces or `max_length_mm` are in its way, it's enough
  that the roll could cut it alone. So it may wait for one of those claims, or for a cutter with no limit.
- If other new signs still get it held there, so that no roll has urgent work for a claim without
  `max_length_mm`, each roll cuts its first urgent sign as usual.
- A sign that the layout begins counts as begun. So one that could move is passed over if it would be short itself.
- Vinyl beyond what the begun signs need goes to new signs, earliest first, and then in the order of entry.
  One that no other stock could do is cut as usual, even if that strands a begun sign. A sign that's already
  begun is never held back.
- A new sign that could move never has the held vinyl, even if one that couldn't then takes it instead.
- Nothing is held for a begun sign that would be short anyway. Nor is the other stock held for a sign that's
  passed over, so several may count on the same vinyl. One may be `held` on every roll until those ahead are cut.
- Pieces that are kept together wait if they don't fit the roll or `max_length_mm` at once, even if they're
  urgent. `short_of_vinyl` may not show that, since it ignores other signs and which roll is loaded.
- A sign's `short_of_vinyl` uses the same estimate, for that sign alone. It can name a color that would
  just fit, or that would fit if all of it were cut at once.
- Urgent pieces go by due date, and by longest side within a date. In a tie, one sign's pieces go by the
  vinyl's length that they take, most first, and then by width. One that doesn't fit is passed over.
- Packing has a fixed allowance of work, far more than everyday sizes need. Once it's spent, pieces that
  are kept together are passed over, and the layout ends as soon as it has 100 pieces. The rest wait.
- Holding vinyl has a smaller allowance, for all the layouts that it tries. A queue of hundreds of signs
  can spend it, and then the new signs that could move and haven't been tried are passed over too.
- Trying other rolls has an allowance too, which goes to the earliest signs. The rest could move if the
  estimate says so.
- Colors ignore case and surrounding spaces, and are shown in lower case. Batches keep their case.
- A roll may have several open layouts. They never expire, and any operator may finish one. For a layout
  that won't be cut, report every piece as spoiled.
- Spoiling a piece of a released sign takes the release back, until that piece is cut again.
- Only a waiting piece's width and length can be corrected. For anything else, withdraw the sign and enter it
  again. Its old layouts stay, without its title and labels.
- A piece that's claimed or cut gets 409 `not_waiting`, even for the size that it already has.
- A correction doesn't free a begun color from its batch, and is accepted even if that batch is then too short.
- A roll's id is never used again, even after it's retired.
- No route adds or dismisses a manager. Anyone else who forgets their password is dismissed and added again.
- `DISMISS_MANAGER` ignores case, as logging in does. It wins if `MANAGER_NAME` is the same name, and may
  dismiss the last manager. That name can never be a manager's again, but may be given to other staff.
- Sizes are whole millimeters, up to 1,000,000. Names and labels take 200 bytes. A sign has up to 200
  pieces and a layout up to 1,000.
- A new sign gets 409 if open signs would have over 20,000 pieces, and a new roll if 1,000 are in
  stock. A spoiled piece always rejoins the queue.
