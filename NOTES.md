# Notes

README.md explains the words that are used here, such as begun, short, passed over and allowance.

## Rules that must always hold
1. No two pieces of a layout overlap, none crosses the roll's margins or runs past its end, and a
   directional piece is never rotated.
2. All of one sign's pieces in a color come from the same dye batch.
3. Each layout takes exactly its own length off its roll, once, and nothing else shortens a roll.
4. No piece is lost or handed out twice: it's waiting, on one open layout, or cut, and a spoiled one
   waits again.
5. A sign is released for assembly when every piece is cut, and never before.
6. Later pieces only fill gaps. They never lengthen a layout or take an urgent piece's place. Pieces
   that are kept together all count as due with the earliest, and a sign that's passed over counts as
   if it weren't in the queue.
7. A new sign that other stock could do never takes the vinyl that a begun sign looks to need, even
   one that the same layout begins.
8. Looking never changes anything, and if nothing has changed, a claim gets what its preview showed.
   A claim with a code gets exactly the layout that was shown, or takes nothing.
9. Resizing changes that one piece's size, or nothing at all. A layout keeps the sizes and the length
   that it was claimed with.
10. Whether a sign is offered, or shown as short, never depends on the order of its pieces or on the
    rolls' ids. Ids only break ties in the list of rolls.
11. A dismissed manager can do nothing.

## Other rules

### Packing
- A sign is due with its earliest piece. For `urgent_only`, `left_out` and the board, a piece is urgent
  only by its own date, even if the cutter would be idle or it's kept together with an earlier one.
- Urgent pieces go by due date, and by longest side within a date. In a tie, one sign's pieces go by the
  vinyl's length that they take, most first, and then by width. One that doesn't fit is skipped.
- There's no leader or trailer, and no space between pieces, so sales include any weeding border in a
  piece's size.
- Once the packing's allowance is spent, pieces that are kept together wait, and the layout ends as soon
  as it has 100 pieces.

### The estimate
- It only decides what's kept together, passed over or shown as short. A batch serves its begun signs
  first, by their earliest waiting piece in that color and then in the order of entry. `short_of_vinyl`
  judges a sign alone, whichever roll is loaded, so it can miss one that waits behind others. It can also
  name a color that would just fit, or would fit if all of it were cut at once.
- A new sign may be split over layouts only if its batch looks enough for it, after the begun signs and
  those due sooner, and if what the first layout leaves still looks enough for the rest. If keeping one
  sign together would strand another, that claim splits only those that the batch's other rolls cover.
  Pieces that are kept together wait if they don't fit the roll or `max_length_mm` at once, even if
  they're urgent.
- A stranded sign waits until more of its batch arrives, or an operator spoils the pieces that were cut,
  which frees the color for any batch.

### The hold
- **Who is passed over.** A new sign that could move to other stock is passed over, whole, if it would
  leave a begun sign short that otherwise wouldn't be. That includes the sign itself, if the layout
  would begin it, and a sign that only fills a gap. Vinyl beyond what the begun signs need goes to new
  signs, earliest first and then in the order of entry. One that can't move is cut as usual, even from
  vinyl that was held from one that could.
- **When a sign could move.** Another batch, after its own begun signs, or else the loaded batch's other
  rolls, must look enough for all of its pieces in that color. That stock must also have a roll that could
  cut it first: a claim there, with only the begun signs and this one in the queue, would begin it and not
  hold it. That claim has the same terms, except that it's urgent through at least the sign's own date. If
  begun signs' urgent pieces or `max_length_mm` are in its way, it's enough that the roll could cut it alone.
- **How long it waits.** Other stock isn't reserved, so several signs may count on the same vinyl, and one
  may be `held` on every roll until those ahead are cut. But if that leaves no roll with urgent work for a
  claim without `max_length_mm`, each roll cuts its first urgent sign as usual.
- **When the work runs out.** Trying layouts and trying other rolls each have an allowance, smaller than the
  packing's, which goes to the earliest signs. Once the first is spent, the untried signs that could move
  are passed over. Once the second is, the rest could move if the estimate says so.

### Previews and the board
- A code stands for a roll and its pieces' sizes, positions and turns, in whatever order they were placed.
  It works whenever a claim would give that layout: after spoilage or resizing brings it back, and after an
  upgrade, even from a build that couldn't resize. A `code` of null is no code, and any other text that
  isn't the layout's, even an empty one, gets 409 `changed`.
- In `left_out`, `too_big` goes by what's left of the roll. `kept_together` is only for a sign that this
  claim wouldn't split, so one that may be split has `no_room`. `held` covers all that are passed over.
- Colors and rolls' ids are put in order byte by byte, so of rolls that count as one, R10 is listed and not R2.
- A page of the board goes on from the last one's date and color. So a color whose `due` changes in between
  may be on both or on neither.

### Rolls, layouts and signs
- Colors ignore case and surrounding spaces, and are shown in lower case. Batches ignore surrounding
  spaces, and keep their case.
- A roll's id is never used again. To correct a roll, retire it and enter what's really left as a new one.
- A roll may have several open layouts. They never expire, and any operator may finish one. For a layout
  that won't be cut, report every piece as spoiled, which doesn't give its vinyl back.
- Spoiling a piece of a released sign takes the release back, until that piece is cut again.
- A piece that's claimed or cut can't be resized, even to the size that it already has. Resizing doesn't
  free a begun color from its batch, and is accepted even if that batch is then too short.
- To correct anything but a size, withdraw the sign and enter it again. Even a released sign may be
  withdrawn. Its old layouts stay, without its title and labels.
- Sizes are whole millimeters, up to 1,000,000. Names and labels take 200 bytes, and a sign has up to 200
  pieces. A new sign gets 409 if open signs would have over 20,000 pieces, and a new roll if 1,000 are in
  stock. A spoiled piece always rejoins the queue.

### Staff
- No route adds or dismisses a manager. Anyone else who forgets their password is dismissed and added again.
- `DISMISS_MANAGER` ignores case, as logging in does. It wins if `MANAGER_NAME` is the same name, and may
  dismiss the last manager. That name can never be a manager's again, but may be given to other staff.
