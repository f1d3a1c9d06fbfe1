# Reviews

## 2027-01-07, at d2e7b8c

Two bugs, both in deciding whether a sign may be split over layouts.

Every case starts with fresh data, and ran on the built server. Unless it says otherwise, rolls are red and 620 mm wide with 10 mm margins, and each is a batch of its own. Pieces are red, directional and 600 mm wide, and only their lengths are given. Dates are in March 2030.

### Bug 1: a claim begins a sign, and gives the vinyl that it still needs to one that another batch could do

**Input.** Roll A is 1,400 long, and B is 50,000.
1. Sign X has two pieces of 400, due on the 1st and the 5th. A claim on A through the 1st takes the first, and is finished. A has 1,000 left.
2. Sign P has a piece of 100, due on the 2nd, and one of 400, due on the 10th. Sign Q has one piece of 500, due on the 2nd.
3. Claim on A through the 2nd.

**Right answer.** A layout after which X and P can both be finished, such as P's first piece alone. Q can come from B. NOTES.md splits a sign only if its batch looks enough for it after the signs already begun, and if what the first layout leaves still looks enough for the rest. Rule 9 keeps a new sign like Q off that vinyl. If Q is entered just after P's first piece is claimed, it's `held`, and all three signs get cut.

**What it did.** It gave P's first piece and Q, and left 400 for the 800 that X and P need. Nothing warned of it: the list of rolls put A first, the preview left nobody out, and afterwards the board had 0 short signs and P had nothing in `short_of_vinyl`. X's last piece then used A up, and a claim on B got 204. P can't be finished unless its good piece is thrown away, although nothing was spoiled.

**It also happens with no sign begun beforehand.** On the same two rolls, signs P and R each have a piece of 100, due on the 1st, and one of 400, due on the 10th. Q has one of 600, due on the 1st. A claim on A through the 1st gives both first pieces and Q, and leaves 600 for 800. R is stranded.

### Bug 2: no roll hands out an urgent sign that the stock is enough for

**Input.** Rolls A1 and A2 are of one batch, and each is 1,150 long. The only sign has pieces of 400, 400, 600 and 600, entered in that order and all due on the 1st. Claim on each roll through the 1st.

**Right answer.** Each roll gives a 400 and a 600, and has 150 left. That's what happens if the same pieces are entered as 600, 600, 400, 400. The program's own estimate calls the batch enough, and the order of typing shouldn't decide whether a sign is ever cut.

**What it did.** Both claims got 204, and the list of rolls was empty. The board had 4 urgent pieces and 0 short signs, and `short_of_vinyl` was empty, so nobody is told to order more. The preview says `kept_together`, though no roll can take all four. NOTES.md lets such pieces wait unflagged because of other signs or the roll that's loaded, but here there's no other sign and every roll refuses. A `max_length_mm` of 400 gets the sign begun, but a plain claim on that roll then takes the second 400 and strands it.

### For the owner to decide

README.md or NOTES.md names each of these gaps. Each was tried, and could cost vinyl or a deadline.

- **Should a batch keep some vinyl spare?** In 750 drawn shops with a short roll and 50 m of another batch, 46 of 3,671 signs were begun and couldn't be finished, with no spoilage. That includes bug 1. So were 3 of 507 signs that had two rolls of one batch to themselves, and weren't shown as short.
- **Should `short_of_vinyl` and the board count other begun signs?** They don't, so in bug 1 nothing shows as short until the vinyl is gone.
- **Should a preview warn that it strands a sign?** Roll A is 1,000 long, and there's no other. X has two pieces of 400, due on the 1st and the 10th, and the first is cut. Y has one of 500, due on the 2nd. The preview through the 2nd shows Y and says nothing of X, and the claim strands X.
- **Should a mistyped correction end a hold?** As above, but with 50,000 of another batch. X's waiting piece is resized to 4,000 by mistake, so X is short anyway, and the next claim on A gives Y. When the size is put back to 400, X is stranded. The first correction's reply does show red as short.
- **May a very long queue hold back a harmless urgent sign?** A has 1,000 left, and a begun sign needs 400 of it later. Due on the 1st are 500 signs, each with five pieces too wide for A, and 200 with one piece of 700. A wider roll of another batch could do them all. A sign of 100 that's due on the 2nd then isn't in A's preview through the 2nd. With 300 and 100 such signs, it is.
- **Is it right to try only the 16 longest rolls?** With 16 narrow rolls and a shorter wide one, an urgent piece that fits only the wide one gives an empty list, with `untried` 1.
- **Should a layout that was never cut give its vinyl back?** A mistaken claim of 400 still takes 400 when all of it is reported as spoiled. The cure is to retire the roll and enter it under a new id.

### What else was tried, with nothing found

- Each role and a stranger on the routes, a changed password, and dismissing staff and a manager.
- Five cutters and two people resizing at once, with codes and spoilage, and then a kill. Every layout that had been sent survived, and the rolls added up.
- Repeats of an `Idempotency-Key`: after a restart, a new login and 800 other keys, and with another body or caller. A reply of 540 KB is repeated. One of 2 MB, made with labels of control characters, gets 409 `already_done` and takes nothing more.
- Odd colors, dates from year 0 to 9999, misspelled, null and repeated fields, huge piece numbers, and paging through ties. A color of 100 `İ` grows past 200 bytes in lower case, so `/board/rolls` refuses the board's spelling of it. No shop would meet that.
- Full queues with 1,000 rolls: thin strips, 1,000 batches, one batch, and 20,000 colors. The slowest claim took 0.75 s, and the slowest list of rolls 1.5 s.
- A second server on the same data is refused, and so is a journal that was cut short after a clean stop. After a kill, the store logs the torn end and goes on from what's before it.

## 2027-01-07, a second review, at 8386e8b

Two more bugs, which I've numbered on from those above. The code is the same, so bugs 1 and 2 are still open. The cases have the same defaults, and ran on the built server.

### Bug 3: two batches each pass an urgent sign over for the other, so no roll offers it

**Input.** Rolls A and B are each 900 long.
1. Sign X has a piece of 400, due on the 1st, and one 300 wide and 400 long, due on the 10th. A claim on A through the 1st takes the first, and is finished.
2. Sign Y is the same, and is begun on B in the same way. Each roll has 500 left.
3. Sign Q has one piece, 300 wide and 200 long, due on the 2nd. Preview A and B through the 2nd.

**Right answer.** At least one roll offers Q. A sign is held so that another batch can cut it, and NOTES.md says that one which no other batch looks enough for is cut as usual. A does offer Q if B is retired. There's vinyl for all three signs: claims through the 10th put Q beside X's last piece, and release them all.

**What it did.** Both previews left Q out as `held`, and both urgent-only claims got 204. The list of rolls was empty through the 2nd, the 5th and the 9th, while the board had 1 urgent piece and 0 short signs. So a shop that goes by that list misses Q's date.

Plain claims through the 2nd lose a sign instead. A gave X's last piece alone, with an empty gap beside it that Q fits. B then gave Q, and left 300 for Y's 400. Y is stranded, with no spoilage and no warning.

Each roll by itself follows the wording in NOTES.md, but together they defeat its purpose. It's rare: in drawn shops, it was 1 of the 997 times that an urgent sign was `held` with no long roll in stock.

### Bug 4: the rolls' ids decide whether a sign is ever cut

**Input.** Rolls A1 and A2 are of one batch. A1 is 1,000 long, and A2 is 900. The only sign has a piece of 150, due on the 1st, and one of 950, due on the 10th. Claim on the shorter roll through the 1st, and then on the longer through the 10th.

**Right answer.** The shorter gives the 150 and the longer the 950, which releases the sign, and nothing is ever short. That's what happens if the two ids are swapped. An id is only a label.

**What it did.** Both claims got 204, and the list of rolls was empty. The sign was shown as short of red, and the board had 1 short sign, with 1,900 in stock for the 1,100 that it needs. Previews through the 1st or the 10th were empty on both rolls, and a `max_length_mm` of 150 didn't help. So the sign waits for vinyl that the shop doesn't need to buy. NOTES.md lets `short_of_vinyl` name a color that would just fit, or would fit if cut at once, and this is neither.

**It also happens with one due date.** A1 is 1,000 long and A2 is 700, and the pieces are 600, 450 and 450. Both claims get 204, but with the ids swapped the sign is cut.

This isn't bug 2, where the estimate calls the batch enough. Here it calls the batch short.

### For the owner to decide

These are gaps that the first review didn't list. README.md or NOTES.md names all but the last, and each was tried.

- **Should vinyl be held when the same batch has another roll for the new sign?** Roll W is 1,220 wide and 1,000 long, and N is 50,000 of the same batch. X has two pieces 1,200 wide and 400 long, due on the 1st and the 10th, and the first is cut. Q has two of 400, due on the 2nd. The list of rolls puts W first, and that claim strands X. If another batch is in stock too, Q is `held`.
- **May a begun sign's own piece strand it?** A1 is 500 long and A2 is 1,400, of one batch. X has pieces of 400, 150 and 950, due on the 1st, 5th and 10th, and the first is cut from A2. A claim on A2 through the 2nd gives the 150, which isn't urgent and which A1 could do, and leaves 850. README.md's list of ways to be stranded leaves this one out.
- **Should vinyl be held for begun signs that only fit side by side?** A has 1,000 left, and B has 50,000. Two begun signs each need a piece 300 wide: one of 500 on the 10th, and one corrected to 600 on the 11th. A claim through the 11th would cut both in 600. But the second counts as short anyway, which its `short_of_vinyl` doesn't show, so a new sign of 450 gets A and strands it.
- **Should a sign that the cutter can't take block the next one?** The only roll is 5,000 long, and claims have a `max_length_mm` of 1,000. X has a piece of 4,000, due on the 1st, and Y has two of 800, due on the 2nd. Claims get 204, with Y `kept_together`, and nothing shows as short.
- **Should the board show layouts that were never finished?** An overdue piece on a forgotten layout is on neither the board nor `left_out`. Of the lists, only those of open layouts and open signs still have it.
- **Should sales be able to withdraw a released sign?** It gets 204, and the sign drops off the list for assembly for good, though all of it is cut.
- **Should a claim refuse terms that are in its URL?** A preview takes them there, but `POST /layouts?urgent_only=true&code=abc` ignores both, and takes vinyl for work that isn't urgent.

### What else was tried, with nothing found

- 12,225 drawn shops with up to five rolls of two widths. In 32,128 tries, adding signs that are due weeks later never lengthened an urgent layout or added to its `left_out`.
- An upgrade from 42a8a6c, after a kill. A sign, an open layout, a code and an `Idempotency-Key` all survived. Going back works until a piece is resized, and is then refused with nothing lost.
- A limit on file size, in place of a full disk: writes get 507, and all that was acknowledged survives a kill. The data folder through a link, and replaced while in use, when a write gets 503.
- Twelve claims at once with one key, a key used again on another sign, and an operator dismissed halfway through sending a claim.
- `MANAGER_NAME` set to a name that sales already has, and dismissing a manager by another case or spelling of an accent.
- Reports with a wrong content type or an empty body, sizes with fractions or in quotes, and colors with a NUL, a no-break space or a combining accent.
- 30,000 released signs and their layouts: claims stay at a few milliseconds, a restart takes 0.4 s, and paging lists them all.
- The list of rolls for 16 unlike rolls, on full queues of thin strips. It took up to 6.3 s, which is within what README.md says.

## 2027-01-07, after the ticket on lost signs

Bugs 1 to 4 are mended, and their inputs are tests. Vinyl is now held when the same batch has another roll for the new sign. The owner has settled the other questions as the program behaves.
