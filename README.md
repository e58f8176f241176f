# The Brass Ring Queue

This is a counting and bluffing game for one player, in a web page. You ride a carousel with Mabel,
Otto and Vesper, past a chute of 30 shuffled rings. Five are brass, and win prizes. The rest are iron,
which buys a peek down the chute or a swap of horses, though an eager swap may give away what you saw.

To start it, run `stet run --watch` in this folder, and open the address that it prints.

## A first ride

1. Press "New ride", change the ticket's number to 3, and press "Climb on". You're on horse 2 with 4
   iron, and each ring in the chute says "17%", which is its chance of being brass.
2. Press "Peek". You alone see that of the first six rings, 3 and 4 are brass.
3. Press "Swap with Mabel", which says "Pay 2 iron for horse 3, in line for ring 3: brass." All three
   rivals now peek too, and Vesper buys that horse from you. Then they all let ring 1 go by, since
   taking it would bring the brass nearer to someone else.
4. Press "Take one". From here on, press "Stay put" on every trade and "Take one" on every pass. On
   lap 6 you take the last brass ring, which wins the giant bear.
5. The result says "Mabel wins the ride". She has 9 points, you have 5, Otto has 3 and Vesper has none.
6. Below it, the review shows what everyone believed just after your swap. Otto's bar for ring 3
   stands at 75%. Step back one move, and it's 17%: your swap told him where to look.

## What is proved

`stet prove` proves these for every chute and every sequence of moves. They're about the rules' code,
and stop short of the page. Making a move, replaying a saved ride or evening, and checking a link's
number never crash. Working out guesses, rivals' choices and scores isn't proved free of crashes, but
any answer keeps to what follows.

**A ride**

- Rings leave in their shuffled order, and go to the rider who took them. A fumble removes no ring,
  and changes nobody's iron or prizes.
- Each horse always carries one rider, and each rider has one horse. A swap exchanges two neighbors,
  and nothing else moves anyone.
- No iron is made or lost, and each brass ring taken has one winner. Only your own peek or swap can
  cost you iron, and a prize stays won.
- Turns, allowed moves, prices, the ride's end, points, places and winners follow the rules below.
- There's always a move to make until the ride is over, and it can't go on forever.
- A refused move changes nothing, and rivals choose only allowed moves. You can't move for a rival,
  nor a rival for you.
- Each move adds one entry to the journal, which truly says who did what, where the chute stood and
  how far they had seen. Earlier entries never change.
- Replaying a ride's moves gives back the very same ride, and is refused only if one wasn't allowed.
- A fumble is decided by the ticket and the turn alone. Each turn draws its own random numbers,
  separately for the fumble and for a rival's whims.

**What riders know**

- A rider sees only what's public, and the rings that they've peeked at. A rival makes the same move
  however the other rings are arranged, even ones that you've seen.
- A guess of 0% or 100% is always true. A ring is called iron or brass just when you've peeked at it
  or the count has settled it. You're warned off a peek just when you know every ring that it would show.
- A rival weighs their moves by the same guesses that the review works out for them.
- The review opens the chute only once the ride is over, and then has every step, with its move. What
  it says a rider had seen or counted is true, and it calls a swap a guess just when they were in doubt.

**An evening**

- It has three tickets in a row, and moves on just when a ride is over and isn't the third.
- Its first ride starts as a single one does. A later one has its ticket's own chute and horses, and
  starts with just the iron and the caught bluffers that the rules give, known only once the ride
  before is over.
- Just those who bluffed are caught, and the review points out just those swaps as bluffs. Who's
  caught doesn't change during a ride.
- A caught rider's swap hints at no more than one made without a peek, and their other moves hint as usual.
- Totals, places and winners follow the rules below. Nobody wins before the end, and somebody does if
  anyone has points. If there are winners, just they are in first place.

**Links and the record**

- A link's query has its kind and its number, and nothing more. What an address gives for those is
  accepted just when the rules below say, and every ticket reads back as itself.
- Adding a result never changes an earlier one, and it's added just when its ticket hasn't counted.
  The same holds of an evening, by its first ticket.
- An unfinished evening is found too late to count just when it has counted before, or a ticket that
  it has yet to finish has.

## What is only tested

`stet test --scripts` runs the tests, some of them in Chromium.

- **The page:** that it gives the rules the right ride and ticket, that its words and pictures match
  their answers, and that it shows no more than you may see. The first ride above, the keys, and a
  double click making one move are all tried.
- **Luck:** that the shuffle is fair, that the draws are unrelated, and that each pass is fumbled half
  the time. One ticket is checked to keep its chute, horses and fumbles from version to version.
- **Guesses:** those between 0% and 100%, that they're never written as either, and how hints become
  guesses and "!" marks. Their arithmetic is compared with a count of every placing among seven
  rings. The hints' weights were tuned by simulated play, so they're estimates.
- **The rivals:** how well they play, their tempers, and that choosing a move doesn't crash.
- **Evenings:** that each ride uses the right ticket, that "Next ride" moves on once, and that a good
  save is accepted, with the same points, iron and bluffers.
- **Saving:** reloads, two tabs at once, and saves that are empty, damaged or unreadable.
- **The record:** that it's kept, when a ride or an evening is won, lost or practice, and the booth's
  warnings. These are compared with a plain list, over random errands in two tabs.
- **Warnings in sight:** that a loss takes "Climb on" itself, over random keys and scrolling, in
  windows down to 240 pixels high. A script tries fonts of up to 32 pixels.
- **Links:** finding one in the address, opening it and copying it. Scripts try a site in a folder, a
  browser that won't copy, and a name and a password.
- **Tooltips:** that the keyboard reaches each, and that it's in sight with its ring, prize or guess,
  in windows from 320 to 1280 pixels wide.
- **High contrast:** that the chute's and the review's words reach 4.5 to 1, and their marks 3 to 1,
  in Chromium's light and dark themes.
- **Sound:** that it doesn't break the page. Nobody has listened to it.

A ticket's number, and whether a save keeps the rules, are checked as the page runs.

## The rules

### A ride

Each lap has two halves. Use the buttons, or the keys in brackets.

- **Trades.** Stay put (S), or pay a neighbor 2 iron to swap horses (A, D). They can't refuse. The
  order of trading moves round each lap.
- **Passes.** Horses 1 to 4 go by the dispenser. Take one ring (1), reach for two and fumble half the
  time (2), or let it go by (0).

Everyone starts with 4 iron. Brass wins prizes worth 2, 3, 3, 4 and 5 points, in that order. The ride
ends with the last brass or after 12 laps. The most points win, iron breaks a tie, and riders who are
still level share their place, or the win. Nobody wins without a prize.

A ticket's number, under "New ride", decides the chute, the horses and the fumbles, so a friend can
try the same one.

### Peeks and bluffs

- **On either turn, 2 iron buys a peek at the next 6 rings (P),** if that reaches one that you haven't
  peeked at. It's sold even if you're certain of them all, since it can set up a bluff.
- **Everyone sees a peek being paid for, and how far it reaches.** Only what it showed is private. A
  peek by itself changes no rival's guess, but they read much more into what you do next.
- **A swap is a bluff** if its rider had peeked and seen iron in the ring that it put them in line
  for, and hadn't seen brass in the ring after that.
- **Vesper is in the mood to bluff after about 55% of her peeks,** on the turn that she buys one. One
  whim decides both the peek and the bluff.
- **The buttons name a ring's metal if you're certain of it,** and otherwise give a percentage. They
  go only by what you know, even when they warn you off a peek.
- **If the count had settled a ring that a swap's rider hadn't seen,** the review says "The count had
  shown that ring 29 was brass.", or "iron". Such a swap is neither a guess nor a bluff.

### An evening

The booth offers a single ride, which is what a newcomer starts on, or an evening of three.

- **An evening rides its ticket and the next two,** with 1 following 99999. Each has its usual chute,
  horses, fumbles and prizes, and the first plays just as a single ride does.
- **Between rides,** the result and the review wait for "Next ride". Each rider then starts with 4
  iron, plus half of what they ended with, rounded down. Only that, the points and who was caught
  bluffing pass to the next ride.
- **Each result, even the third, names everyone who bluffed in that ride,** you included. They're
  caught for the next ride, and no longer unless they bluff again. Everyone else then reads their
  swaps as hunches, and their passes as usual. Their cards say "Caught bluffing" throughout that ride,
  its result and its review.
- **An evening is won as a ride is,** by the points of all three, and the iron at the end of the third.
  The totals on the cards include the ride in play.
- **The last result gives the stage to the evening.** The headline names its winner, as does a line
  above the table of points. The steps show the totals in order, with level riders equally high. A
  smaller line names the third ride's winner, and that ride's prizes are on the cards alone.

### Links

- **"Copy link", in the booth, is for what you're on,** whatever is typed there. It copies the page's
  own address with `?ticket=11` for a single ride, or `?evening=11` for an evening, by its first
  ticket. If the browser refuses, the booth shows the link to copy by hand.
- **Opening one puts you on that ride or evening,** ready for its first move. It plays and counts just
  as that number does from the booth.
- **Opening one never costs you a ride or an evening that's underway,** even a practice one, or the
  one that it names. The booth opens instead, with the link filled in and its usual warnings, and
  Cancel keeps your place.
- **The address is cleared once a link has been read,** so a reload carries on from where you are.
  But if your save can't be read, the link stays until a ride is saved in its place, and until then a
  reload opens it again.
- **A link starts nothing** if its number isn't from 1 to 99999, in digits alone, or if it names both
  a ticket and an evening. The page opens as usual, and says "That link has no ticket we can use."
- **Anything else in the address is ignored,** including a second `ticket` or `evening`. A name and a
  password change nothing, and "Copy link" leaves them out.

### Your record

- **A ticket counts once at most,** by the first ride of it that you finish or leave, and that result
  never changes. If you finish it again, the result says that the ride was practice.
- **Evenings have a line of their own,** on every result once one has counted. Each of their rides
  still counts, or is practice, by its own ticket. On either line, a shared win is a win.
- **An evening is practice if any of its tickets had counted when it began,** even by the ride that
  you left to begin it. The booth says so beforehand, and so do a sign on the stage and the last result.
  It also turns into practice for good if it has counted before, or if a ticket counts some other way
  before the evening has finished it, as when an old save is put back. A practice evening never
  changes the evenings' line.
- **A ride or an evening that you leave is a loss,** unless it's practice. You leave it by climbing on
  anything, even the same ticket, after your first move and before its end. A peek is a move, and an
  evening is underway between its rides too. You can lose a ride and its evening at once, but tickets
  on which you've made no move can still count.
- **Only "Climb on" itself can cost you a loss.** The booth warns of each loss just when climbing on
  would cost it, in sight beside that button. While one is at stake, Enter in the ticket's field
  brings the warnings into sight and puts the focus on Cancel. Otherwise it climbs on.
- **Cancel, a reload, closing the page and a second tab cost nothing.** Nor does a save that's damaged
  or can't be read.

### Saves

- **Your ride or evening is saved as you go.**
- **One that breaks the rules starts again.** An evening goes back to its first ticket, so it's
  practice if one of its rides had counted.
- **One that can't be read at all is left alone until you move or climb on.** You get what your link
  names, or else a single ride on a new ticket, which a reload before then draws again.
- **A record that can't be read starts again from nothing.**

### Tooltips and high contrast

To read a tooltip without a mouse, Tab to the chute, the prizes or a rider's guesses, and use the left
and right arrows. In a narrow window, the chute moves along to show the ring that you're on.

In a high-contrast theme, the chute's and the review's words, numbers and underlines take the theme's
own color. A rider's dots and "!" keep the color behind their portrait, with an edge round them.

## Its limits

- **It has been tried only in Chromium,** and Stet's pages are experimental.
- **The record is kept on this device alone,** and can't know of a ticket that was ridden elsewhere.
- **Damaged saves and records go unannounced.**
- **An edited save can win.** Its moves have to be allowed, but needn't be the ones that the rivals
  would have chosen, and the win counts in that device's record.
- **A bar in the review is rounded,** so a near certainty can fill it.
- **Tooltips need a mouse or a keyboard.** A finger can't show one, and the prizes' names and the
  review's percentages are shown only there.
- **The letter keys need a Latin layout.** The buttons work with any.
- **With very large text on a small phone, the page is wider than the screen.**

## The code

The page is HTML and SVG, written in Stet, and `stet release` writes it to site/dist. In site/src:

| Where | What |
|-|-|
| rules/, minds/ | The game, and how riders guess and rivals choose, with no vars or views |
| game.stet | Plays the ride that you're on, which progress.stet holds, at the pace of pacing.stet |
| save.stet | The save's format, and loading it |
| record.stet | What counts, what is practice and what leaving costs |
| arrival.stet | Opens the page and its link, which address.stet reads |
| scene/, panels/ | The carousel, and the rest of the page |
| visits.tests | The page tests' helpers and tickets |

package.stet bars the page from going round the proofs, and gives the reason for each line.

It uses Stet's look, icons, dialogs, tooltips, shortcuts and list keys, and extra/data_table for an
evening's points. The riders aren't a table, since they're cards that slide past each other. A toast
tells only of a link that can't be used: other news belongs on the carousel and in the journal, and a
link that wasn't copied has to stay in the booth. Stet's router isn't used, since it leaves the page
blank if its address has a name or a password.
