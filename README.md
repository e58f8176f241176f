# The Brass Ring Queue

A counting and bluffing game on a carousel. You ride against Mabel, Otto and Vesper, past a chute
of 30 shuffled rings, 5 of them brass. Afterward you can step back through the ride, and see what
each rider believed at every move.

    stet run --watch    # serves the page, and prints its address
    stet prove          # proves the claims
    stet test --scripts # runs the tests, some of them in Chromium
    stet release        # writes the site to site/dist

It's HTML and SVG, written in Stet, whose pages are experimental. It has been tried only in Chromium.

## How to ride

Each lap has two halves. Use the buttons, or the keys in brackets.

- **Trades.** Stay put (S), or pay a neighbor 2 iron to swap horses (A, D). They can't refuse. The
  order of trading moves round each lap.
- **Passes.** Horses 1 to 4 go by the dispenser. Take one ring (1), reach for two and fumble half
  the time (2), or let it go by (0).

On either turn, 2 iron buys a peek at the next 6 rings (P). Everyone starts with 4 iron. Brass wins
prizes worth 2, 3, 3, 4 and 5 points, in that order. The ride ends with the last brass or after 12
laps, and the most points win. Iron breaks a tie.

The buttons call a ring iron or brass if you're certain of it, and give a percentage if you aren't.
A button never tells you more about a ring than you could know.

The ride or evening is saved as you go. A ticket's number, under "New ride", decides the chute and
the fumbles, so a friend can try the same one, by its number or by a link.

To read a tooltip without a mouse, Tab to the chute, the prizes or a rider's guesses, and use the
left and right arrows. In a narrow window, the chute moves along to show the ring that you're on.

In a high-contrast theme, the chute's and the review's words, numbers and underlines take the theme's
own color. A rider's dots and "!" keep the color behind their portrait, with an edge round them.

### Peeks and bluffs

- **Everyone sees a peek being paid for, and how far it reaches.** Only what it showed is private. A
  peek by itself changes no rival's guess, but they read much more into what you do next.
- **A peek is sold even if you're certain of every ring that it would show,** since it can set up a
  bluff. The button then warns you, going only by what you know.
- **Vesper is in the mood to bluff after about 55% of her peeks,** on the turn that she buys one.
  One whim decides both the peek and the bluff.
- **The review calls a swap a guess only if its rider was in doubt** of the ring that it put them in
  line for. If they hadn't seen it, but the count had settled it for them, the review says "The count
  had shown that ring 29 was brass.", or "iron". Such a swap is never a bluff.

### An evening

The booth offers a single ride, which is what a newcomer starts on, or an evening of three.

- **An evening rides its ticket and the next two,** with 1 following 99999. Each has its usual chute,
  horses, fumbles and prizes, and the first plays just as a single ride does.
- **Between rides,** the result and the review wait for "Next ride". Each rider then starts with 4
  iron, plus half of what they ended with, rounded down. Only that, the points and who was caught
  bluffing pass to the next ride.
- **The most points in all win the evening.** Iron at the end of the third ride breaks a tie, and
  riders who are still level share the win. Nobody wins without a prize. The totals on the cards
  include the ride in play.
- **A swap is a bluff** if its rider had peeked and seen iron in the ring that it put them in line
  for, and hadn't seen brass in the ring after that. When a ride of an evening ends, even the third,
  its result names everyone who bluffed in it, you included.
- **They're caught for the next ride,** and no longer, unless they bluff again. Everyone else reads
  their swaps as hunches, made without a peek, and their passes as usual. Their cards say "Caught
  bluffing" for as long as that ride is shown, which includes its result and its review.
- **The last result gives the stage to the evening.** The headline names its winner, and the steps
  show the totals in the evening's order, where riders who are level on total and iron stand equally
  high. A smaller line names the third ride's winner, and that ride's prizes are on the cards alone.
  The evening's winner is named again above the table of points.

### Links

- **"Copy link", in the booth, is for what you're on,** whatever is typed there. It copies the page's
  own address with `?ticket=11` for a single ride, or `?evening=11` for an evening, by its first
  ticket. If the browser refuses, the booth shows the link to copy by hand.
- **A name and a password in the address change nothing,** and "Copy link" leaves them out.
- **A link carries only that number, and whether it's for an evening.** Everyone who starts from it
  gets the same chute, horses and fumbles as from that number at the booth.
- **Opening one puts you on that ride or evening,** ready for its first move. From there it plays
  and counts like one from the booth.
- **Opening one never costs you a ride or an evening that's underway,** even a practice one, or the
  one that it names. The booth opens instead, with the link filled in and its usual warnings. "Climb
  on" leaves as it always does, and Cancel keeps your place.
- **The address is cleared once a link has been read,** so a reload carries on from where you are.
  But if your saved ride can't be read, the link stays there until a ride is saved in its place, as
  when you move or climb on. Until then, a reload opens it again.
- **A link starts nothing** if its number isn't a whole number from 1 to 99999, in digits alone, or
  if it names both a ticket and an evening. The page opens as usual, and says "That link has no
  ticket we can use." Anything else in the address is ignored, including a second `ticket` or a
  second `evening`.

### Your record

- **A ticket counts once at most,** by the first ride of it that you finish or leave, and that result
  never changes. If you finish it again, the result says that the ride was practice.
- **A ride that you leave counts as a loss.** You leave it by climbing on another, even with the same
  ticket, after your first move and before its end. A peek is a move. The booth warns you whenever
  climbing on would cost you that loss, and only then.
- **Only "Climb on" itself can cost you a loss,** and the warnings are in sight beside it. While a
  loss is at stake, Enter in the ticket's field brings them into sight and puts the focus on Cancel.
  Otherwise it climbs on.
- **Evenings have a line of their own,** on every result once one has counted. A shared win is a win.
  Each ride of an evening still counts, or is practice, by its own ticket.
- **An evening is practice if any of its tickets had counted when it began,** even by the ride that
  you left to begin it. The booth says so beforehand, and so do a sign on the stage and the last result.
  It also turns into practice if a ticket counts some other way before the evening has finished it,
  as when an old save is put back. A practice evening never changes the evenings' line.
- **An evening that you leave is a lost evening,** unless it's practice. You leave it by climbing on
  anything, even the same evening, after your first move and before its end, even between rides. A
  ride that's underway is lost too, and tickets on which you've made no move can still count. The
  booth warns of each loss just when climbing on would cost it.
- Cancel, a reload, closing the page and a second tab cost nothing. Nor does a saved ride that's
  damaged or can't be read. An evening whose save breaks the rules begins afresh from its first
  ticket, so it's practice if one of its rides had counted.
- The record is kept on this device alone, and can't know of a ticket that was ridden elsewhere.

## The rules it keeps

**Proved,** for every chute and every sequence of moves. The proofs are about the rules, and stop
short of the page. That the page gives the rules the right ride and ticket, and that its words and
pictures match their answers, is only tested.

Making a move, replaying a saved ride or evening, and checking a link's number never crash. Working
out guesses, rivals' choices and scores isn't proved free of crashes, but any answer keeps these rules.

The ride, whether single or in an evening:

- Rings leave in their shuffled order, and go to the rider who took them.
- A fumble removes no ring, and changes nobody's iron or prizes.
- Each horse always carries one rider, and each rider has one horse. A swap exchanges two
  neighbors, and nothing else moves anyone.
- Peeks and swaps cost their price, no iron is made or lost, and each brass ring taken has one
  winner. Only your own peek or swap can cost you iron, and a prize stays won.
- Whose turn it is, which moves are allowed and when the ride ends are as told above. A peek always
  reaches a ring that its buyer hasn't peeked at, though the count may have told them what it is.
- A refused move changes nothing, and rivals choose only moves that are allowed. You can't move for
  a rival, nor a rival for you.
- Replaying a ride's saved moves gives back the very same ride, and is refused only if one of them
  wasn't allowed. They aren't checked against what the rivals would have chosen.
- There's always a move to make until the ride is over, and it can't go on forever.
- Points, places and ties are as told above, and nobody wins a ride without a prize.
- Each move adds one entry to the journal, which truly says who did what, where the chute stood and
  how far they had seen. Earlier entries never change.

What riders know:

- A rider sees only what's public, and the rings that they've peeked at themselves. A ring is shown
  to them only by their own peek, or when it's taken. They can still guess from what others do.
- A rival makes the same move however the rings that they haven't peeked at are arranged, even the
  ones that you've seen. That the page shows you no more than you may see is only tested.
- A guess of 0% or 100% is always true. That no other guess is written as one of those is only
  tested. A bar in the review is rounded, so a near certainty can fill it.
- A ring is called iron or brass just when you've peeked at it or the count has settled it, and
  always truly. You're warned off a peek just when you know every ring that it would show.
- A rival weighs their moves by the same guesses that the review works out for them. The review
  opens the chute only once the ride is over, and then has every step, with that step's move. When
  it says that a rider had or hadn't seen a ring, or what the count had shown them, that's true.
- The review calls a swap a guess just when its rider's own guess at that ring was neither 0% nor 100%.

An evening:

- It has three tickets in a row, and moves on just when a ride is over and isn't the third. That each
  ride uses the right one of the three is only tested.
- The first ride starts as a single one does. A later one starts with the iron given above and with
  the last ride's bluffers caught, and neither is known until that ride is over. It has its ticket's
  own chute and horses, and nobody starts it with a prize or having seen a ring.
- Just those who bluffed are caught, and the review points out just those swaps as bluffs. Who's
  caught doesn't change during a ride.
- A caught rider's swap hints at no more than a swap made without a peek, and their other moves hint
  as usual. How hints become guesses, and the chute's "!" marks, is only tested.
- Totals, ties and winners are as told above. Nobody wins before the end or without points, and
  somebody does if anyone has points.
- Riders are placed by total and then by iron, and those who are level on both share a place. If the
  evening has winners, just they are in first place.
- The page rebuilds an evening from its save, on a reload and on "Next ride". That a good save is
  accepted, and gives back the same points, iron and bluffers, is only tested.

A link:

- Its query is `?ticket=` or `?evening=` with the number, and nothing more.
- One is accepted just when it names a ticket or an evening, not both, by digits that make 1 to
  99999. It then gives that number and that kind, so every ticket reads back as itself.
- Finding the number in the address, copying the link for what you're on, and starting the same ride
  as the booth does are only tested.

Your record:

- Adding a result never changes an earlier one. It's added if its ticket hasn't counted, and
  otherwise not, so no ticket comes to count twice. The same holds of an evening, which goes by its
  first ticket. When a ride or an evening counts as finished or left, whether it was won, and keeping
  the record on the device are only tested.
- An unfinished evening can't count if it has counted before, or if a ticket that it has yet to
  finish has. The check for that is proved exact. That the page makes it in time, and keeps the
  evening as practice from then on, is only tested.

Luck:

- A fumble is decided by the ticket and the turn alone. Each turn draws its own random numbers, and
  draws separately for the fumble and for a rival's whims. That the draws are unrelated is only tested.

**Only tested:**

- That the shuffle is fair, and that each pass is fumbled half the time, whatever happens on another.
- That a ticket keeps its chute, horses and fumbles from one version to the next, for one ticket.
- The guesses between 0% and 100%. Their arithmetic is compared with a count of every way to place
  the brass among seven rings. The weight of a swap or a fumble was tuned by simulated play, so they
  are estimates.
- How well the rivals play, their tempers, and that choosing a move doesn't crash.
- What the page shows, its keys, saving, reloading, two tabs at once, and that "Next ride" moves on
  once.
- The booth's warnings, and which rides and evenings are called practice. These and the record are
  compared with a plain list, over random errands in two tabs.
- That a loss takes a press of "Climb on" with its warning in sight, over random keys and scrolling
  in windows down to 240 pixels high. test/large_text.py tries fonts of up to 32 pixels.
- That a link asks before leaving what's underway, and never changes the record by itself. Some of
  those errands go by links.
- That a reload carries on from a link, whether the save was empty, damaged or unreadable.
- That a link keeps the page's folder, and is shown if the browser won't copy it. test/folder.py
  tries these on the built site, and test/password.py tries addresses with a name and a password.
- That the keyboard reaches every tooltip, and that it and its ring, prize or guess are in sight, in
  windows from 320 to 1280 pixels wide.
- That in a light and a dark high-contrast theme, the chute's and the review's words have a contrast
  of 4.5 to 1, and their marks 3 to 1. test/forced_colors.py measures that in Chromium's own two themes.
- That a double click makes one move.

**Checked as it runs:** a ticket's number is in range, and a saved ride or evening keeps the rules.
One that doesn't starts again. One that can't be read at all is left alone until you move or climb
on, and you get a single ride on a new ticket, or what your link names. With no link, a reload
before then draws another ticket. A record that can't be read starts again from nothing.

The sound is tested only for not breaking the page. Nobody has listened to it.

## Its limits

- **Damaged saves and records go unannounced.** The page doesn't tell you of one that it couldn't use.
- **An edited save can win.** Its moves have to be allowed, but needn't be the ones that the rivals
  would have chosen, and the win counts in that device's record.
- **Tooltips need a mouse or a keyboard.** A finger can't show one, and the prizes' names and the
  review's percentages are shown only there.
- **The letter keys need a Latin layout.** The buttons work with any.
- **With very large text on a small phone, the page is wider than the screen.**

## The code

In site/src, `rules/` is the game, and `minds/` is how riders guess and rivals choose. Neither has
vars or views. `game.stet` holds the ride and the evening in play, `record.stet` keeps your record,
`address.stet` reads and writes links, `scene/` draws the carousel, and `panels/` is the rest of the
page.

The proof that rivals can't see your peeks ends at `play_for_rival`, so package.stet bars the page
from calling `choose` or `play` itself. It also bars every panel but the review from turning a ticket
into a ride, and leaves it to game.stet to move an evening on and to write the record. Of the panels,
only the booth and the result may start a ride.

It uses Stet's look, icons, dialogs, tooltips, shortcuts and list keys, and extra/data_table for an
evening's points. The four riders aren't a table, since they're cards that slide past each other. A
toast tells of a link that can't be used. Other news is told on the carousel and kept in the journal,
and "Link copied." stands in the booth, where a refused link has to stay to be copied. Links
aren't read by Stet's router, which leaves the page blank if its address has a name or a password.
