# The Brass Ring Queue

A counting and bluffing game on a carousel. You ride against Mabel, Otto and Vesper, past a chute
of 30 shuffled rings, 5 of them brass. Afterward you can step back through the ride, and see what
each rider believed at every move.

    stet run --watch    # serves the page, and prints its address
    stet prove          # proves the claims
    stet test           # runs the tests, some of them in Chromium
    stet release        # writes the site to site/dist

It's HTML and SVG, written in Stet, whose pages are experimental. It has been tried only in Chromium.

## How to ride

Each lap has two halves. Use the buttons, or the keys in brackets.

- **Trades.** Stay put (S), or pay a neighbor 2 iron to swap horses (A, D). They can't refuse. The
  order of trading moves round each lap.
- **Passes.** Horses 1 to 4 go by the dispenser. Take one ring (1), reach for two and fumble half
  the time (2), or let it go by (0).

On either turn, 2 iron buys a peek at the next 6 rings (P). Everyone starts with 4 iron. Brass wins
prizes worth 2, 3, 3, 4 and 5 points, in that order. The ride ends with the last brass or after 12
laps, and the most points win. Iron breaks a tie.

The ride is saved as you go. Its ticket number, under "New ride", decides the chute and the
fumbles, so a friend can try the same one. Each ticket counts once in your record.

The brief doesn't say how private a peek is. Here everyone sees you pay for one, but not what it
showed. A peek by itself changes no rival's guess, but they read much more into what you do next.

## The rules it keeps

**Proved,** for every chute and every sequence of moves. Making a move and replaying a saved ride
never panic. The claims about guesses, choices and scores cover the calls that don't.

The ride:

- Rings leave in their shuffled order, and go to the rider who took them.
- A fumble removes no ring, and changes nobody's iron or prizes.
- Each horse always carries one rider, and each rider has one horse. A swap exchanges two
  neighbors, and nothing else moves anyone.
- Peeks and swaps cost their price, no iron is made or lost, and each brass ring taken has one
  winner. Only your own peek or swap can cost you iron, and a prize stays won.
- Whose turn it is, which moves are allowed and when the ride ends are as told above. Nobody is sold
  a peek that would show them nothing new.
- A refused move changes nothing, and rivals choose only moves that are allowed. You can't move for
  a rival, nor a rival for you.
- There's always a move to make until the ride is over, and it can't go on forever.
- Points, places and ties are as told above, and nobody wins a ride without a prize.
- Each move adds one public event, which truly says who did what, where the chute stood and how far
  they had seen. Earlier events never change. Putting an event into words is only tested.

What riders know:

- A rider's view has only the public board and the rings that they've peeked at themselves. No move
  tells them of a ring, except their own peek or its being taken.
- A rival makes the same move however the rings that they haven't peeked at are arranged, even the
  ones that you've seen. The proof ends at `play_for_rival`, which chooses the move and makes it, and
  package.stet bars the page from calling `choose` or `play` itself. That the page hands it the right
  ride and ticket, and draws only your view, is only tested.
- A guess of 0% or 100% is always true. That no other guess is rounded to those on the page is only
  tested.
- A rival weighs their moves by the same guesses that the review works out for them, and the review
  opens the chute only once the ride is over. When it says that a rider had or hadn't seen a ring,
  that agrees with the event and the chute. Drawing all this is only tested.

Luck:

- A fumble is decided by the ticket and the turn alone. Each turn has one stream of random numbers
  for its grip and another for a rival's whims, and no other turn shares them. That different
  streams are unrelated is only tested.

**Only tested:**

- That the shuffle is fair, and that each pass is fumbled half the time, whatever happens on another.
- That a ticket keeps its chute, horses and fumbles from one version to the next, for one ticket.
- The guesses between 0% and 100%. Their arithmetic is compared with a count of every way to place
  the brass among seven rings. The weight of a swap or a fumble was tuned by simulated play, so they
  are estimates.
- How well the rivals play, their tempers, and that choosing a move doesn't panic.
- What the page shows, its keys, your record, saving, reloading and two tabs at once.

**Checked as it runs:** a ticket's number is in range, and a saved ride keeps the rules. One that
doesn't starts again.

The sound is tested only for not breaking the page. Nobody has listened to it.

**An open question:** should Vesper bluff less? Her `bluffing` is 0.3, but one whim decides both a
peek and a bluff on the same turn, so she's in the mood to bluff after about 55% of those peeks. The
rivals were tuned with her like that, so it's kept, and a test records it.

## The code

In site/src, `rules/` is the game, and `minds/` is how riders guess and rivals choose. Neither has
vars or views. `game.stet` holds the ride in play, `scene/` draws the carousel, and `panels/` is
the rest of the page.

It uses Stet's look, icons, dialogs, tooltips and shortcuts. It leaves out extra/data_table, since
the four riders are cards that slide past each other, with nothing to sort or search. It leaves out
toasts, since news is told on the carousel and kept in the journal.
