# The Brass Ring Queue

A counting and bluffing game on a carousel. You ride against Mabel, Otto and Vesper, past a chute
of 30 shuffled rings, 5 of them brass. Afterward you can step back through the ride, and see what
each rider believed at every move.

    stet run --watch    # serves the page, and prints its address
    stet prove          # proves the claims
    stet test           # runs the tests, some of them in Chromium
    stet release        # writes the site to site/dist

It's HTML and SVG, written in Stet, whose pages are experimental. It has been tried only in Chromium.

## How to ride

Each lap has two halves. Use the buttons, or the keys in brackets.

- **Trades.** Stay put (S), or pay a neighbor 2 iron to swap horses (A, D). They can't refuse. The
  order of trading moves round each lap.
- **Passes.** Horses 1 to 4 go by the dispenser. Take one ring (1), reach for two and fumble half
  the time (2), or let it go by (0).

On either turn, 2 iron buys a peek at the next 6 rings (P). Everyone starts with 4 iron. Brass wins
prizes worth 2, 3, 3, 4 and 5 points, in that order. The ride ends with the last brass or after 12
laps, and the most points win. Iron breaks a tie.

The ride is saved as you go. Its ticket number, under "New ride", decides the chute and the
fumbles, so a friend can try the same one. Each ticket counts once in your record.

The brief doesn't say how private a peek is. Here everyone sees you pay for one, but not what it
showed. A peek by itself changes no rival's guess, but they read much more into what you do next.

## The rules it keeps

**Proved,** for every chute and every sequence of moves, of calls that don't panic:

- Rings leave in their shuffled order, and go to the rider who took them.
- A fumble removes no ring, and changes nobody's iron or prizes.
- Each horse always carries one rider, and each rider has one horse. A swap exchanges two
  neighbors, and nothing else moves anyone.
- A rider's view has only the public board and the rings that they've peeked at themselves. What
  someone else's peek showed makes no difference to it.
- Peeks and swaps cost their price, no iron is made or lost, and each brass ring taken has one winner.
- A refused move changes nothing, and rivals choose only moves that are allowed.
- There's always a move to make until the ride is over, and it can't go on forever.
- Nobody has more points than a rider in first place.

**Only tested:**

- Whose turn it is, which moves are allowed, adding up points, and breaking ties.
- That the shuffle and the fumbles are fair.
- That the page gives each rival their own view. Their guesses are worked out from that alone.
- The guesses. Their arithmetic is compared with a count of every way to place the brass among
  seven rings. The weight of a swap or a fumble was tuned by simulated play, so a percentage is an
  estimate, unless it's 0% or 100%.
- What the page shows, its keys, saving, reloading and a second tab.

The sound is tested only for not breaking the page. Nobody has listened to it.

## The code

In site/src, `rules/` is the game, and `minds/` is how riders guess and rivals choose. Neither has
vars or views. `game.stet` holds the ride in play, `scene/` draws the carousel, and `panels/` is
the rest of the page.

It uses Stet's look, icons, dialogs, tooltips and shortcuts. It leaves out extra/data_table, since
the four riders are cards that slide past each other, with nothing to sort or search. It leaves out
toasts, since news is told on the carousel and kept in the journal.
