# Reviews

## 2027-01-08, of 2f2679e

Two small bugs, and nothing wrong with the game's rules, its scores or the record's sums.

### What I tried

All of it was on the built site, in Chromium, served from a folder.

- 59 whole evenings (177 rides) of random moves against the real rivals, with reloads. A referee
  written from README.md agreed on every turn, ring, price, bluff, step, winner and record line.
- 34 addresses, with huge, padded, escaped, repeated and missing numbers, and odd text in the booth.
- Links over a ride in play, over a result, on a rival's turn and in two tabs at once. Back and
  Forward, a hidden tab, copying twice and over plain HTTP, and double clicks that close a dialog.
- Storage that fills up during an evening, and saves that were cut short, damaged or forged.
- An evening's last result, won, shared and with no winner, from 320 to 1280 pixels wide.

I didn't try another browser or a real phone, or listen to the sound.

### Bugs

1. **On a phone held sideways, the booth records losses while its warnings are out of sight.**
   - Input: in a window of 667 by 331, or 844 by 340, open `?evening=11` on a new device. Press Peek
     and then "New ride", type 5 in the field that has the focus, and press Enter.
   - Right: you see that the ride and the evening will be losses before they are. README.md says
     that the booth warns of each loss, and that a result never changes.
   - Seen: both lines that say "will count as a loss" were below the booth's edge, and the last line
     in sight was "You'll leave the ride that you're on." Enter recorded both losses. At 844 by 390,
     just the evening's warning was hidden. Upright, from 320 by 568, both were in sight.
2. **The page is blank if its address has a name and a password in it.** This matters only if the
   site is put behind HTTP Basic authentication, and shared that way.
   - Input: open the site with `ann:pw@` before its host, with or without `?ticket=3`.
   - Right: the game opens, on ticket 3 if that's named. README.md says that anything else in the
     address is ignored.
   - Seen: an empty page with no message, and an uncaught error in the console. The same address
     without `ann:pw@` then worked.

### For the owner to decide

Each of these takes a save that's damaged, edited or from another version.

- **Should a record that can't be read start again without a word?** I cut `brass-ring-record` short
  after two wins, and finished a ride. The result said "You've won 0 of 1 ride", with no notice. The
  old text is kept under `brass-ring-record.unread`, but the page never reads it.
- **Should a damaged or unreadable ride or evening be announced?** With one illegal move in its
  second ride, an evening went back to "Ride 1 of 3", and nothing said why.
- **Should a link outlast a reload when the save can't be read?** I cut `brass-ring-ride` short,
  opened `?evening=3`, and reloaded before moving. I got a single ride on a random ticket, and the
  link had gone from the address. README.md says that a reload carries on from where you are, but
  also that such a save is left alone until you move.
- **Does it matter that an edited save can win?** I saved ticket 11 with the rivals always staying
  put and taking one, and the win counted. README.md names this gap, and it touches only that
  device's record.

## 2027-01-08, of dbd109b

A second look at the same code, where the first didn't go. Two more small bugs, both in what's
shown. Neither changes a ride or the record.

### What I tried

- All 99,999 tickets, as native code, with random moves against the real rivals. Half began with
  extra iron and caught bluffers. None crashed. In the 24,999 that I tallied, brass, horses and
  fumbles fell evenly, the guesses added up to the brass left, and no rival let sure brass go by.

The rest was on the built site, in Chromium.

- 30 evenings in one sitting, with no reload. At each of my 1,505 moves, the review later gave the
  guesses that the chute had shown, and the "has seen it" dots matched the journal. Memory leveled off.
- Saves and records from the builds of 611a888 and dfe0139, with the older tab left open.
- A tab that was frozen, or left for another page, during the rivals' moves, and that came back after
  a second tab had reached the next ride. None of 20 undid a move. A whole evening with storage blocked.
- Keys behind both dialogs, with modifiers, held down, and from other layouts. Six odd folder names.
- Touch, large text and high contrast. A single ride's result at 320 pixels: with all five prizes,
  with a shared win, and after the music stopped, each beside a record of 1,199 rides.
- That the sound plays notes when it's on, and none when it's off.

I didn't try another browser, a real phone or a screen reader, or listen to the sound.

### Bugs

1. **The review calls a swap "a guess" when its rider was certain of the ring.**
   - Input: open `?ticket=38`, stay put on every trade and take one on every pass. In the review,
     move the slider to its end, and then back four moves.
   - Right: it doesn't say that Mabel was guessing. Two rings were left and both had to be brass.
     README.md says that a ring is known once the count has settled it, and that the review shows
     what each rider believed.
   - Seen: "Lap 9: Mabel swapped with you, for horse 1. That was a guess, with ring 29 unseen.",
     under four bars that all say "Ring 29: 100%". The next two swaps get the same words. It's said of
     your own swap too, even one whose button read "in line for ring 30: brass." Played that plain
     way, 138 of the first 3,000 tickets have such a swap.
2. **In a high-contrast theme, the chute's percentages and its "has seen it" dots are lost.**
   - Input: turn on forced colors with a light theme (I emulated it), open `?ticket=11` and peek.
   - Right: you can read each ring's percentage, and see who has peeked at it, as the legend says.
   - Seen: "iron", "brass" and "17%" were pale cream on white, at a contrast of about 1.2 to 1, as
     were the review's ring numbers and underlines. The dots were the background's own color, in a
     dark theme too. The buttons' words could still be read.

The first review's bug 1 is wider than it says: it also happens on an upright phone with larger text.
At 360 by 640, with the browser's font at 20 pixels, the booth ended at the ticket's field. No warning
was in sight, and Enter recorded both losses.

### For the owner to decide

- **Should Enter, pressed twice on "New ride", lose what you're on?** On `?evening=11` I peeked, gave
  "New ride" the focus, and pressed Enter twice, 150 ms apart. The ride and the evening became losses
  for good, and I was on a random ticket. The warnings showed only between the presses. A booth that a
  link opens already guards against a stray Enter.
- **Should a finger be able to read a tooltip?** With emulated touch, neither a tap nor a long press
  on a ring showed one. The prizes' names and the review's percentages are shown only in tooltips,
  and README.md offers just the mouse and the keyboard.
- **Should the letter keys work on a keyboard that isn't Latin?** With a Russian layout's key events,
  the P key did nothing. The buttons still work.
