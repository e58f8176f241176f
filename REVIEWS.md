# Reviews

## 2027-01-08, of 2f2679e

Two small bugs, and nothing wrong with the game's rules, its scores or the record's sums.

### What I tried

All of it was on the built site, in Chromium, served from a folder.

- 59 whole evenings (177 rides) of random moves against the real rivals, with reloads. A referee
  written from README.md agreed on every turn, ring, price, bluff, step, winner and record line.
- 34 addresses, with huge, padded, escaped, repeated and missing numbers, and odd text in the booth.
- Links over a ride in play, over a result, on a rival's turn and in two tabs at once. Back and
  Forward, a hidden tab, copying twice and over plain HTTP, and double clicks that close a dialog.
- Storage that fills up during an evening, and saves that were cut short, damaged or forged.
- An evening's last result, won, shared and with no winner, from 320 to 1280 pixels wide.

I didn't try another browser or a real phone, or listen to the sound.

### Bugs

1. **On a phone held sideways, the booth records losses while its warnings are out of sight.**
   - Input: in a window of 667 by 331, or 844 by 340, open `?evening=11` on a new device. Press Peek
     and then "New ride", type 5 in the field that has the focus, and press Enter.
   - Right: you see that the ride and the evening will be losses before they are. README.md says
     that the booth warns of each loss, and that a result never changes.
   - Seen: both lines that say "will count as a loss" were below the booth's edge, and the last line
     in sight was "You'll leave the ride that you're on." Enter recorded both losses. At 844 by 390,
     just the evening's warning was hidden. Upright, from 320 by 568, both were in sight.
2. **The page is blank if its address has a name and a password in it.** This matters only if the
   site is put behind HTTP Basic authentication, and shared that way.
   - Input: open the site with `ann:pw@` before its host, with or without `?ticket=3`.
   - Right: the game opens, on ticket 3 if that's named. README.md says that anything else in the
     address is ignored.
   - Seen: an empty page with no message, and an uncaught error in the console. The same address
     without `ann:pw@` then worked.

### For the owner to decide

Each of these takes a save that's damaged, edited or from another version.

- **Should a record that can't be read start again without a word?** I cut `brass-ring-record` short
  after two wins, and finished a ride. The result said "You've won 0 of 1 ride", with no notice. The
  old text is kept under `brass-ring-record.unread`, but the page never reads it.
- **Should a damaged or unreadable ride or evening be announced?** With one illegal move in its
  second ride, an evening went back to "Ride 1 of 3", and nothing said why.
- **Should a link outlast a reload when the save can't be read?** I cut `brass-ring-ride` short,
  opened `?evening=3`, and reloaded before moving. I got a single ride on a random ticket, and the
  link had gone from the address. README.md says that a reload carries on from where you are, but
  also that such a save is left alone until you move.
- **Does it matter that an edited save can win?** I saved ticket 11 with the rivals always staying
  put and taking one, and the win counted. README.md names this gap, and it touches only that
  device's record.
