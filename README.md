# Will the Cloth Hold
A pattern game on one shared loom, played over TCP with any line-by-line client.

    stet build
    tmp/main --listen 127.0.0.1:7000

Connect with `nc`, `telnet` or the like, and type a name, then `join`, and `start` or `match` once your friends have joined. You can also weave a panel alone. `help` lists the commands.

## The game
The first three players in line weave a panel, and everyone else watches. The loom has twelve lengthwise threads, A to L, which hang on six shafts. Card `135` lifts the threads on shafts 1, 3 and 5.

1. Each weaver is dealt a secret motif, three threads wide and two rows tall.
2. They draft six of nine face-up cards, by `take CARD`.
3. They take turns to `weave CARD`, until all six are woven. `try CARD` shows what a card would do.
4. The server checks whether any threads can be lifted clean away. If none can, each occurrence of your motif earns 5 points, whoever wove it.

A thread that stays on one side *snags* at each crossing past the third, which costs the weaver of that row a point. Below, `#` is a lifted thread, and each row lists the thread of each snag, where a number is the row's own thread.

      shaft  1 2 3 4 5 6 1 2 3 4 5 6
     thread  A B C D E F G H I J K L
      row 1  # # . . . . # # . . . .  ann, snags on 1 1
      row 2  . # # . . . . # # . . .  bob, snags on 2
      row 3  . . # # . . . . # # . .  ann, snags on 3
      row 4  . . . # # . . . . # # .  bob, snags on F L 4
      row 5  . . . . # # . . . . # #  ann, snags on A G 5 5
      row 6  # . . . . # # . . . . #  bob, snags on B H 6 6
    THE CLOTH HOLDS.
      ann scores 38: stairs (##./.##) at A1 G1 B2 H2 C3 I3 D4 J4 E5, 7 snags
      bob scores -8: rain (#../.#.) nowhere, 8 snags
    ann wins the panel.

If you're behind, you may prefer a cloth that falls apart. A turn lasts two minutes, with a warning 20 seconds before the end.

## Matches
One panel favors some seats, so `match` plays a round: one panel for each of the first three in line (or two), with the seats moving round by one each time. If nobody else is waiting, `match 2` or `match 3` plays more rounds. The most points over all its panels win.

    Match after 1 of 3 panels: bob 12, ann 7, cy -2.
    The next panel begins in 30 seconds, or when a weaver types start.

Weavers keep their seats for the whole match, and the loom plays for any who are out of the line. If a break runs out with only one of them in line, that one wins by default, and with none the match is abandoned. Afterward, its weavers go to the back of the line.

## Talk
`say TEXT` sends a line to everyone who has given a name, at any time, whether or not you're in line. TEXT is printable ASCII, and talk isn't kept.

    ann says: Two rounds, anyone?

No line of talk is over 80 characters, counting `ann says: `. Longer talk fills a line, even within a word, and goes on in further lines that begin the same way. So every row of talk begins with its speaker's name, if your terminal has at least 80 columns. On a narrower one, talk can wrap and pass for something else.

In a flood, talk waits its turn, and so may `join`, `start` and `match`. A weaver's moves and `join` never wait for a flood, in a panel or in a break.

## Limits
- Everyone may send 30 lines at once, and then 10 a second. That goes for a weaver too, so a long paste can make their own `join` late.
- A weaver whose connection drops loses their seat, and can't return to that panel or match.
- Talk that's waiting is dropped if its speaker goes. Unless they're a weaver, it also holds back their next lines, which in a flood can take minutes.
- Each quiet weaver holds up the loom for two minutes, so a line of them can hold it for hours.
- The hall holds 500, and silent guests who have given names can keep it full.
- A client that stops reading isn't heard once its socket is full. It's dropped when 64 KB more is waiting, or when it has accepted nothing for a minute, and it holds up nobody else. Text that's only waiting for a busy server doesn't count against it.
- Nothing is saved, there are no accounts, and connections aren't encrypted.

## What's proved
The proofs cover the *loom*, which keeps the game's rules, and parts of the *hall*, which passes lines between the players and the loom. That the hall gives the loom each command under its sender's name, each disconnection and a *tick* each second is only tested. The proofs don't rule out every crash.

**The cloth and the score**
- A cloth fails exactly when its threads can be split into two groups, with one over the other at every shared crossing, and the groups that are found are such a split. Printing the verdict and the threads' names is only tested.
- A card makes a row that lifts just the threads on its shafts. A woven row never changes, and a panel stays on the loom until it's finished.
- A weaver gets 5 points for each occurrence of their motif, counted once, if the cloth holds, and none if it fails, less a point for each snag in their own rows. Listing the threads that snagged and naming the winner are only tested.
- A panel's points are added to its connected weavers' totals once, as it's finished. A total starts at 0, nothing else changes it, and it's dropped only when its player disconnects.

**Moves and the line**
- Turns and phases come in the order that NOTES.md gives. A move is accepted exactly when it's that phase and that player's turn, and the card is on offer or in their hand. It plays that card, and leaves the other hands, the seats and the motifs alone.
- A refused command changes nothing at the loom. The loom plays only for weavers who are out of the line.
- A player enters the line, at the back, only by `join`, and drops out only by leaving, disconnecting or running out of time. A match, or a panel outside one, seats the first three. That the line otherwise keeps its order, with a panel's first weaver or a match's weavers going to the back, is only tested.

**The clock**
- A turn lasts 120 ticks, and only a move restarts the count, so a panel ends within 24 minutes' worth of ticks whatever anyone types. The warning is only tested.
- The proofs count ticks, not seconds. It's only tested that a turn, a break and the 20 seconds after a warning last at least as long as players are told, and on a server that keeps up, at most a second more. So a panel or a match may outlast its bound by a second for each turn and break.
- The loom never waits for a weaver who is out of the line, and always has a card to play for them.

**Matches**
- Someone in line can begin a match exactly when the loom is free and at least two are in line. If over three are in line, it can have just one round. Which reason a refusal gives is only tested.
- In a match that's played out, each weaver has each seat equally often.
- Match points start at 0. Each of the match's panels adds its scores once, as it's finished, for absent weavers too, and nothing else changes them. The winners that are found after the last panel are exactly those with the most points. Printing the standings, their order, and naming a winner are only tested.
- A break lasts 30 ticks, which nothing restarts. A weaver who is in line can cut it short exactly when another is in line too. When it runs out, the next panel begins if two weavers are in line, and otherwise the match ends. Whether that's by default or abandoned is only tested.
- A match ends within 220 minutes' worth of ticks, whatever anyone types.

**Talk**
- A line that's read as `say`, even one that's refused, changes nothing at the loom: no line, card, score or clock. Nor does it add to the flood that `join`, `start` and `match` wait for. Telling `say` from other lines is only tested.
- What's said is made into lines of at most 80 printable ASCII characters, all but the last of them full. Each has the speaker's name as its first word, followed by `says:` and a piece of the words, and the pieces are exactly the words. It's only tested that the name and the words are those of whoever typed it, that the lines reach everyone once and together, and that no line from the game looks like them.

**Floods**
- In a panel or a break, a weaver is in line as soon as the hall gets their `join`, and the hall never holds up their next line. No `join` of theirs is left waiting. How soon a line reaches the hall is only tested.
- A client is never cut off for falling behind unless it's marked as stalled, however much text is waiting. It's only tested that it's marked just while its socket has no room, and that someone who reads each second is never stalled for long enough.

**Secrets and names**
- A panel gives out the motif that was dealt to a seat, and until it's finished, only for that weaver's name.
- Until a panel is finished, nothing that the loom tells anyone else depends on your motif, whatever is typed and whoever runs out of time or disconnects (src/secrecy.stet). This doesn't cover how long a reply takes, or what you give away by `say`. A panel's motifs differ, so a weaver does know that nobody else has theirs.
- The loom uses the random number behind a deal for nothing else. It's only tested that each deal is fresh and random, that each message reaches only those it's meant for, and that none is meant for someone who has gone.
- A name is refused exactly when its holder is still in the hall, or is a weaver of an unfinished panel or match. Your name stays yours until you're out of the hall. That this happens just as your connection ends is only tested.

The rest is only tested: all printing, reading names and commands, a connection's limits and ending, the slowing of floods, players who act at once, and a full hall of 500 clients, also on a busy machine and when most of them don't read. That a deal has enough cards and motifs is checked as each panel starts.
