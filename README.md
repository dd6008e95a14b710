# Will the Cloth Hold
A pattern game on one shared loom, played over TCP with any line-by-line client.

    stet build
    tmp/main --listen 127.0.0.1:7000

Connect with `nc`, `telnet` or the like, and type a name, then `join`, and `start` once your friends have joined. You can also weave alone. `help` lists the commands.

## The game
The first three players in line weave a panel, and everyone else watches. The loom has twelve lengthwise threads, A to L, which hang on six shafts. Card `135` lifts the threads on shafts 1, 3 and 5.

1. Each weaver is dealt a secret motif, three threads wide and two rows tall.
2. They draft six of nine face-up cards, by `take CARD`.
3. They take turns to `weave CARD`, until all six are woven. `try CARD` shows what a card would do.
4. The server checks whether any threads can be lifted clean away. If none can, each occurrence of your motif earns 5 points, whoever wove it.

A thread that stays on one side *snags* at each crossing past the third, which costs the weaver of that row a point. Below, `#` is a lifted thread, and each row lists the thread of each snag, where a number is the row's own thread.

      shaft  1 2 3 4 5 6 1 2 3 4 5 6
     thread  A B C D E F G H I J K L
      row 1  # # . . . . # # . . . .  ann, snags on 1 1
      row 2  . # # . . . . # # . . .  bob, snags on 2
      row 3  . . # # . . . . # # . .  ann, snags on 3
      row 4  . . . # # . . . . # # .  bob, snags on F L 4
      row 5  . . . . # # . . . . # #  ann, snags on A G 5 5
      row 6  # . . . . # # . . . . #  bob, snags on B H 6 6
    THE CLOTH HOLDS.
      ann scores 38: stairs (##./.##) at A1 G1 B2 H2 C3 I3 D4 J4 E5, 7 snags
      bob scores -8: rain (#../.#.) nowhere, 8 snags
    ann wins the panel.

If you're behind, you may prefer a cloth that falls apart.

Nothing is saved, there are no accounts, and connections aren't encrypted.

## What's proved
- A cloth fails exactly when its threads can be split into two groups, with one over the other at every shared crossing, and the groups that are found are such a split. Printing their names is only tested.
- No move changes a row that's already woven.
- A weaver gets 5 points for each occurrence of their motif, counted once, if the cloth holds, and none if it fails, less a point for each snag. Counting the snags is only tested.
- A panel accepts a move exactly when it's that phase and that player's turn, and the card is on offer or in their hand. A refused move changes nothing. The order of turns and phases is only tested.
- Until it's finished, a panel gives out a motif only for its own weaver's name. That nothing sent to other players gives it away is only tested.

The rest is only tested too: the line, the running totals, the turn clock, disconnections, players who act at once, and a full hall of 500 clients.
