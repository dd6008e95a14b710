# Will the Cloth Hold
This is a server for a pattern game on one shared loom. Players take turns to weave rows, and each tries to form a secret motif without making a cloth that falls apart. They play over TCP, with any line-by-line client.

## Running it
Build the server with the Stet toolchain, and start it. It prints `listening on 127.0.0.1:7000`, and runs until you stop it.

    stet build
    tmp/main --listen 127.0.0.1:7000

To see a whole panel, run this in bash in another terminal. It gives the name ann, joins the line and starts a panel. She then leaves the line, so the loom plays her cards for her.

    exec 3<>/dev/tcp/127.0.0.1/7000
    printf '%s\n' ann join start leave quit >&3
    cat <&3

The server answers like this, where `...` stands for lines that are left out. The lines that are marked `~` vary with the deal, and the two below `FALLS APART` are missing when the verdict is `THE CLOTH HOLDS.`

      WILL THE CLOTH HOLD
      What's your name?
      Welcome, ann.
      ...
      ann is number 1 in line. Anyone in line may type start.
      A new panel for ann.
    ~ Your secret motif is hook:
      ...
      It's ann's turn: take CARD
      ann leaves the line.
    ~ The loom takes 1236 for ann.
      ...
    ~ The loom weaves 246 for ann.

      The panel is cut from the loom.
    ~   shaft  1 2 3 4 2 3 4 5 3 4 5 6
       thread  A B C D E F G H I J K L
    ~   row 1  # # # . # # . . # . . #  ann
    ~   row 2  # # . . # . . . . . . #  ann, snags on 2 2 2
    ~   row 3  # . # . . # . . # . . #  ann
    ~   row 4  # . . . . . . . . . . #  ann, snags on A D G H J K L 4 4 4 4 4 4 4
    ~   row 5  . # # # # # # . # # . #  ann, snags on H K L 5 5 5
    ~   row 6  . # . # # . # . . # . #  ann, snags on H K L
    ~ THE CLOTH FALLS APART, so no motif scores.
    ~   Lifts away: threads A B C D E F G I J L and rows 1 2 3 4 5 6
    ~   Left beneath: threads H K
    ~   ann scores -26: hook (##./#.#) at A2, 26 snags
      Nobody is in line.
      Type start for another panel.
      Goodbye.

To play for yourself, connect with `nc 127.0.0.1 7000`, `telnet` or the like. Type a name, then `join`, and then `start` or `match` once your friends have joined. You can also weave a panel alone. `help` lists the commands.

## The game
The first three players in line weave a panel, and everyone else watches. The loom has twelve lengthwise threads, A to L, which hang on six shafts. Card `135` lifts the threads on shafts 1, 3 and 5.

1. Each weaver is dealt a different secret motif, three threads wide and two rows tall.
2. They draft six of nine face-up cards, by `take CARD`.
3. They take turns to `weave CARD`, until all six are woven. `try CARD` shows what a card would do.
4. The server checks whether any threads can be lifted clean away. If none can, each occurrence of your motif earns 5 points, whoever wove it.

A thread that stays on one side *snags* at each crossing past the third, which costs the weaver of that row a point, even if the cloth fails. Below, `#` is a lifted thread, and each row lists the thread of each snag, where a number is the row's own thread.

      shaft  1 2 3 4 5 6 1 2 3 4 5 6
     thread  A B C D E F G H I J K L
      row 1  # # . . . . # # . . . .  ann, snags on 1 1
      row 2  . # # . . . . # # . . .  bob, snags on 2
      row 3  . . # # . . . . # # . .  ann, snags on 3
      row 4  . . . # # . . . . # # .  bob, snags on F L 4
      row 5  . . . . # # . . . . # #  ann, snags on A G 5 5
      row 6  # . . . . # # . . . . #  bob, snags on B H 6 6
    THE CLOTH HOLDS.
      ann scores 38: stairs (##./.##) at A1 G1 B2 H2 C3 I3 D4 J4 E5, 7 snags
      bob scores -8: rain (#../.#.) nowhere, 8 snags
    ann wins the panel.

If you're behind, you may prefer a cloth that falls apart.

A turn lasts two minutes, with a warning 20 seconds before the end, and only a move restarts the clock. After a panel that isn't part of a match, its first weaver goes to the back of the line. Your name, and your total from all your panels, last as long as your connection, even while you're out of the line.

## Matches
One panel favors some seats, so `match` plays a round: one panel for each of the first three in line (or two), with the seats moving round by one each time. If nobody else is waiting, `match 2` or `match 3` plays more rounds. The most points over all its panels win.

    Match after 1 of 3 panels: bob 12, ann 7, cy -2.
    The next panel begins in 30 seconds, or when a weaver types start.

Nothing restarts that break, and a weaver can end it by `start` only if they and another weaver are both in line. Weavers keep their seats and are scored for the whole match, and the loom plays for any who are out of the line. If a break runs out with only one of them in line, that one wins by default, and with none the match is abandoned. Afterward, its weavers go to the back of the line.

## Talk
`say TEXT` sends a line to everyone who has given a name, at any time, whether or not you're in line. TEXT is printable ASCII, and talk isn't kept.

    ann says: Two rounds, anyone?

No line of talk is over 80 characters, counting `ann says: `. Longer talk fills a line, even within a word, and goes on in further lines that begin the same way. So every row of talk begins with its speaker's name, if your terminal has at least 80 columns. On a narrower one, talk can wrap and pass for something else.

In a flood, talk waits its turn, and so may `join`, `start` and `match`. A weaver's moves and `join` never wait for a flood, in a panel or in a break.

## Limits
- Everyone may send 30 lines at once, and then 10 a second. That goes for a weaver too, so a long paste can make their own `join` late.
- A weaver whose connection drops can't return to that panel or match, and their name stays taken until it ends.
- Talk that's waiting is dropped if its speaker goes. Unless they're a weaver, it also holds back their next lines, which in a flood can take minutes.
- Each quiet weaver holds up the loom for two minutes, so a line of them can hold it for hours.
- The hall holds 500, and silent guests who have given names can keep it full.
- A client that stops reading isn't heard once its socket is full. It's dropped when 64 KB more is waiting, or when it has accepted nothing for a minute, and it holds up nobody else. Text that's only waiting for a busy server doesn't count against it.
- Nothing is saved, there are no accounts, and connections aren't encrypted.

## What's proved
`stet prove --thorough` proves these for every input. The proofs are about the *loom*, which keeps the game's rules, and parts of the *hall*, which passes lines between the players and the loom. They count time in *ticks*, which stand for seconds, and they don't rule out every crash.

- **The cloth.** It fails exactly when its threads can be split into two groups, with one over the other at every shared crossing, and the groups that are found are such a split. A card lifts just the threads on its shafts, a woven row never changes, and a panel stays on the loom until it's finished.
- **Points.** Motifs and snags score as above, and each occurrence counts once. Totals and match points start at 0. A finished panel is added once to its connected weavers' totals and to its match's points, and nothing else changes either.
- **Moves.** A move is accepted exactly when it's that phase and that player's turn, and the card is on offer or in their hand. It plays that card, and a refused command changes nothing at the loom.
- **The line.** A player enters it only by `join`, and drops out only by leaving, disconnecting or running out of time. A panel or a match seats the first three. The loom plays only for weavers who are out of the line, and never waits for them.
- **Time.** A turn lasts 120 ticks and a break 30, unless someone ends it. Whatever anyone types, a panel ends within 24 minutes' worth of ticks, and a match within 220.
- **Matches.** Someone in line can begin a match exactly when the loom is free and two or more are in line, with just one round if over three are. After a break, the next panel begins only if two weavers are in line. In a match that's played out, each weaver has each seat equally often, and the winners that are found are exactly those with the most points.
- **Secrets.** Until a panel is finished, nothing that the loom tells anyone else depends on your motif, and the random number behind a deal is used for nothing else. This doesn't cover how long a reply takes, what you give away by `say`, or that a weaver knows that nobody else has their motif.
- **Names.** A well-formed name is refused exactly when its holder is in the hall, or is a weaver of an unfinished panel or match. Yours stays yours until you're out of the hall.
- **Talk.** A line that's read as `say` changes nothing at the loom, and doesn't add to the flood that commands wait for. Its words are split, unchanged, into printable lines of at most 80 characters that each begin with the speaker's name.
- **Floods.** A weaver is in line as soon as the hall gets their `join`, and the hall never holds up their next line. A client is never cut off for falling behind unless it's marked as stalled.

## What's only tested
`stet test --thorough --scripts` tests the rest, on a simulated network and on the built server.

- **Text.** All reading of names and commands is only tested, including telling `say` from other lines. So is all printing, such as the verdict, the names of threads and winners, the standings, the reason for a refusal, and whether a match is won by default or abandoned.
- **Delivery.** Tests check that each line reaches the loom or the chat under its sender's name, and that each disconnection reaches the hall. They check that each message reaches just those it's meant for, once, and that no line from the game looks like talk.
- **Real time.** Tests check the warning, and that turns and breaks last as long as players are told and at most a second more on a server that keeps up. So a panel or a match may outlast its bound by a second for each turn and break.
- **The line and the deal.** Tests check that the line keeps its order, that the right weavers go to its back, and that each deal is fresh and random. That a deal has enough cards and motifs is checked as each panel starts.
- **Connections and load.** Tests cover the limits above, the slowing of floods, how soon a line reaches the hall, and players who act at once. They check that a client is marked as stalled only while its socket is full, and that one who reads each second is never cut off. The scripts fill the hall with 500 clients, also on a busy machine, and slow/deaf_crowd.py does so with most of them not reading.
