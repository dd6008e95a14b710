# Reviews

## 2027-01-09, at 76a565d
Two bugs, both at the edges. I found nothing wrong in a verdict, a score or a secret.

### Bugs
1. **A weaver who is back within a break's 30 seconds can lose by default.**
   - Input: on an idle server, ann and bob `join`, ann types `match` and `leave`, and bob's `leave` ends the first panel. Time that for 0.9 s past a whole second, counted from the `listening on` line. Both are told `The next panel begins in 30 seconds`. ann types `join` at once, and bob types it 29.3 s after the verdict.
   - Right answer: bob is in line, and `Panel 2 of 2.` follows. NOTES.md says that a break lasts 30 seconds, and the ticket that "Nobody who came back in time should lose by default."
   - What it did: `ann wins the match by default.`, before bob's `join`. Breaks that began 0.1, 0.5 and 0.9 s past a second lasted 29.9, 29.5 and 29.1 s. A turn is short in the same way: one was warned at 99.1 s and ran out at 119.1 s, where the ticket's case 5 has 100 and 120. The test of case 7 accepts a break of 29 s.
2. **On a busy machine, a flood cuts off clients that read everything at once.** The last closing note had this, but NOTES.md and README.md didn't.
   - Input: pin the server and a busy loop to one core, so that it gets half. With a panel under way, connect some 500 clients with names of one or two characters, all reading without pause. 24 type `join` and `leave` in turn and 10 type `say x`, each 30 lines at once and then 10 a second, for 40 s.
   - Right answer: nobody is disconnected (rule 8).
   - What it did: 9, 7, 0, 4 and 0 clients in five runs got `You fell too far behind. Goodbye.`, the first after about 12 s. Each one that I identified was among the 34 who were typing. In the last three runs, 20 others typed a line a second, and all were answered promptly. With a whole core, some 40 mixes of floods cut off nobody.

### For the owner to decide
I saw each of these. All but the last are as NOTES.md says, but they could hurt a player.
- **A weaver's own talk can cost them the match.** 25 s into a break, bob pastes 90 lines of `say hi` and then `join`. His connection's pace holds the `join` back, and ann wins by default. The ticket says that it "never waits".
- **A dropped connection loses a match of two.** bob's drops in a break, and he's back a second later. He gets `That name is taken.`, and ann wins by default.
- **Talk can be lost without a word.** While 490 others talk, a weaver types `say gg` and `quit`. She gets `Goodbye.`, and nobody hears it, though rule 12 says that it reaches everyone.
- **Waiting talk can lock a player out for minutes.** In that flood, a weaver says five short lines and the panel ends. His `who` is then answered after 75 s, and a `join` or `quit` would wait as long. At that rate, the 330 lines that he's allowed would take over an hour.
- **Padded talk can look like the game's.** `say hi`, 68 spaces and `bob wins the match.` from ann is one line, but its 81st character begins `bob wins the match.`, so an 80-column terminal shows that on a row of its own. The ticket asks both that inner spaces stay and that talk can't pass for the game.

### What else I tried, on the built server
- 400 random panels of one to three weavers, of which 47 fell apart and 30 were shared. A separate checker agreed with each verdict, named split, motif place, snag, score and winner.
- Odd names (blank, 12 and 13 long, `GET`, `quit`), control bytes and bad UTF-8 in `say`, lines of 256 and 257 bytes, and input that's piped in and half closed.
- A minute's silence at the name prompt, a line left unfinished for five minutes while others talk, and a shutdown in a panel followed by a restart.
- The ticket's case 7, and full halls flooding `join`, `leave`, `start`, `say`, `help`, `who`, `look` and `try`, also while reconnecting. Another player's reply never took over 0.03 s.

## 2027-01-09, a second review, at 7b3803f
One new bug. The code hasn't changed since the review above, so its two are still open. I found nothing wrong in a match's seats, points or ending, or in who is told what.

### Bugs
1. **When a crowd stops reading, a flood can hold a weaver's `join` past the end of a break.** This is on a whole core.
   - Input: ann and bob begin a match. 455 others give names, and then neither type nor read. 38 more read everything, and each types 10 lines a second: 24 type `join` and `leave` in turn, 10 type `say x`, and 4 type `say` with 200 of `x`. After 40 s of that, ann and bob `leave`, which begins the break, and ann types `join`. 27 s into the break, bob sends 20 lines of `say hi` and then `join`. He has typed nothing else in the break, so that's within the 30 lines that he may send at once.
   - Right answer: bob is in line at once, and `Panel 2 of 2.` follows. NOTES.md says that "a flood never holds back a weaver's `join`", and the ticket that "Nobody who came back in time should lose by default."
   - What it did: `ann wins the match by default.` in five runs of six. bob's `join` took 2.1 to 3.6 s. The server used all of its core from about 30 s into the flood, and some clients that read everything were sent nothing for 5 to 7 s at a time. In both runs in which the 455 read what they were sent, it used 15% of the core, and the `join` took under 0.1 s.
   - It depends on the mix. With 430 who don't read, 60 typing `join` and `leave` and the 4 long talkers, just 10 lines of `say hi` lost bob the match in one run of three. The load ends after about a minute, when those who don't read are dropped.

### For the owner to decide
I saw each of these. They're as NOTES.md says, but they could hurt a player.
- **Quiet players in line hold up the loom for two minutes each.** Three typed `join` and nothing more, and a fourth who typed `join` and `start` watched for six minutes. At that rate, a stranger's 300 silent connections would hold it for ten hours. Rule 7 says that a player who goes quiet can't hold up the loom.
- **Silent guests can keep the hall full.** With 500 names given, newcomers got `The hall is full. Goodbye.` throughout the two minutes that I tried, and no limit ends a named guest's silence.
- **A flood can cost a returning weaver their cards.** In a panel, while 490 others typed `join` and `leave`, bob's `join` waited 2.9 s. ann moved a second after he typed it, and the loom took both of his next cards.

### What else I tried, on the built server
- 65,000 random commands, arrivals and disconnections on 60 servers, compared with a separate model for each line that each client got, except the threads named in a split. They made 519 matches, of which 290 were played out (2, 3, 4, 6 and 9 panels) and 13 shared, with 425 breaks that ran out and 8 turns that did. That covered seats, standings, the line's order, refusals, held names, motifs, `look`, `who` and 1,200 `try`s. Nothing differed.
- Some 40 floods with 300 to 490 clients that don't read. No client that did read was cut off.
- Talk that looks like HTTP, a line sent a byte at a time among others' talk, the longest line split between its `\r` and `\n`, and a byte-order mark or telnet negotiation before a name (each is refused as a bad name).
- A weaver's half-typed line while newcomers try a full hall, the server paused for 20 s in a break, and a shutdown with 490 clients' talk waiting (all were told goodbye).
- 20,000 connections that each sent `join`, `start` and `say`, and were reset. Memory didn't grow, and the loom was left free.
