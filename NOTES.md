# Notes

## Open questions
None.

## Rules that must always hold
1. A panel fails exactly when its threads can be split into two groups, with one lying over the other at every shared crossing.
2. When a panel fails, I'm told which threads are in each of those groups.
3. A row that has been woven never changes.
4. Each occurrence of my motif scores once, and only in a sound panel.
5. Nobody else learns my motif before its panel is finished.
6. Nobody moves out of turn, or weaves a card that they didn't draft.
7. A player who leaves or goes quiet can't hold up the loom.
8. Nothing that others type gets me disconnected, if I read what I'm sent each second, however busy the machine is.
9. In a match that's played out, each weaver has each seat equally often.
10. My match points are always exactly the sum of my scores in its finished panels.
11. Every match ends and frees the loom, whatever anyone types or fails to type.
12. What I say reaches everyone under my own name, and can't pass for a line from the game or from another player. Every row of talk on an 80-column terminal begins with its speaker's name.
13. Talking is never a move: it changes no line, card, score or clock.
14. Unless someone ends it, a break, a turn and the 20 seconds after a warning each last at least as long as I'm told. On a server that keeps up, each lasts at most a second more.
15. If I type `join` in the time that I was told, and within my own pace, no flood costs me my cards or my match.

## Other rules
- A name and its points last as long as its connection.
- Snags cost points even in a failed panel, and overlapping occurrences of a motif each score.
- The draft goes along the seats and back (1 2 3 3 2 1), and the weaving goes round (1 2 3 1 2 3). Hands are face up.
- Each panel has one of four threadings, and its weavers' motifs differ. A motif doesn't count mirrored, on the back or across the edge, and a loose stretch ends at the edge.
- Anyone may `try` any card that's in a hand or wasn't drafted, even once the draft is over.
- If a cloth can be split in several ways, one of them is named.
- The highest score wins a panel, even a failed one, and equal scores share it.
- Anyone in line may start a panel or a match on a free loom, and nobody has to confirm their place. After a panel that isn't part of a match, its first weaver goes to the back of the line.
- A turn lasts two minutes, with a warning 20 seconds before the end. A player who runs out of time is taken out of the line. Only a move restarts the clock.
- If the server stalls, the seconds that it missed aren't counted, and it reads what has arrived before a turn or a break runs out.
- The loom plays the first card for a weaver who is out of the line. If they're still connected, `join` gives them their turns back, even after they ran out of time.
- A player keeps their points while they're out of the line, and is still scored for a panel that the loom finished for them.
- A weaver who disconnects can't return to that panel or match, and their name stays taken until it ends.
- A name is 1 to 12 of a-z and 0-9. Names and commands ignore case.
- A connection is closed for a bad name, a minute's silence before giving one, a line over 256 bytes or unfinished after five minutes, falling 64 KB behind, or accepting none of its waiting text for a minute. A mistyped command doesn't close it.
- A client falls behind only while its socket has no room, so text that's waiting for a busy server doesn't count. Clients that don't read hold up nobody else.
- The hall holds 500 connections. When it's full, a newcomer may take the place of one that has sent no line, and from three quarters full, an Internet address that has half the places gets no more.
- Each connection may send 30 lines at once, and is then slowed to 10 a second. A try at a taken name counts as one.
- Once the game has announced 8 KB to everyone in a second, `join`, `start` and `match` wait their turn for a later second, and so do that player's next lines. That's about four seconds if a full hall joins at once. Nobody else's move waits.
- A flood never holds back the `join` of a weaver in the panel or match, or any of their next lines. Only their talk waits, and in a break their `start` if they're in line. Their own connection's pace still applies.

## Matches
- `match N` seats the first three in line, or two, for N rounds of one panel for each weaver. N is 1, 2 or 3, and `match` alone means 1. With over three in line, only one round is allowed.
- Between panels, the first seat's weaver moves to the last seat, and the line doesn't rotate. Each panel is freshly dealt, and is added to the running totals too.
- The standings follow each verdict, and end `who`. The highest comes first, and ties go in the first panel's seat order.
- A break between panels lasts 30 seconds, which nothing restarts. A weaver who is in line may end it by `start`, if another weaver is in line too. `look`, `try` and moves treat it like any finished panel.
- Weavers keep their seats for the whole match, and are scored even when absent. One who is connected but out of the line is still told each motif.
- If a break runs out with one weaver in line, they win by default, whatever the points. With none, the match is abandoned.
- After the last panel, the most match points win, even for someone who's absent. Equal points share the match, and three who tie are named as for a panel: `ann and bob and cy share the match.`
- However a match ends, its weavers who are in line go to the back, keeping their order in line.

## Talk
- Anyone who has given a name may `say TEXT` at any time, and everyone who has given one gets `ann says: TEXT`.
- TEXT keeps its capitals and inner spaces, and loses the spaces and tabs at both ends. It has to be printable ASCII, so a stray carriage return or form feed is refused even at an end.
- Talk that doesn't fit in 80 characters, counting `ann says: `, fills a line to exactly 80, even within a word, and goes on in lines that begin the same way. No character is dropped or added. The pieces go out together, and count as one line below, though all their bytes count.
- Talk has its own 8 KB a second, so it never uses up the game's. Beyond that it waits, and speakers take turns, a line each. With all 500 typing the longest line, a turn comes about every 21 seconds. After 100 lines in a second, the rest wait to go out together at the next. A refusal doesn't wait.
- A player's next lines wait behind their talk, unless they're a weaver in the panel or match. A weaver may have 330 lines of talk waiting, and after that gets `Too much of your talk is waiting. Try again later.`
- Talk isn't kept. A line that waits reaches only those who were here when the server read it, and it's dropped if its speaker goes first.
