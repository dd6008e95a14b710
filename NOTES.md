# Notes

## Rules that must always hold
1. A panel fails exactly when its threads can be split into two groups, with one lying over the other at every shared crossing.
2. When a panel fails, I'm told which threads are in each of those groups.
3. A row that has been woven never changes.
4. Each occurrence of my motif scores once, and only in a sound panel.
5. Nobody else learns my motif before its panel is finished.
6. Nobody moves out of turn, or weaves a card that they didn't draft.
7. A player who leaves or goes quiet can't hold up the loom.
8. Nothing that others type gets me disconnected, if I read what I'm sent each second, however busy the machine is.
9. In a match that's played out, each weaver has each seat equally often.
10. My match points are always exactly the sum of my scores in its finished panels.
11. Every match ends and frees the loom, whatever anyone types or fails to type.
12. What I say reaches everyone under my own name, and can't pass for a line from the game or from another player. Every row of talk on an 80-column terminal begins with its speaker's name.
13. Talking is never a move: it changes no line, card, score or clock.
14. Unless someone ends it, a break, a turn and the 20 seconds after a warning each last at least as long as I'm told. On a server that keeps up, each lasts at most a second more. If it stalls, the seconds that it missed aren't counted, and it reads what has arrived before a turn or a break runs out.
15. If I type `join` in the time that I was told, and within my own pace, no flood costs me my cards or my match.

## Other rules
These are the rules that neither SPEC.md nor README.md gives.

### Connections
- A name is 1 to 12 of a-z and 0-9. Names and commands ignore case.
- A connection is closed for a bad name, for a minute's silence before giving one, and for a line that's over 256 bytes or unfinished after five minutes. A mistyped command doesn't close it, and a blank line gets no reply.
- A try at a taken name counts as a line toward the connection's pace.
- When the hall is full, a newcomer may take the place of a connection that has sent no line. From three quarters full, an Internet address that has half the places gets no more.

### Panels
- Anyone in line may start a panel or a match on a free loom, and nobody has to confirm their place.
- Each panel is freshly dealt, with one of four threadings.
- The draft goes along the seats and back (1 2 3 3 2 1), and the weaving goes round (1 2 3 1 2 3). Hands are face up.
- Anyone may `try` any card that's in a hand or wasn't drafted, even once the draft is over.
- A player who runs out of time is taken out of the line. The loom plays the first card for a weaver who is out of the line, and they're still scored. If they're still connected, `join` gives them their turns back.
- Overlapping occurrences of a motif each score. A motif doesn't count mirrored, on the back or across the edge, and a loose stretch ends at the edge.
- If a cloth can be split in several ways, one of them is named.
- The highest score wins a panel, even a failed one, and equal scores share it. A panel that's woven alone has no winner.

### Matches
- Between panels, the first seat's weaver moves to the last seat, and the line doesn't rotate.
- The standings follow each verdict, and end `who`. The highest comes first, and ties go in the first panel's seat order.
- `look`, `try` and moves treat a break like any finished panel.
- A weaver who is connected but out of the line is still told each motif.
- A win by default doesn't depend on the points. After the last panel, even an absent weaver can win, and equal points share the match. Three who tie are named as for a panel: `ann and bob and cy share the match.`
- However a match ends, those of its weavers who go to the back of the line keep the order that they had in it.

### Talk
- The text of a `say` keeps its capitals and inner spaces, and loses the spaces and tabs at both ends. A stray carriage return or form feed is refused even at an end.
- A line that waits reaches only those who were here when the server read it.

### Floods
- Once the game has announced 8 KB to everyone in a second, `join`, `start` and `match` wait their turn for a later second, and so do that player's next lines. That's about four seconds if a full hall joins at once. No other command waits.
- Talk has its own 8 KB a second, so it never uses up the game's. Beyond that it waits, and speakers take turns, a line each. With all 500 typing the longest line, a turn comes about every 21 seconds. After 100 lines in a second, the rest wait to go out together at the next. A refusal doesn't wait.
- The pieces of long talk go out together, and count as one line, though all their bytes count.
- For a weaver in the panel or match, only their talk waits, and in a break their `start` if they're in line. Neither holds back their next lines. A weaver may have 330 lines of talk waiting, and after that gets `Too much of your talk is waiting. Try again later.`
