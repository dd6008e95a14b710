# Notes

## Open questions
- Should anything outlast the server or a connection? SPEC.md speaks of neither saving nor accounts, so the loom is in memory, and a name and its points last as long as its connection.
- Do snags still cost points when a panel fails? SPEC.md only ties motifs to sound panels, so they do.
- Do overlapping occurrences of a motif each score? They're taken to be different occurrences, so they do.
- May a weaver who ran out of time come back to the same panel? They may, so two who type `join` after each timeout hold the loom for 20 minutes without moving. Otherwise the loom would finish their panel, and three such weavers would hold it for six minutes.
- Should quiet players be dropped from the line before they're seated? They aren't, so each one ahead of me costs me two minutes, and one person may take many places under different names. Otherwise a player would have to confirm their place.
- May two weavers have the same motif? They can't, so each knows one motif in eight that the others don't have. Otherwise they'd know nothing, and two who shared a motif would differ only in snags.

## Rules that must always hold
1. A panel fails exactly when its threads can be split into two groups, with one lying over the other at every shared crossing.
2. When a panel fails, I'm told which threads are in each of those groups.
3. A row that has been woven never changes.
4. Each occurrence of my motif scores once, and only in a sound panel.
5. Nobody else learns my motif before the panel is finished.
6. Nobody moves out of turn, or weaves a card that they didn't draft.
7. A player who leaves or goes quiet can't hold up the loom.
8. Nothing that others type gets me disconnected, if I read what I'm sent each second.

## Other rules
- The draft goes along the seats and back (1 2 3 3 2 1), and the weaving goes round (1 2 3 1 2 3). Hands are face up.
- Each panel has one of four threadings, and its weavers' motifs differ. A motif doesn't count mirrored, on the back or across the edge, and a loose stretch ends at the edge.
- Anyone may `try` any card that's in a hand or wasn't drafted, even once the draft is over.
- If a cloth can be split in several ways, one of them is named.
- The highest score wins a panel, even a failed one, and equal scores share it.
- Anyone in line may start a panel. Afterward, its first weaver goes to the back of the line.
- A turn lasts two minutes, with a warning 20 seconds before the end. A player who runs out of time is taken out of the line. Only a move restarts the clock.
- The loom plays the first card for a weaver who is out of the line. If they're still connected, `join` gives them their turns back.
- A player keeps their points while they're out of the line, and is still scored for a panel that the loom finished for them.
- A weaver who disconnects can't return to that panel, and their name stays taken until it's finished.
- A name is 1 to 12 of a-z and 0-9. Names and commands ignore case.
- A connection is closed for a bad name, a minute's silence before giving one, a line over 256 bytes or unfinished after five minutes, falling 64 KB behind, or accepting none of its waiting text for a minute. A mistyped command doesn't close it.
- The hall holds 500 connections. When it's full, a newcomer may take the place of one that has sent no line, and from three quarters full, an Internet address that has half the places gets no more.
- Each connection may send 30 lines at once, and is then slowed to 10 a second. A try at a taken name counts as one.
- Once 8 KB has been announced to everyone in a second, `join` and `start` wait their turn for a later second, and so do that player's next lines. That's about four seconds if a full hall joins at once. Nobody else's move waits.
