# Notes

## Open questions
- Should anything outlast the server or a connection? SPEC.md speaks of neither saving nor accounts, so the loom is in memory, and a name and its points last as long as its connection.
- Do snags still cost points when a panel fails? SPEC.md only ties motifs to sound panels, so they do.
- Do overlapping occurrences of a motif each score? They're taken to be different occurrences, so they do.

## Rules that must always hold
1. A panel fails exactly when its threads can be split into two groups, with one lying over the other at every shared crossing.
2. When a panel fails, I'm told which threads are in each of those groups.
3. A row that has been woven never changes.
4. Each occurrence of my motif scores once, and only in a sound panel.
5. Nobody else learns my motif before the panel is finished.
6. Nobody moves out of turn, or weaves a card that they didn't draft.
7. A player who leaves or goes quiet can't hold up the loom.
