import ./samples { drawn }

fn places_of(motif: Motif, lines: [Str]) -> List<(Size, Size)> {
  find(drawn(lines), motif).map(place => (place.row, place.warp))
}

test "a motif is found at both edges, and where occurrences overlap" {
  lines = ["##.......##.", ".##.......##", "..##........"]
  expect places_of(:stairs, lines) == [(0, 0), (0, 9), (1, 1)]
}

test "a motif doesn't count mirrored, across the edge or half woven" {
  expect places_of(:stairs, [".##.........", "##.........."]).is_empty()
  expect places_of(:stairs, ["..........##", "#..........#"]).is_empty()
  expect places_of(:stairs, ["##.........."]).is_empty()
  expect places_of(:stairs, []).is_empty()
}

test "the motifs differ, and each keeps just one thread on the same side" {
  motif = each(Motif.all)
  expect Motif.all.count(other => other.top == motif.top and other.bottom == motif.bottom) == 1
  expect [0, 1, 2].count(step => motif.top[step] == motif.bottom[step]) == 1
}
