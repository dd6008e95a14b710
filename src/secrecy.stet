// Proves that nobody else learns a motif before the panel is finished. Nothing calls this code.
//
// Twins are two looms that differ only in `owner`'s motif. However a panel begins, it makes twins,
// and whatever then happens to both, they stay twins and say the same to everyone else. So no
// series of commands, seconds and disconnections tells them apart, until one finishes the panel.
part of loom

data Twins { a: Loom, b: Loom, owner: Text }

spec fn Twins.are_mid_panel(self) -> Bool {
  @a.moves_left() > 0
    and @a.line == @b.line
    and identical(@a.totals, @b.totals)
    and @a.current_match == @b.current_match
    and @a.seconds_left == @b.seconds_left
    and @a.latest is some(a)
    and @b.latest is some(b)
    and a.differs_only_in_motif(b, @owner)
}

// The notices are the same, apart from the text of those that only `owner` is sent.
spec fn sound_alike(a: [Notice], b: [Notice], owner: Str) -> Bool {
  a.size == b.size and every at in 0..a.size {
    a[at] == b[at]
      or (a[at] is :only(a_name, _)
        and b[at] is :only(b_name, _)
        and a_name == owner
        and b_name == owner)
  }
}

spec fn Twins.kept_secret(self, a_said: [Notice], b_said: [Notice]) -> Bool {
  (@a.moves_left() == 0 and @b.moves_left() == 0)
    or (@are_mid_panel() and sound_alike(a_said, b_said, @owner))
}

// ## Beginning a panel

// Two deals for the same loom, which differ only in the motif for `seat`.
data Deals { a: panel.Deal, b: panel.Deal, seat: Size }

spec fn Deals.are_twins(self) -> Bool {
  @a.threading == @b.threading
    and @a.market == @b.market
    and @a.motifs.size == @b.motifs.size
    and every other, motif in @a.motifs { other == @seat or motif == @b.motifs[other] }
}

// Who would sit where, if a panel began now.
fn Loom.next_seating(self) -> List<Text> {
  if @current_match is some(current) { current.seating() } else { @line.first_items(3) }
}

// The two looms are still the same, and the seat that's dealt differently is nobody else's.
spec fn Twins.are_ready_for(self, deals: Deals, names: [Text]) -> Bool {
  identical(@a, @b)
    and deals.are_twins()
    and (deals.seat >= names.size or names[deals.seat] == @owner)
}

pub fn start_keeps_secret(edit twins: Twins, name: Str, deals: Deals) -> ProofOnly<Bool>
    fails nothing {
  proved require twins.are_ready_for(deals, twins.a.next_seating())
  claim result

  names = twins.a.next_seating()
  spec skip = if twins.a.current_match is none { 0 } else { 1 }
  a_said = twins.a.start(name, deals.a) catch a_refusal {
    _ = twins.b.start(name, deals.b) catch b_refusal { return proof_only(a_refusal == b_refusal) }
    return proof_only(false)
  }

  b_said = twins.b.start(name, deals.b) catch _ { return proof_only(false) }
  proof opening_keeps_secret(twins, deals, names, a_said, b_said, skip)
  proof_only(twins.are_mid_panel() and sound_alike(a_said, b_said, twins.owner))
}

pub fn start_match_keeps_secret(
  edit twins: Twins,
  name: Str,
  rounds: Rounds,
  deals: Deals,
) -> ProofOnly<Bool> fails nothing {
  proved require twins.are_ready_for(deals, twins.a.next_seating())
  claim result

  names = twins.a.next_seating()
  a_said = twins.a.start_match(name, rounds, deals.a) catch a_refusal {
    _ = twins.b.start_match(name, rounds, deals.b) catch b_refusal {
      return proof_only(a_refusal == b_refusal)
    }

    return proof_only(false)
  }

  b_said = twins.b.start_match(name, rounds, deals.b) catch _ { return proof_only(false) }
  proof opening_keeps_secret(twins, deals, names, a_said, b_said, 2)
  proof_only(twins.are_mid_panel() and sound_alike(a_said, b_said, twins.owner))
}

pub fn end_of_break_keeps_secret(edit twins: Twins, deals: Deals) -> ProofOnly<Bool> {
  proved require twins.a.is_in_break() and twins.are_ready_for(deals, twins.a.next_seating())
  claim result

  names = twins.a.next_seating()
  a_said = twins.a.end_break(deals.a)
  b_said = twins.b.end_break(deals.b)
  if twins.a.current_match is none {
    return proof_only(identical(twins.a, twins.b) and a_said == b_said)
  }

  proof opening_keeps_secret(twins, deals, names, a_said, b_said, 1)
  proof_only(twins.are_mid_panel() and sound_alike(a_said, b_said, twins.owner))
}

// The proofs above begin with a deal. These show that `start`, `match` and a tick have no other use
// for their seed, from which anyone could work out the motifs.
pub fn seed_only_deals(loom: Loom, name: Str, seed: u64) -> ProofOnly<Bool> {
  claim result

  var commanded = copy loom, started = copy loom
  said = reply_to(edit commanded, Typed { name, command: :start, seed })
  expected = started.start(name, panel.deal(seed)) catch refusal { [:only(name, refusal.reason)] }
  proof_only(identical(commanded, started) and said == expected)
}

pub fn match_seed_only_deals(loom: Loom, name: Str, rounds: Rounds, seed: u64) -> ProofOnly<Bool> {
  claim result

  var commanded = copy loom, started = copy loom
  said = reply_to(edit commanded, Typed { name, command: :start_match(rounds), seed })
  expected = started.start_match(name, rounds, panel.deal(seed)) catch refusal {
    [:only(name, refusal.reason)]
  }

  proof_only(identical(commanded, started) and said == expected)
}

pub fn tick_seed_only_deals(loom: Loom, seed: u64) -> ProofOnly<Bool> {
  claim result

  var ticked = copy loom, started = copy loom
  said = ticked.tick(seed)
  is_due = loom.current_match is not none and not loom.is_mid_panel() and loom.seconds_left == 1
  expected = if is_due { started.end_break(panel.deal(seed)) } else { started.tick(0) }
  proof_only(identical(ticked, started) and said == expected)
}

// ## Time and disconnections

pub fn tick_keeps_secret(edit twins: Twins, seed: u64) -> ProofOnly<Bool> {
  proved require twins.are_mid_panel()
  claim result

  a_said = twins.a.tick(seed)
  b_said = twins.b.tick(seed)
  proof_only(twins.kept_secret(a_said, b_said))
}

pub fn disconnect_keeps_secret(edit twins: Twins, name: Str) -> ProofOnly<Bool> {
  proved require twins.are_mid_panel()
  claim result

  spec is_mover = twins.a.is_mover(name)
  a_said = twins.a.disconnect(name)
  b_said = twins.b.disconnect(name)
  prove if not is_mover { twins.kept_secret(a_said, b_said) }
  prove twins.a.moves_left() == twins.b.moves_left()
  prove if twins.a.moves_left() > 0 { twins.are_mid_panel() }
  prove if twins.a.moves_left() > 0 { a_said.size == b_said.size }
  proof_only(twins.kept_secret(a_said, b_said))
}

// ## Commands

data Typed { name: Text, command: Command, seed: u64 }

// A refusal could give a motif away too, so it's compared with the rest.
fn reply_to(edit loom: Loom, typed: Typed) -> List<Notice> {
  loom.run(typed.name, typed.command, typed.seed) catch refusal {
    [:only(typed.name, refusal.reason)]
  }
}

fn Twins.hear(edit self, typed: Typed) -> ProofOnly<Bool> {
  a_said = reply_to(edit @a, typed)
  b_said = reply_to(edit @b, typed)
  proof_only(@kept_secret(a_said, b_said))
}

// One proof for every command takes too long, so they're in five groups.
pub fn move_keeps_secret(edit twins: Twins, typed: Typed) -> ProofOnly<Bool> {
  proved require twins.are_mid_panel() and typed.command is :draft(_) | :weave(_)
  claim result

  // This is `twins.hear` written out, since the steps below have to name what each twin said.
  spec before = twins
  proof moves_agree(twins, typed)
  a_said = reply_to(edit twins.a, typed)
  b_said = reply_to(edit twins.b, typed)
  spec is_legal = match typed.command {
    :draft(card) => before.a.may_draft(typed.name, card)
    :weave(card) => before.a.may_weave(typed.name, card)
    else => false
  }

  prove if not is_legal { identical(twins, before) }
  prove if not is_legal { a_said == b_said }
  prove if is_legal {
    a_said.size > 0 and b_said.size > 0 and a_said[0] == b_said[0]
  }

  // Each twin makes the move, and then says what `playing_on_keeps_secret` is about.
  prove if is_legal {
    moved(before.a, typed) is some(mid)
      and twins.a.latest is some(after)
      and has_played_on(mid, before.a.line, after, a_said[1..])
  }

  prove if is_legal {
    moved(before.b, typed) is some(mid)
      and twins.b.latest is some(after)
      and has_played_on(mid, before.b.line, after, b_said[1..])
  }

  prove twins.a.moves_left() == twins.b.moves_left()
  prove if twins.a.moves_left() > 0 { twins.are_mid_panel() }
  proof_only(twins.kept_secret(a_said, b_said))
}

pub fn leave_keeps_secret(edit twins: Twins, typed: Typed) -> ProofOnly<Bool> {
  proved require twins.are_mid_panel() and typed.command is :leave
  claim result

  twins.hear(typed)
}

pub fn look_keeps_secret(edit twins: Twins, typed: Typed) -> ProofOnly<Bool> {
  proved require twins.are_mid_panel() and typed.command is :look
  claim result

  twins.hear(typed)
}

pub fn match_keeps_secret(edit twins: Twins, typed: Typed) -> ProofOnly<Bool> {
  proved require twins.are_mid_panel() and typed.command is :start_match(_)
  claim result

  twins.hear(typed)
}

pub fn any_other_keeps_secret(edit twins: Twins, typed: Typed) -> ProofOnly<Bool> {
  proved require twins.are_mid_panel()
    and typed.command is not :draft(_) | :weave(_) | :leave | :look | :start_match(_)
  claim result

  twins.hear(typed)
}

// ## Steps toward those proofs

// The panel just after a player's own move, or none if it's refused.
fn moved(loom: Loom, typed: Typed) -> Panel? {
  var game = copy try loom.latest
  match typed.command {
    :draft(card) => game.draft(typed.name, card) catch _ { return none }
    :weave(card) => game.weave(typed.name, card) catch _ { return none }
    else => return none
  }

  game
}

proof fn moves_agree(twins: Twins, typed: Typed) {
  require twins.are_mid_panel()
  claim if moved(twins.a, typed) is some(a) and moved(twins.b, typed) is some(b) {
    a.differs_only_in_motif(b, twins.owner)
  }
}

// `play_for_absent` as a recursion, since two runs of a loop can't be compared. It's none if that
// would panic.
spec fn absent_play(game: Panel, line: [Text]) -> (Panel, [Notice])? {
  decreases 12 - game.moves_made()

  if game.moves_made() == 12 or line.has(game.mover().name) { return (game, []) }
  (next, news) = try stood_in(game)
  (last, notices) = try absent_play(next, line)
  (last, [:everyone(news)] + notices)
}

fn stood_in(game: Panel) -> (Panel, Text)? {
  if game.phase() is :finished { return none }
  var next = copy game
  news = stand_in(edit next) catch _ { return none }
  (next, news)
}

proof fn absent_play_ignores_motifs(a: Panel, b: Panel, line: [Text]) {
  require a.looks_like(b)
  decreases 12 - a.moves_made()

  about absent_play(a, line), absent_play(b, line)
  claim if absent_play(a, line) is some((a_last, a_said))
      and absent_play(b, line) is some((b_last, b_said)) {
    a_last.looks_like(b_last) and a_said == b_said
  }

  if a.moves_made() < 12 and stood_in(a) is some((a_next, _)) and stood_in(b) is some((b_next, _)) {
    absent_play_ignores_motifs(a_next, b_next, line)
  }
}

// Being optional lets a proof name this call without showing that it returns.
fn announcement(game: Panel) -> List<Notice>? { announce_turn(game) }

spec fn has_played_on(before: Panel, line: [Text], after: Panel, said: [Notice]) -> Bool {
  opaque
  after.continues(before)
    and absent_play(before, line) is some((game, moves))
    and after == game
    and if game.moves_made() < 12 { announcement(game) is some(news) and said == moves + news }
}

proof fn playing_on_keeps_secret(
  a: Panel,
  a_next: Panel,
  a_said: [Notice],
  b: Panel,
  b_next: Panel,
  b_said: [Notice],
  line: [Text],
  owner: Str,
) {
  require has_played_on(a, line, a_next, a_said),
    has_played_on(b, line, b_next, b_said),
    a.differs_only_in_motif(b, owner)

  about has_played_on(a, line, a_next, a_said),
    has_played_on(b, line, b_next, b_said),
    a_next.differs_only_in_motif(b_next, owner)
  claim a_next.differs_only_in_motif(b_next, owner) and a_next.moves_made() == b_next.moves_made()
  claim a_next.moves_made() == 12 or sound_alike(a_said, b_said, owner)
}

// These two are optional for the same reason as `announcement`.
fn fresh_panel(names: [Text], dealt: panel.Deal) -> Panel? { Panel(names, dealt) }

fn introduction(game: Panel, listeners: [Text]) -> List<Notice>? { introduce(game, listeners) }

spec fn is_opening(names: [Text], dealt: panel.Deal, loom: Loom, said: [Notice]) -> Bool {
  opaque
  fresh_panel(names, dealt) is some(game)
    and introduction(game, still_connected(names, loom.totals)) is some(intro)
    and intro.is_prefix_of(said)
    and loom.latest is some(after)
    and has_played_on(game, loom.line, after, said[intro.size..])
}

spec fn Loom.is_match_opening(self, dealt: panel.Deal, said: [Notice]) -> Bool {
  @current_match is some(current)
    and said.first() is some(:everyone(heading))
    and heading == views.panel_number(current)
    and is_opening(current.seating(), dealt, self, said[1..])
}

// The first `skip` notices are about the match, and the rest open the panel.
proof fn opening_keeps_secret(
  twins: Twins,
  deals: Deals,
  names: [Text],
  a_said: [Notice],
  b_said: [Notice],
  skip: Size,
) {
  require deals.are_twins(), deals.seat >= names.size or names[deals.seat] == twins.owner
  require twins.a.line == twins.b.line, identical(twins.a.totals, twins.b.totals)
  require twins.a.moves_left() > 0, skip <= a_said.size, skip <= b_said.size
  require every at in 0..skip { a_said[at] == b_said[at] }
  require is_opening(names, deals.a, twins.a, a_said[skip..])
  require is_opening(names, deals.b, twins.b, b_said[skip..])
  claim twins.a.latest is some(a)
    and twins.b.latest is some(b)
    and a.differs_only_in_motif(b, twins.owner)
  claim sound_alike(a_said, b_said, twins.owner)

  if fresh_panel(names, deals.a) is some(a) and fresh_panel(names, deals.b) is some(b) {
    listeners = still_connected(names, twins.a.totals)
    introduction_keeps_secret(a, b, listeners, twins.owner)
  }
}

proof fn introduction_keeps_secret(a: Panel, b: Panel, listeners: [Text], owner: Str) {
  require a.differs_only_in_motif(b, owner)
  claim if introduction(a, listeners) is some(a_said)
      and introduction(b, listeners) is some(b_said) {
    sound_alike(a_said, b_said, owner)
  }
}
