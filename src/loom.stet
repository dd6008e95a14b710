// The one loom: who is in line for it, and the panel or match that's on it. Nothing here waits or
// sends, so each method returns the notices that it causes.
part loom_terms, secrecy

import ./matches { Match, Rounds }
import ./motifs { Motif }
import ./panel { IllegalMove, Panel }
import ./protocol { Command }
import ./score { points_for }
import ./views

const turn_seconds = 120
const warning_seconds = 20
const break_seconds = 30

pub type Notice = everyone(Text) | only(name: Text, text: Text)

// A command that's refused changes nothing.
pub data Refusal { reason: Text }

pub type Loom {
  line: List<Text> = [],             // Weavers keep their places in line while they weave.
  totals: Map<Text, Int> = Map(),    // Has each connected player who has ever joined the line.
  latest: Panel? = none,             // A finished panel stays on show until the next begins.
  current_match: Match? = none,      // While it has no unfinished panel, it's in a break.
  seconds_left: Int = turn_seconds,  // The time that the mover has, or that's left of a break.
}
  claim 1 <= @seconds_left <= 120
  // Nobody has two places in line or two seats.
  claim has_no_repeats(@line)
  claim if @latest is some(game) { has_no_repeats(game.weavers.map(weaver => weaver.name)) }
  claim every name in @line { @totals.has(name) }
  // **A panel's points are added once,** as it's finished, and nothing else changes a total.
  claim every pub method { @has_totals_after(old self) }
  // A panel stays on the loom until it's finished, and **its rows never change.**
  claim every pub method {
    if old @moves_left() > 0 { @continues(old self) }
  }
  // **The loom never waits for someone who has left the line.**
  claim every pub method {
    if old @waits_only_for_line() { @waits_only_for_line() }
  }
  // **Only a move restarts the clock,** so nobody can put off the end of a panel.
  claim every pub method {
    if @moves_left() == old @moves_left() {
      @seconds_left <= old @seconds_left
    } else {
      @seconds_left == if @is_in_break() { 30 } else { 120 }
    }
  }
  claim every pub method {
    if old @moves_left() > 0 { @longest_wait() <= old @longest_wait() }
  }
  // A panel never begins with a move for someone who is in line.
  claim every pub method {
    if old @moves_left() == 0 and @latest != old @latest { @has_just_begun() }
  }
  claim if @current_match is some(current) {
    has_no_repeats(current.weavers) and current.panels_finished < current.panel_count
  }
  // **A match's seats go round,** which `matches.seats_are_shared` shows to be fair.
  claim if @current_match is some(current) and @latest is some(game) and game.moves_made() < 12 {
    current.has_seating(game.weavers.map(weaver => weaver.name))
  }
  // **A panel's scores are added to the match points once,** and nothing else changes them.
  claim every pub method { @has_match_after(old self) }
  // **Nobody can put off the end of a match.**
  claim every pub method {
    if old @current_match is not none { @longest_match_wait() <= old @longest_match_wait() }
  }

pub fn Loom.new() -> Loom {
  claim result.moves_left() == 0 and result.totals.is_empty() and result.current_match is none

  Loom {}
}

// This is false in a match's break, though the loom isn't free then.
fn Loom.is_mid_panel(self) -> Bool { @latest is some(game) and game.phase() is not :finished }

// A weaver keeps their seat until their panel or match is over, even if they've gone.
pub fn Loom.keeps_seat_for(self, name: Str) -> Bool {
  claim result == @has_seated(name)

  if @current_match is some(current) and current.weavers.has(name) { return true }
  @is_mid_panel() and @latest is some(game) and game.seat_of(name) is not none
}

pub fn Loom.is_between_panels(self, weaver: Str) -> Bool {
  claim result == (@is_in_break() and @has_seated(weaver))

  not @is_mid_panel() and @current_match is some(current) and current.weavers.has(weaver)
}

pub fn Loom.is_in_line(self, name: Str) -> Bool { @line.has(name) }

// This changes just when players are told how long they have: as a turn or a break begins, and at
// the warning. It also does as the loom comes free after a panel.
pub data Stage { moves_made: Int?, is_warned: Bool }

pub fn Loom.stage(self) -> Stage {
  Stage {
    moves_made: @latest.map(game => game.cards_drafted + game.fabric.rows.size),
    is_warned: @is_mid_panel() and @seconds_left <= warning_seconds,
  }
}

pub fn Loom.is_in_last_second(self) -> Bool {
  (@is_mid_panel() or @current_match is not none) and @seconds_left == 1
}

// `seed` decides the deal, if this command starts a panel.
pub fn Loom.run(edit self, name: Str, command: Command, seed: u64) -> List<Notice> fails Refusal {
  claim if fails { identical(self, old self) }
  claim every other, _ in old @totals { @totals.has(other) }
  claim if @moves_left() == old @moves_left() { @seconds_left == old @seconds_left }

  // **Only the mover can change a panel,** and nobody's cards are played while they're in line.
  claim if command is not :start | :start_match(_) and not old @is_mover(name) {
    @latest == old @latest
  }

  claim if old @moves_left() > 0 { @spares_others_in_line(old self, name) }
  claim if command is :look | :who | :help | :preview(_) { identical(self, old self) }

  // A move is accepted exactly when it's legal, and then it's the card that was asked for.
  claim if command is :draft(card) {
    succeeds == old @may_draft(name, card)
      and if succeeds and old @waits_only_for_line() { @has_drafted(old self, card) }
  }

  claim if command is :weave(card) {
    succeeds == old @may_weave(name, card) and if succeeds { @has_woven(old self, card) }
  }

  // Only a player's own `join` or `leave` puts them in the line or out of it.
  claim if command is :join {
    succeeds == not old @line.has(name) and if succeeds { @line == old @line + [name] }
  }

  claim if command is :leave {
    succeeds == old @line.has(name) and @has_dropped(old self, name)
  }

  claim if command is not :join | :leave {
    every other: Text { @line.has(other) == (old @line).has(other) }
  }

  // Anyone in line may start a panel on a free loom, and it seats the first three.
  claim if command is :start and old @current_match is none {
    succeeds == (old @moves_left() == 0 and old @line.has(name))
      and if succeeds { @has_new_panel_for((old @line).first_items(3)) }
  }

  // Only `match` begins a match. It seats the first three, who get one round if others are waiting.
  claim if command is :start_match(rounds) {
    succeeds == old @may_start_match(name, rounds)
      and if succeeds { @has_new_match_for((old @line).first_items(3), rounds) }
  } else {
    if old @current_match is none { @current_match is none }
  }

  // No command ends a break, except a weaver's `start` when another is in line too.
  claim if old @is_in_break() { @current_match == old @current_match }
  claim if command is :start and old @current_match is not none {
    succeeds == old @may_cut_break_short(name) and if succeeds { @has_just_begun() }
  }

  match command {
    :join => @join(name)
    :leave => @leave(name)
    :start => @start(name, panel.deal(seed))
    :start_match(rounds) => @start_match(name, rounds, panel.deal(seed))
    :draft(card) => @move("{name} takes {card}.", game => game.draft(name, card))
    :weave(card) => @move("{name} weaves {card}.", game => game.weave(name, card))
    :preview(card) => [:only(name, @preview(name, card))]
    :look => [:only(name, @view_for(name))]
    :who => [:only(name, @who())]
    :help => [:only(name, protocol.help)]
  }
}

// Call this once a second. A mover who runs out of time is taken out of the line. `seed`
// decides the deal, if a break runs out.
pub fn Loom.tick(edit self, seed: u64) -> List<Notice> {
  claim terminates

  // **Each second brings the end of the panel closer,** and it's never over 24 minutes away.
  claim if old @moves_left() > 0 { 0 <= @longest_wait() < old @longest_wait() <= 24 * 60 }

  // **Each second brings the end of a match closer,** and there's no match once the wait is 0.
  claim if old @current_match is not none { 0 <= @longest_match_wait() < old @longest_match_wait() }

  // It costs nobody their total, and only the mover their cards.
  claim every other, _ in old @totals { @totals.has(other) }
  claim if old @moves_left() > 0 and old @latest is some(game) {
    @spares_others_in_line(old self, game.mover().name)
  }

  // A mover gets all of their time, and no more, and so does a break.
  claim if old @moves_left() == 0 and old @current_match is none {
    identical(self, old self)
  } else if old @seconds_left > 1 {
    identical(self, Loom { ..old self, seconds_left: old @seconds_left - 1 })
  } else if old @moves_left() > 0 {
    @moves_left() < old @moves_left()
      and old @latest is some(game)
      and @has_dropped(old self, game.mover().name)
  } else {
    @has_ended_break(old self)
  }

  if not @is_mid_panel() { return @count_down_break(seed) }
  name = (@latest else panic("a panel is under way")).mover().name
  if @seconds_left == 1 {
    return @step_out(name, "{name} ran out of time, and is out of the line until they type join.")
  }

  @seconds_left -= 1
  if @seconds_left != warning_seconds { return [] }
  [:only(name, "You have {warning_seconds} seconds left.")]
}

// ## The line

fn Loom.join(edit self, name: Str) -> List<Notice> {
  if @line.has(name) { fail Refusal { reason: "You're already in line." } }
  @line.push(name)
  if not @totals.has(name) { @totals[name] = 0 }
  [:everyone("{name} is number {@line.size} in line. {@hint()}")]
}

fn Loom.hint(self) -> Text {
  if @current_match is not none { return "A match is under way." }
  if @is_mid_panel() { "A panel is under way." } else { "Anyone in line may type start." }
}

fn Loom.leave(edit self, name: Str) -> List<Notice> {
  if not @line.has(name) { fail Refusal { reason: "You aren't in line." } }
  @step_out(name, "{name} leaves the line.")
}

pub fn Loom.disconnect(edit self, name: Str) -> List<Notice> {
  claim every other: Text {
    @totals.has(other) == (other != name and (old @totals).has(other))
  }

  claim @has_dropped(old self, name)
  claim if old @moves_left() == 0 or old @current_match is none {
    @current_match == old @current_match
  }

  claim if not old @is_mover(name) {
    @latest == old @latest and @seconds_left == old @seconds_left
  }

  claim if @moves_left() == old @moves_left() { @seconds_left == old @seconds_left }
  claim if old @moves_left() > 0 { @spares_others_in_line(old self, name) }

  notices = if @line.has(name) { @step_out(name, "{name} has gone.") } else { [] }
  _ = @totals.swap_remove(name)
  notices
}

fn Loom.step_out(edit self, name: Str, news: Str) -> List<Notice> {
  claim if old @moves_left() > 0 { @spares_others_in_line(old self, name) }
  claim if old @is_mover(name) {
    @moves_left() < old @moves_left()
  } else {
    identical(self, Loom { ..old self, line: @line })
  }

  @line.retain(other => other != name)
  var notices: List<Notice> = [:everyone(news)]
  if @is_mid_panel() and @latest is some(game) and game.mover().name == name {
    notices.append(@play_on())
  }

  notices
}

fn Loom.describe_line(self) -> Text {
  if @line.is_empty() { return "Nobody is in line." }
  entries = @line.map(name => "{name} {@totals.get(name) else panic("joining adds a total")}")
  "In line, with points so far: {entries.join(", ")}"
}

fn Loom.who(self) -> Text {
  current = @current_match else return @describe_line()
  "{@describe_line()}\n{views.match_standings(current)}"
}

// ## The panel

fn Loom.start(edit self, name: Str, dealt: panel.Deal) -> List<Notice> {
  claim if fails { identical(self, old self) }
  claim if succeeds {
    @has_begun_panel(old self) and @current_match == old @current_match
  }

  claim if succeeds and @current_match is none { @has_new_panel_for((old @line).first_items(3)) }
  claim if succeeds and @current_match is not none { @is_match_opening(dealt, result) }

  if @is_mid_panel() { fail Refusal { reason: "A panel is already under way." } }
  if @current_match is not none { return @cut_break_short(name, dealt) }
  if not @line.has(name) { fail Refusal { reason: "Type join first." } }
  notices = @begin_panel(copy @line.first_items(panel.max_weavers), dealt)
  prove @latest is some(game) and game.weavers[0].name == @line[0]
  notices
}

fn Loom.begin_panel(edit self, names: [Text], dealt: panel.Deal) -> List<Notice> {
  proved require has_no_repeats(names) and any name in names { @line.has(name) }
  proved require if @current_match is some(current) { current.has_seating(names) }
  claim @has_begun_panel(old self) and @current_match == old @current_match
  claim @latest is some(begun) and begun.weavers.map(weaver => weaver.name) == names
  claim is_opening(names, dealt, self, result)

  game = Panel(names, dealt)
  prove game.weavers.map(weaver => weaver.name) == names
  notices = introduce(game, still_connected(names, @totals))
  @latest = game
  notices + @play_on()
}

// A match keeps the seat of a weaver who has disconnected, and they mustn't be sent anything.
fn still_connected(weavers: [Text], totals: Map<Text, Int>) -> List<Text> {
  weavers.filter(name => totals.has(name))
}

fn introduce(game: Panel, listeners: [Text]) -> List<Notice> {
  names = game.weavers.map(weaver => weaver.name)
  notices: List<Notice> = [:everyone("A new panel for {names.join(", ")}.")]
  notices + listeners.map(name => tell_motif(game, name))
}

fn Loom.panel_under_way(self) -> edit Panel fails Refusal {
  if not @is_mid_panel() { fail Refusal { reason: "No panel is under way." } }
  @latest else panic("a panel is under way")
}

fn Loom.move(edit self, news: Str, apply: fn(edit Panel) fails IllegalMove) -> List<Notice> {
  edit game = @panel_under_way()
  apply(edit game) catch e { fail Refusal { reason: explain(game, e) } }
  notices: List<Notice> = [:everyone(news)]
  notices + @play_on()
}

fn explain(game: Panel, illegal: IllegalMove) -> Text {
  is_drafting = game.phase() is :drafting
  match illegal {
    :wrong_phase if is_drafting => "The draft isn't over. Type take CARD."
    :wrong_phase => "The draft is over. Type weave CARD."
    :out_of_turn => "Wait for {game.mover().name}."
    :no_such_card if is_drafting => "That card isn't on offer."
    :no_such_card => "That card isn't in your hand."
  }
}

// Moves for weavers who have left the line, until it's a player's turn or the panel is finished.
fn play_for_absent(edit game: Panel, line: [Text]) -> List<Notice> {
  claim absent_play(old game, line) is some((last, said)) and last == game and said == result
  claim game.continues(old game)
  claim spares_line(old game, game, line)
  claim game.moves_made() == 12 or line.has(game.mover().name)
  claim if old game.moves_made() == 12 or line.has(old game.mover().name) {
    game == old game
  } else {
    game.moves_made() > old game.moves_made()
  }

  claim if old game.moves_made() == 0 { awaits_line(game, line) }

  var notices = List<Notice>()
  while game.phase() is not :finished and not line.has(game.mover().name) {
    decreases 12 - game.moves_made()
    invariant if absent_play(game, line) is some((last, rest)) {
      absent_play(old game, line) is some((whole_last, said))
        and whole_last == last
        and said == notices + rest
    }

    invariant game.continues(old game)
    invariant spares_line(old game, game, line)
    invariant if old game.moves_made() == 0 { awaits_line(game, line) }
    invariant if old game.moves_made() == 12 or line.has(old game.mover().name) { game == old game }
    invariant game == old game or game.moves_made() > old game.moves_made()

    notices.push(:everyone(stand_in(edit game) catch _ { panic("the first card is a legal move") }))
  }

  notices
}

// Carries the panel on to the next turn of a weaver who is in line, or else to its close.
fn Loom.play_on(edit self) -> List<Notice> {
  claim every name: Text { @line.has(name) == (old @line).has(name) }
  claim @continues(old self) and @waits_only_for_line()
  claim @seconds_left == if @is_in_break() { 30 } else { 120 }
  claim if old @moves_left() == 12 { @latest is some(game) and awaits_line(game, old @line) }
  claim if @moves_left() > 0 {
    @current_match == old @current_match
  } else {
    @has_recorded_panel(old self)
  }

  claim old @latest is some(before)
    and @latest is some(after)
    and spares_line(before, after, old @line)
  claim if @moves_left() > 0 { @line == old @line and identical(@totals, old @totals) }
  claim if @moves_left() == 0 {
    @latest is some(game) and has_points_added(old @totals, @totals, game)
  }

  claim old @latest is some(before)
    and @latest is some(after)
    and has_played_on(before, old @line, after, result)

  @seconds_left = turn_seconds
  edit game = @latest else panic("only a panel has turns")
  notices = play_for_absent(edit game, @line)
  if game.phase() is not :finished { return notices + announce_turn(game) }
  notices + [:everyone(@close_panel())]
}

// Scores the finished panel, and moves the match or the line on. Returns what everyone is told.
fn Loom.close_panel(edit self) -> Text {
  game = @latest else panic("a panel has just been finished")
  add_points(edit @totals, game)
  verdict = views.verdict(game)
  if @current_match is not none { return "{verdict}\n{@close_match_panel()}" }

  // Only the first weaver goes to the back, so everyone gets a panel in each seat.
  send_to_back(edit @line, game.weavers[0].name)
  "{verdict}\n{@describe_line()}\nType start for another panel."
}

fn send_to_back(edit line: List<Text>, name: Str) {
  claim every other: Text { line.has(other) == (old line).has(other) }
  claim if has_no_repeats(old line) { has_no_repeats(line) }

  at = line.find(name) else return
  moved = line.remove(at)
  line.push(moved)
}

fn add_points(edit totals: Map<Text, Int>, game: Panel) {
  claim if has_no_repeats(game.weavers.map(weaver => weaver.name)) {
    has_points_added(old totals, totals, game)
  }

  for seat, weaver in game.weavers {
    invariant every name: Text { totals.has(name) == (old totals).has(name) }
    invariant if has_no_repeats(game.weavers.map(each => each.name)) {
      every name, total in totals {
        total
          == (old totals)[name]
            + if game.seat_of(name) is some(at) and at < seat { points_for(game, name) } else { 0 }
      }
    }

    if edit totals.get(weaver.name) is some(total) { total += score.for_seat(game, seat).points }
  }
}

// After the first turn, the mover is reminded of their motif, which has scrolled away.
fn announce_turn(game: Panel) -> List<Notice> {
  board = Notice.everyone(views.board(game))
  if game.cards_drafted == 0 { [board] } else { [tell_motif(game, game.mover().name), board] }
}

fn tell_motif(game: Panel, weaver: Str) -> Notice {
  :only(weaver, views.secret_motif(game, weaver) else panic("a weaver has a motif"))
}

// This takes no account of the absent weaver's motif, which a clever choice would give away.
fn stand_in(edit game: Panel) -> Text {
  // **The loom can always move for an absent weaver.**
  proved require game.moves_made() < 12
  claim never panics
  claim succeeds and game.moves_made() == old game.moves_made() + 1

  name = game.mover().name
  if game.phase() is :drafting {
    card = game.market[0]
    game.draft(name, card)
    "The loom takes {card} for {name}."
  } else {
    card = game.mover().hand[0]
    game.weave(name, card)
    "The loom weaves {card} for {name}."
  }
}

fn Loom.view_for(self, name: Str) -> Text {
  game = @latest else return "The loom is bare. Type join, and then start."
  if game.phase() is :finished { return views.verdict(game) }
  motif = views.secret_motif(game, name) else return views.board(game)
  "{motif}\n{views.board(game)}"
}

fn Loom.preview(self, name: Str, card: Str) -> Text {
  game = @panel_under_way()
  if not (game.market.has(card) or game.weavers.any(weaver => weaver.hand.has(card))) {
    fail Refusal { reason: "That card isn't in play." }
  }

  views.preview(game, name, card)
}

// ## The match

fn Loom.start_match(edit self, name: Str, rounds: Rounds, dealt: panel.Deal) -> List<Notice> {
  claim succeeds == old @may_start_match(name, rounds)
  claim if fails { identical(self, old self) }
  claim if old @current_match is not none {
    fails Refusal { reason: "A match is already under way." }
  } else if old @moves_left() > 0 {
    fails Refusal { reason: "A panel is already under way." }
  }

  claim if succeeds {
    @has_begun_panel(old self) and @has_new_match_for((old @line).first_items(3), rounds)
  }

  if @current_match is not none { fail Refusal { reason: "A match is already under way." } }
  if @is_mid_panel() { fail Refusal { reason: "A panel is already under way." } }
  if not @line.has(name) { fail Refusal { reason: "Type join first." } }
  if @line.size < 2 { fail Refusal { reason: "A match needs two weavers." } }
  if rounds > 1 and @line.size > panel.max_weavers {
    fail Refusal { reason: "Others are waiting, so play one round." }
  }

  current = Match(@line.first_items(panel.max_weavers), rounds)
  news = "A match of {current.panel_count} panels for {current.weavers.join(", ")}."
  @current_match = current
  notices: List<Notice> = [:everyone(news)]
  notices + @begin_match_panel(dealt)
}

fn Loom.begin_match_panel(edit self, dealt: panel.Deal) -> List<Notice> {
  proved require @has_two_weavers_in_line()
  claim @has_begun_panel(old self) and @current_match == old @current_match
  claim @is_match_opening(dealt, result)

  current = @current_match else panic("a match is under way")
  notices: List<Notice> = [:everyone(views.panel_number(current))]
  notices + @begin_panel(current.seating(), dealt)
}

// Records the panel, and begins a break or ends the match. Returns the lines after the verdict.
fn Loom.close_match_panel(edit self) -> Text {
  proved require @moves_left() == 0
  claim @has_recorded_panel(old self) and @has_same_line_members(old self)
  claim @latest == old @latest and identical(@totals, old @totals)
  claim @seconds_left == if @current_match is none { old @seconds_left } else { 30 }

  // The last panel counts too, though the loom keeps no record of it.
  claim before views.match_standings(shown) { old @is_followed_by(shown) }
  claim before views.match_result(shown) { old @is_followed_by(shown) }

  var current = copy @current_match else panic("a match is under way")
  current.record(@latest else panic("a panel has just been finished"))
  standings = views.match_standings(current)
  if current.is_played_out() {
    return "{standings}\n{@end_match(views.match_result(current))}"
  }

  @current_match = current
  @seconds_left = break_seconds
  "{standings}\nThe next panel begins in {break_seconds} seconds, or when a weaver types start."
}

fn Loom.cut_break_short(edit self, name: Str, dealt: panel.Deal) -> List<Notice> {
  current = @current_match else panic("a break is part of a match")
  if not current.weavers.has(name) { fail Refusal { reason: "A match is already under way." } }
  if not @line.has(name) { fail Refusal { reason: "Type join first." } }
  if @weavers_in_line(current).size < 2 { fail Refusal { reason: "Waiting for another weaver." } }
  @begin_match_panel(dealt)
}

fn Loom.count_down_break(edit self, seed: u64) -> List<Notice> {
  if @current_match is none { return [] }
  if @seconds_left == 1 { return @end_break(panel.deal(seed)) }
  @seconds_left -= 1
  []
}

fn Loom.end_break(edit self, dealt: panel.Deal) -> List<Notice> {
  claim if @current_match is not none { @is_match_opening(dealt, result) }
  claim @has_ended_break(old self) and identical(@totals, old @totals)
  claim if @current_match is none {
    @seconds_left == old @seconds_left
  } else {
    @has_begun_panel(old self)
  }

  current = @current_match else panic("a break is part of a match")
  match @weavers_in_line(current) {
    [] => [:everyone(@end_match("The match is abandoned."))]
    [name] => [:everyone(@end_match("{name} wins the match by default."))]
    else => @begin_match_panel(dealt)
  }
}

// They're in the line's order.
fn Loom.weavers_in_line(self, current: Match) -> List<Text> {
  @line.filter(name => current.weavers.has(name))
}

fn Loom.end_match(edit self, outcome: Str) -> Text {
  claim identical(self, Loom { ..old self, current_match: none, line: @line })
  claim @has_same_line_members(old self)

  ended = @current_match.take() else panic("a match is under way")
  for name in @weavers_in_line(ended) {
    invariant has_no_repeats(@line)
      and every other: Text { @line.has(other) == (old @line).has(other) }

    send_to_back(edit @line, name)
  }

  "{outcome}\n{@describe_line()}\nType start for a panel, or match for a match."
}
