import ./samples { names, twill }

fn lined_up(line: [Text]) -> Loom {
  var loom = Loom.new()
  for name in line { _ = loom.join(name) }
  loom
}

fn Loom.play_first_card(edit self) -> List<Notice> {
  game = @latest else panic("no panel")
  command: Command = if game.phase() is :drafting {
    :draft(game.market[0])
  } else {
    :weave(game.mover().hand[0])
  }

  @run(game.mover().name, command, 0)
}

// Returns all that's said, including a refusal.
fn Loom.answer(edit self, name: Str, command: Command, seed: u64) -> List<Notice> {
  @run(name, command, seed) catch refusal { [:only(name, refusal.reason)] }
}

fn announced(notices: [Notice]) -> List<Text> {
  notices.flat_map(notice => match notice {
    :everyone(text) => text.lines().map(line => "{line}")
    :only(_, _) => []
  })
}

// ## Panels and the line

test "the line moves up by one after each panel, and points add up" (seed: u64) {
  var loom = lined_up(names + ["di"]), bobs_points = 0
  for bobs_seat in [1, 0] {
    _ = loom.run("di", :start, seed)
    for _ in 0..12 { _ = loom.play_first_card() }
    bobs_points += score.for_seat(loom.latest else panic("no panel"), bobs_seat).points
  }

  expect loom.line == ["cy", "di", "ann", "bob"]
  expect loom.totals.get("bob") == bobs_points
}

test "my points are kept while I'm out of the line, and go with my connection" {
  var loom = lined_up(names[..1])
  _ = loom.start("ann", panel.Deal { threading: :straight, market: twill, motifs: [:stairs] })
  _ = loom.undergo(each(:good_move, :typed(0, :leave), :silence(120)), 0)
  while loom.is_mid_panel() { _ = loom.play_first_card() }
  points = score.for_seat(loom.latest else panic("no panel"), 0).points
  expect points != 0

  for command in [Command.leave, :join] { _ = loom.answer("ann", command, 0) }
  expect loom.describe_line() == "In line, with points so far: ann {points}"
  _ = loom.disconnect("ann")
  _ = loom.join("ann")
  expect loom.describe_line() == "In line, with points so far: ann 0"
}

test "the loom moves for a weaver who has left, until they join again" {
  var loom = lined_up(names[..2])
  _ = loom.start("ann", panel.Deal { ..panel.deal(0), market: twill })
  expect loom.leave("ann").has(:everyone("The loom takes 12 for ann."))
  _ = loom.join("ann")
  for _ in 0..2 { _ = loom.play_first_card() }
  expect loom.play_first_card()[0] == :everyone("ann takes 45.")
}

test "a panel is finished whenever all of its weavers go" {
  weavers = names[..each(1, 2, 3)]
  var loom = lined_up(weavers)
  _ = loom.run("ann", :start, 7)
  for _ in 0..each(0..12) { _ = loom.play_first_card() }
  for name in weavers { _ = loom.disconnect(name) }
  expect not loom.is_mid_panel() and loom.totals.is_empty()
}

test "nothing but a move restarts the clock" {
  var loom = lined_up(names + ["di"])
  _ = loom.run("ann", :start, 7)
  for _ in 0..60 { _ = loom.tick(7) }
  _ = loom.undergo(each(:typed(3, :leave), :hang_up(3), :typed(1, :leave), :hang_up(2)), 7)
  _ = loom.run("eve", :join, 7)
  for command in [Command.look, :join, :draft("7"), :preview(panel.deal(7).market[0])] {
    _ = loom.answer("ann", command, 7)
  }

  expect loom.undergo(:silence(59), 7) == [:only("ann", "You have 20 seconds left.")]
  expect loom.tick(7)[0] is :everyone(news) and news.starts_with("ann ran out of time")
}

test "a weaver who keeps joining again holds the loom for two minutes a turn" {
  var loom = lined_up(names[..2]), seconds = 0
  _ = loom.run("ann", :start, 7)
  while loom.is_mid_panel() and seconds < 10_000 {
    _ = loom.tick(7)
    seconds += 1
    for name in names[..2] { _ = loom.answer(name, :join, 7) }
  }

  // Twice a weaver has two turns running, and the loom plays the second before they can join.
  expect seconds == 10 * 120
}

test "the loom plays the first card for an absent weaver" {
  var loom = lined_up(names[..1])
  _ = loom.start("ann", panel.Deal { ..panel.deal(0), market: twill })
  expect loom.leave("ann")[1..13]
    == twill.map(card => Notice.everyone("The loom takes {card} for ann."))
      + twill.map(card => Notice.everyone("The loom weaves {card} for ann."))
}

test "a card in someone's hand can be tried, and a finished panel stays on show" {
  var loom = lined_up(names[..2])
  _ = loom.start("ann", panel.Deal { ..panel.deal(0), market: twill })
  _ = loom.play_first_card()
  expect loom.preview("bob", "12").contains("It would add")
  for _ in 0..11 { _ = loom.play_first_card() }
  expect loom.view_for("di").contains("The panel is cut")
  expect loom.preview("bob", "12") fails Refusal { reason: "No panel is under way." }
}

test "the mover is reminded of their motif" {
  var loom = lined_up(names[..2])
  _ = loom.start("ann", panel.Deal { ..panel.deal(0), motifs: [:stairs, :rain] })
  expect loom.play_first_card()[1] is :only("bob", text) and text.contains("rain")
}

// ## A panel alone

// ann is alone, and has stairs on the straight threading. The first six cards leave 46 and 246.
fn solo_panel() -> Loom {
  var loom = lined_up(names[..1])
  market: List<Text> = ["135", "12", "23", "34", "45", "56", "16", "46", "246"]
  _ = loom.start("ann", panel.Deal { threading: :straight, market, motifs: [:stairs] })
  loom
}

// Returns the text of a reply that's for ann alone.
fn Loom.private_reply(edit self, line: Str) -> Text {
  command = protocol.parse_command(line) else panic("not a command")
  [:only("ann", text)] = @answer("ann", command, 0) else panic("not a private reply")
  text
}

test "a card has one name" {
  var loom = solo_panel()
  expect loom.private_reply("take 531") == "That card isn't on offer."
  expect loom.private_reply("try 531") == "That card isn't in play."
  expect loom == solo_panel()
}

test "a card that wasn't drafted can only be tried, and a woven one is out of play" {
  var loom = solo_panel()
  for _ in 0..6 { _ = loom.play_first_card() }
  expect loom.private_reply("take 46") == "The draft is over. Type weave CARD."
  expect loom.private_reply("weave 46") == "That card isn't in your hand."
  expect loom.private_reply("try 46").contains("     46  . . . # . # . . . # . #\nThat would ")

  expect loom.play_first_card()[0] == :everyone("ann weaves 135.")
  expect loom.private_reply("try 135") == "That card isn't in play."
  expect loom.private_reply("weave 135") == "That card isn't in your hand."
}

test "a try says when the cloth would hold" {
  var loom = solo_panel()
  for _ in 0..7 { _ = loom.play_first_card() }
  expect loom.private_reply("try 246").lines().last_items(3) == [
    "That would complete your motif nowhere.",
    "It would add 0 snags.",
    "If the panel ended there, it would hold.",
  ]
}

test "a panel that's woven alone has no winner" {
  var loom = solo_panel()
  for _ in 0..11 { _ = loom.play_first_card() }
  lines = announced(loom.play_first_card())
  points = score.for_seat(loom.latest else panic("no panel"), 0).points
  expect lines[lines.size - 3].starts_with("  ann scores {points}: ")
  expect lines.last_items(2)
    == ["In line, with points so far: ann {points}", "Type start for another panel."]
  expect not lines.any(line => line.contains("wins"))
}

// ## Matches

const break_line = "The next panel begins in 30 seconds, or when a weaver types start."
const closing_hint = "Type start for a panel, or match for a match."

fn in_match(line: [Text], rounds: Rounds) -> Loom {
  var loom = lined_up(line)
  _ = loom.start_match(line[0], rounds, panel.deal(0))
  loom
}

// Returns the verdict's last line, and those that follow it.
fn Loom.finish_panel(edit self) -> List<Text> {
  var lines = List<Text>()
  while @is_mid_panel() { lines = announced(@play_first_card()) }
  lines[(lines.find_where(line => line.ends_with(" the panel.")) else panic("no verdict"))..]
}

// These deals give two weavers these scores, in seat order, if each plays their first card.
fn deal_scoring(first: Int, second: Int) -> panel.Deal {
  match (first, second) {
    (38, -8) => panel.Deal {
      threading: :straight,
      market: ["12", "23", "45", "34", "56", "16"],
      motifs: [:stairs, :rain],
    }
    (20, -3) => panel.deal(2766)
    (10, 4) => panel.deal(1277)
    (9, -4) => panel.deal(886)
    (7, 0) => panel.deal(1133)
    (6, -2) => panel.deal(225)
    (5, 3) => panel.deal(364)
    else => panic("no such deal")
  }
}

test "a match's refusals come in order" {
  var loom = Loom.new(), dealt = panel.deal(0)
  expect loom.start_match("ann", 2, dealt) fails Refusal { reason: "Type join first." }
  _ = loom.join("ann")
  expect loom.start_match("ann", 2, dealt) fails Refusal { reason: "A match needs two weavers." }
  for name in ["bob", "cy", "di"] { _ = loom.join(name) }
  expect loom.start_match("eve", 2, dealt) fails Refusal { reason: "Type join first." }
  expect loom.start_match("di", each(2, 3), dealt) fails Refusal {
    reason: "Others are waiting, so play one round.",
  }

  asker = each("ann", "eve")
  _ = loom.start("bob", dealt)
  expect loom.start_match(asker, 2, dealt) fails Refusal { reason: "A panel is already under way." }
  _ = loom.finish_panel()
  _ = loom.start_match("ann", 1, dealt)
  expect loom.start_match(asker, 2, dealt) fails Refusal { reason: "A match is already under way." }
  expect loom.start(asker, dealt) fails Refusal { reason: "A panel is already under way." }
}

test "two weavers play a match" {
  var loom = lined_up(names[..2])
  expect announced(loom.start_match("bob", 1, deal_scoring(38, -8)))[..3]
    == ["A match of 2 panels for ann, bob.", "Panel 1 of 2.", "A new panel for ann, bob."]
  expect loom.who()
    == "In line, with points so far: ann 0, bob 0\nMatch after 0 of 2 panels: ann 0, bob 0."
  expect loom.finish_panel()
    == ["ann wins the panel.", "Match after 1 of 2 panels: ann 38, bob -8.", break_line]

  expect announced(loom.start("ann", deal_scoring(20, -3)))[..2]
    == ["Panel 2 of 2.", "A new panel for bob, ann."]
  expect loom.finish_panel() == [
    "bob wins the panel.",
    "Match after 2 of 2 panels: ann 35, bob 12.",
    "ann wins the match.",
    "In line, with points so far: ann 35, bob 12",
    closing_hint,
  ]
  expect loom.who() == "In line, with points so far: ann 35, bob 12"
}

test "earlier points don't count in a match, and a tie is shared" {
  var loom = lined_up(names[..2])
  _ = loom.start("ann", deal_scoring(10, 4))
  _ = loom.finish_panel()
  expect announced(loom.start_match("ann", 2, deal_scoring(5, 3)))[..3]
    == ["A match of 4 panels for bob, ann.", "Panel 1 of 4.", "A new panel for bob, ann."]
  for (seats, first, second) in [("ann, bob", 6, -2), ("bob, ann", 9, -4), ("ann, bob", 7, 0)] {
    _ = loom.finish_panel()
    expect announced(loom.start("bob", deal_scoring(first, second)))[1]
      == "A new panel for {seats}."
  }

  expect loom.finish_panel()[1..] == [
    "Match after 4 of 4 panels: bob 12, ann 12.",
    "bob and ann share the match.",
    "In line, with points so far: bob 16, ann 22",
    closing_hint,
  ]
}

test "weavers keep their seats while someone waits, and then go to the back" {
  var loom = lined_up(names + ["di"]), dealt = panel.deal(0)
  expect announced(loom.start_match("di", 1, dealt))[0] == "A match of 3 panels for ann, bob, cy."
  _ = loom.finish_panel()
  expect loom.start("di", dealt) fails Refusal { reason: "A match is already under way." }
  expect loom.start_match("ann", 1, dealt) fails Refusal { reason: "A match is already under way." }
  _ = loom.leave("ann")
  expect loom.join("ann") == [:everyone("ann is number 4 in line. A match is under way.")]
  for seats in ["bob, cy, ann", "cy, ann, bob"] {
    expect announced(loom.start("ann", dealt))[1] == "A new panel for {seats}."
    _ = loom.finish_panel()
  }

  expect loom.line == ["di", "bob", "cy", "ann"]
}

test "in a break, start needs two weavers in line, and no panel is under way" {
  var loom = in_match(names[..2], 1)
  _ = loom.finish_panel()
  _ = loom.leave("bob")
  _ = loom.join("cy")
  for (name, command, reply) in [
    ("di", Command.start, "A match is already under way."),
    ("bob", :start, "Type join first."),
    ("ann", :start, "Waiting for another weaver."),
    ("ann", :preview("135"), "No panel is under way."),
    ("ann", :draft("135"), "No panel is under way."),
    ("ann", :weave("135"), "No panel is under way."),
  ] {
    expect loom.answer(name, command, 0) == [:only(name, reply)]
  }

  expect loom.view_for("ann").contains("The panel is cut")
}

fn addressees(notices: [Notice]) -> List<Text> {
  notices.filter_map(notice => if notice is :only(name, _) { name } else { none })
}

test "a weaver who is out of the line is told their motif, and gets their turns back by join" {
  var loom = in_match(names, 1)
  _ = loom.finish_panel()
  _ = loom.leave("bob")
  opening = loom.start("ann", panel.Deal { ..panel.deal(0), market: twill })
  expect addressees(opening)[..3] == ["bob", "cy", "ann"]
  expect announced(opening).has("The loom takes 12 for bob.")
  _ = loom.join("bob")
  for _ in 0..4 { _ = loom.play_first_card() }
  expect loom.play_first_card()[0] == :everyone("bob takes 16.")
}

test "a weaver who disconnects keeps their seat and their name, and can win" {
  var loom = lined_up(names)
  _ = loom.start_match("ann", 1, panel.deal(3))  // With the later deals, this puts cy ahead.
  _ = loom.disconnect("cy")
  for number in [2, 3] {
    expect loom.keeps_seat_for("cy")
    expect loom.finish_panel()[1].contains(" cy ")
    expect loom.keeps_seat_for("cy")
    opening = loom.start("ann", panel.deal(u64(number)))
    expect not addressees(opening).has("cy")
    expect announced(opening)[2].ends_with(" for cy.") == (number == 3)
  }

  expect loom.finish_panel()[2] == "cy wins the match."
  expect not loom.keeps_seat_for("cy")
  _ = loom.join("cy")
  expect loom.who().ends_with(", cy 0")
}

test "a match's last panel is played out even if everyone goes" {
  var loom = lined_up(names[..2])
  _ = loom.start_match("ann", 1, deal_scoring(38, -8))
  _ = loom.finish_panel()
  _ = loom.start("ann", deal_scoring(20, -3))
  _ = loom.disconnect("ann")
  expect announced(loom.disconnect("bob")).last_items(4) == [
    "Match after 2 of 2 panels: ann 35, bob 12.",
    "ann wins the match.",
    "Nobody is in line.",
    closing_hint,
  ]
}

test "a break lasts 30 seconds whatever is typed, and then the mover has two full minutes" {
  var loom = in_match(names[..2], 1)
  _ = loom.finish_panel()
  expect loom.undergo(:silence(5), 7).is_empty()
  _ = loom.leave("bob")
  for name in names[..2] { _ = loom.answer(name, :start, 7) }
  expect loom.undergo(:silence(15), 7).is_empty()
  _ = loom.join("bob")
  expect loom.undergo(:silence(9), 7).is_empty()
  expect announced(loom.tick(8))[..2] == ["Panel 2 of 2.", "A new panel for bob, ann."]
  expect loom.latest == Panel(["bob", "ann"], panel.deal(8))

  expect loom.undergo(:silence(119), 7) == [:only("bob", "You have 20 seconds left.")]
  expect announced(loom.tick(7))[0].starts_with("bob ran out of time")
}

test "the only weaver in line as a break runs out wins by default, even from behind" {
  var loom = lined_up(names[..2])
  _ = loom.start_match("ann", 1, deal_scoring(38, -8))
  _ = loom.finish_panel()
  _ = loom.undergo(each(:typed(0, :leave), :hang_up(0)), 7)
  _ = loom.join("cy")
  expect loom.undergo(:silence(29), 7).is_empty()
  expect announced(loom.tick(7))
    == ["bob wins the match by default.", "In line, with points so far: cy 0, bob -8", closing_hint]
  expect not loom.keeps_seat_for("ann")
  expect announced(loom.start("cy", panel.deal(0)))[0] == "A new panel for cy, bob."
}

test "a match is abandoned if no weaver is in line as a break runs out" {
  var loom = in_match(names[..2], 1)
  _ = loom.finish_panel()
  for name in names[..2] { _ = loom.leave(name) }
  expect loom.who().starts_with("Nobody is in line.\nMatch after 1 of 2 panels: ")
  expect loom.undergo(:silence(29), 7).is_empty()
  expect announced(loom.tick(7)) == ["The match is abandoned.", "Nobody is in line.", closing_hint]
  expect loom.join("cy") == [:everyone("cy is number 1 in line. Anyone in line may type start.")]
  expect announced(loom.start("cy", panel.deal(0)))[0] == "A new panel for cy."
}

test "the longest match ends, even if its weavers only ever type join" {
  var loom = in_match(names, 3), seconds = 0, last = List<Notice>()
  while loom.current_match is not none and seconds < 20_000 {
    last = loom.tick(7)
    seconds += 1
    for name in names { _ = loom.answer(name, :join, 7) }
  }

  // Twice in each panel a weaver has two turns running, and the loom plays the second.
  expect seconds == 9 * 10 * 120 + 8 * 30
  expect announced(last).any(line => line.starts_with("Match after 9 of 9 panels"))
}

// ## Whatever the players do

const players: List<Text> = ["ann", "bob", "cy", "di"]

type Player = Int where 0 <= it < 4
type Pick = Int where 0 <= it < 9
type Seconds = Int where 1 <= it <= 130

// A generated Command seldom names a real card, so `reach` picks one of those that were dealt.
type Event =
  | typed(Player, Command)
  | reach(Player, Pick)
  | good_move
  | whole_panel
  | hang_up(Player)
  | silence(Seconds)

fn Loom.undergo(edit self, event: Event, seed: u64) -> List<Notice> {
  match event {
    :typed(player, command) => @answer(players[player], command, seed)
    :reach(player, pick) => {
      (name, card) = (players[player], panel.deal(seed).market[pick])
      is_drafting = @latest is some(game) and game.phase() is :drafting
      @answer(name, if is_drafting { :draft(card) } else { :weave(card) }, seed)
    }
    :good_move => if @is_mid_panel() { @play_first_card() } else { [] }
    :whole_panel => List.filled_by(12, _ => @undergo(:good_move, seed)).flat_map(notices => notices)
    :hang_up(player) => @disconnect(players[player])
    :silence(seconds) => List.filled_by(seconds, _ => @tick(seed)).flat_map(notices => notices)
  }
}

type Opening = plain | first_of_match | after_break

fn Loom.open(edit self, opening: Opening, dealt: panel.Deal) -> List<Notice> {
  match opening {
    :plain => @start("ann", dealt)
    :first_of_match => @start_match("ann", 1, dealt)
    :after_break => {
      _ = @start_match("ann", 1, panel.deal(0))
      _ = @finish_panel()
      _ = @leave("bob")  // The loom makes the first move.
      @end_break(dealt)
    }
  }
}

// Returns all that anyone but the weaver in `seat` is told before the verdict. After the events,
// the remaining weavers run out of time.
fn told_to_others(
  opening: Opening,
  seat: Size,
  motif: Motif,
  events: [Event],
  seed: u64,
) -> List<Notice> {
  var loom = lined_up(names), dealt = panel.deal(seed)
  dealt.motifs[seat] = motif
  var notices = loom.open(opening, dealt)
  owner = copy (loom.latest else panic("no panel")).weavers[seat].name
  for event in events + List.filled(3, Event.silence(120)) {
    for name in players {
      for command in [
        Command.look,
        :who,
        :help,
        :start,
        :start_match(1),
        :preview(dealt.market[8]),
      ] {
        notices.append(loom.answer(name, command, seed))
      }
    }

    // A silence stops at the verdict, or it could run on through a break.
    steps = if event is :silence(seconds) {
      List.filled(seconds, Event.silence(1))
    } else {
      [event]
    }

    for step in steps {
      if loom.is_mid_panel() { notices.append(loom.undergo(step, seed)) }
    }

    if not loom.is_mid_panel() { break }
  }

  expect notices.pop() is some(:everyone(verdict)) and verdict.contains("The panel is cut")
  notices.filter(notice => not (notice is :only(name, _) and name == owner))
}

fn expect_secrets_kept(motif: Motif, events: [Event], seed: u64) {
  seat = each(0, 1, 2)
  opening = each(Opening.all)
  expect told_to_others(opening, seat, motif, events, seed)
    == told_to_others(opening, seat, :stairs, events, seed)
}

test "what others are told doesn't depend on my motif" (seed: u64, motif: Motif) {
  expect_secrets_kept(motif, List.filled(12, Event.good_move), seed)
}

test "my motif stays secret, whoever leaves, hangs up or runs out of time" {
  moves = List.filled(each(0, 4, 6, 10), Event.good_move)
  player = each(0, 1, 2)
  departure: Event = each(:typed(player, :leave), :hang_up(player), :silence(120))
  expect_secrets_kept(:rain, moves + [departure, :good_move, :typed(player, :join)], 7)
}

test "my motif stays secret, whatever anyone does" (events: List<Event>, seed: u64, motif: Motif) {
  expect_secrets_kept(motif, events, seed)
}

test "whatever happens, a refusal changes nothing and the loom comes free in time" (
  events: List<Event>,
  seed: u64,
) {
  var loom = lined_up(names)
  _ = loom.run("ann", each(:start, :start_match(3)), seed)
  for event in events {
    before = copy loom
    if event is :typed(player, command) {
      _ = loom.run(players[player], command, seed) catch _ { expect loom == before }
    } else {
      _ = loom.undergo(event, seed)
    }
  }

  // Three weavers run out of time, and a match may have a break partway and another at the end.
  breaks = if loom.current_match is none { 0 } else { 2 }
  for _ in 0..3 * 120 + breaks * 30 { _ = loom.tick(7) }
  expect not loom.is_mid_panel() and loom.current_match is none
}

test "whatever happens, the standings are the sums of the verdicts' scores" (
  events: List<Event>,
  seed: u64,
) {
  var loom = lined_up(names[..each(2, 3)]), sums = Map<Text, Int>()
  playing_out = List.filled(3, [Event.whole_panel, :silence(30)]).flat_map(pair => pair)
  for at, event in [Event.typed(0, :start_match(1))] + events + playing_out {
    for line in announced(loom.undergo(event, seed +% u64(at))) {
      if line.starts_with("A match of ") { sums.clear() }
      if line.words().list() is [name, "scores", points, ..] {
        sums.get_or_insert(name, 0) += points.trim_suffix(":").to_int() else panic("no score")
      }

      if line.starts_with("Match after ") {
        shown = (line.cut_text(": ").1 else panic("no standings")).trim_suffix(".")
        expect Set.of(shown.split_text(", ").map(entry => "{entry}"))
          == Set.of(sums.map((name, sum) => "{name} {sum}"))
      }
    }
  }
}

test "whatever happens, no line from the loom looks like talk" (events: List<Event>, seed: u64) {
  var loom = lined_up(["says"] + names)
  for event in [Event.typed(0, each(:start, :start_match(1)))] + events + [:whole_panel] {
    for notice in loom.undergo(event, seed) {
      text = match notice {
        :everyone(news) => news
        :only(_, reply) => reply
      }

      expect not text.contains(" says:")
    }
  }
}

// The line, the clock and matches as README.md and NOTES.md describe them, with no cards.
type Model {
  line: List<Text> = [],
  seats: List<Text> = [],
  turns: List<Text> = [],
  waited: Int = 0,
  panels_left: Int = 0,  // This is 0 unless there's a match.
}

fn Model.mover(self) -> Text { @turns.first() else "nobody" }

fn Model.present(self) -> List<Text> { @line.filter(name => @seats.has(name)) }

fn Model.start(edit self, name: Str) {
  if not @turns.is_empty() or not @line.has(name) { return }
  if @panels_left > 0 {
    if @seats.has(name) and @present().size >= 2 { @end_break() }
  } else {
    @seats = @line.first_items(3)
    @begin_panel()
  }
}

fn Model.start_match(edit self, name: Str, rounds: Int) {
  if @panels_left > 0 or not @turns.is_empty() or not @line.has(name) { return }
  if @line.size == 1 or (rounds > 1 and @line.size > 3) { return }
  @start(name)
  @panels_left = rounds * @seats.size
}

fn Model.end_break(edit self) {
  if @present().size < 2 { return @end_match() }
  @seats = @seats[1..] + @seats[..1]
  @begin_panel()
}

fn Model.end_match(edit self) {
  @panels_left = 0
  @line = @line.filter(name => not @seats.has(name)) + @present()
}

fn Model.begin_panel(edit self) {
  order = ["000000000000", "011001010101", "012210012012"][@seats.size - 1]
  @turns = order.bytes.map(digit => @seats[digit - '0'])
  @waited = 0
  if not @line.has(@mover()) { @end_turn() }
}

fn Model.end_turn(edit self) {
  @waited = 0
  _ = @turns.remove(0)
  while not @turns.is_empty() and not @line.has(@turns[0]) { _ = @turns.remove(0) }
  if not @turns.is_empty() { return }
  if @panels_left > 0 {
    @panels_left -= 1
    if @panels_left == 0 { @end_match() }
  } else if @line.has(@seats[0]) {
    @line = @line.filter(name => name != @seats[0]) + [@seats[0]]
  }
}

fn Model.drop(edit self, name: Str) {
  @line.retain(other => other != name)
  if @mover() == name { @end_turn() }
}

type Step =
  | join(Player)
  | leave(Player)
  | hang_up(Player)
  | start(Player)
  | start_match(Player, Rounds)
  | good_move
  | whole_panel
  | silence(Seconds)

test "the line and the turns agree with a plain model" (steps: List<Step>, seed: u64) {
  lined = players[..each(1, 2, 3, 4)]
  var loom = lined_up(lined), model = Model { line: lined }
  for step in [each(Step.start(0), :start_match(0, 1), :start_match(0, 2))] + steps {
    event: Event = match step {
      :join(player) => {
        _ = model.line.push_unique(players[player])
        :typed(player, :join)
      }
      :leave(player) => {
        model.drop(players[player])
        :typed(player, :leave)
      }
      :hang_up(player) => {
        model.drop(players[player])
        :hang_up(player)
      }
      :start(player) => {
        model.start(players[player])
        :typed(player, :start)
      }
      :start_match(player, rounds) => {
        model.start_match(players[player], rounds)
        :typed(player, :start_match(rounds))
      }
      :whole_panel => {
        while not model.turns.is_empty() { model.end_turn() }
        :whole_panel
      }
      :good_move => {
        if not model.turns.is_empty() { model.end_turn() }
        :good_move
      }
      :silence(seconds) => {
        for _ in 0..seconds {
          model.waited += 1
          if model.waited == 120 and not model.turns.is_empty() { model.drop(model.mover()) }
          if model.waited == 30 and model.turns.is_empty() and model.panels_left > 0 {
            model.end_break()
          }
        }

        :silence(seconds)
      }
    }

    _ = loom.undergo(event, seed)
    expect loom.line == model.line and loom.is_mid_panel() == not model.turns.is_empty()
    expect loom.who().contains("Match after") == (model.panels_left > 0)
    if loom.is_mid_panel() {
      expect loom.latest is some(game) and game.weavers.map(weaver => weaver.name) == model.seats
      expect loom.view_for("di").contains("It's {model.mover()}'s turn")
    }
  }
}
