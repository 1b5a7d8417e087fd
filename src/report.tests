import json
import ./events {
  Listed, craft, dismantle, gain, known_copies, move, page, refund, remove, send, use_up,
}
import ./game { Freeze }
import ./history
import ./ledger { Holder }
import ./names { Name }
import ./setbacks { Setbacks, Visit }
import ./timeouts { given_up_on }
import ./trail { Trail }

// The lines under a section's title and headings, with one space between their cells. There are
// none if the report has no such section.
pub fn lines_under(title: Str, report: Str) -> List<Text> {
  blocks = report.split_text("\n\n")
  block = blocks.first_where(block => block.starts_with("{title}\n")) else return []
  block.lines()[2..].map(line => line.words().list().join(" "))
}

fn traced(last_holder: Str) -> Trail {
  known = known_copies([
    Listed { server: "eu", event: 1, copies: 10 },
    Listed { server: "us", event: 7, item: "gem", copies: 5 },
  ])
  var trail = Trail(["eu", "us"], known)
  trail.add("eu", 0, page("eu", [
    gain("ann/a", 12, "ore"),
    craft("ann/b", "blade", [("ann/a", 6)]),
    dismantle("ann/b", [refund(0, "ann/r", 2, "ore")]),
    use_up("ann/a", 1),
    send("ann/a", 2, "us"),
    move("ann/a", 3, "{last_holder}/b"),
  ]))
  trail.follow()
  trail
}

test "the report has a line for every copy, and names who may be frozen" {
  setbacks = Setbacks {
    outages: Map.of_pairs([("us", "it's down")]),
    visits: Map.of_pairs([
      (Holder { server: "eu", name: "bob" }, Visit.unchecked("the freeze timed out")),
    ]),
    still_frozen: [Freeze { server: "eu", holder: "bob", id: "f1" }],
  }

  expect text(Account.of(traced("bob"), setbacks)) == """
    Duplicated   15
    Removed       4
    Consumed      1
    Outstanding  10

    Removed
    copies  units  from   server  holder  event  returned
    4       1      blade  eu      ann     3      2 ore

    Consumed
    copies  units  in   server  holder  event
    1       1      ore  eu      ann     4

    Outstanding
    copies  units  in   server  holder  why
    3       3      ore  eu      bob     the freeze timed out
    2       2      ore  eu      ann     sent to us in event 5, and not seen to arrive
    5       5      gem  us      ?       the history couldn't be followed as far as event 7

    Servers with problems
    server  problem
    us      it's down

    May still be frozen, as the release wasn't confirmed
    server  holder  freeze
    eu      bob     f1

    """
}

test "by holder, one table takes the place of the lines, and the other sections stay" {
  var trail = traced("bob")
  trail.add("eu", 6, page("eu", [remove("ann/r", 1)], after: 6))
  trail.add("us", 0, page("us", List.filled(6, gain("cy/c", 1, "ore")) + [gain("cy/g", 5, "gem")]))
  trail.follow()
  setbacks = Setbacks {
    still_frozen: [Freeze { server: "eu", holder: "bob", id: "f1" }],
    timeouts: given_up_on([("eu", :unanswered)]),
  }

  expect by_holder(Account.of(trail, setbacks)) == """
    Duplicated   15
    Removed       4
    Consumed      1
    Outstanding  10

    By holder
    server  holder  removed  consumed  outstanding  status
    eu      ann     4        1         2            pending
    us      cy      0        0         5            pending
    eu      bob     0        0         3            pending

    Removals that the list doesn't explain, so copies may remain
    server  event  holder  item
    eu      7      ann     ore

    Servers with problems
    server  problem
    eu      its freezes aren't being answered

    May still be frozen, as the release wasn't confirmed
    server  holder  freeze
    eu      bob     f1

    The recall isn't finished.

    """
}

test "in the JSON, each line's units come just after its copies" {
  encoded = json.encode(Account.of(traced("bob"), Setbacks {}))
  expect encoded.contains(`"item":"blade","copies":4,"units":1,"returned":[`)
  expect encoded.contains(`"item":"ore","copies":1,"units":1,"returned":[]`)
  expect encoded.contains(`"item":"gem","copies":5,"units":5,"reason":`)
}

test "a player's name can't forge a line" {
  report = text(Account.of(traced("bob\nRemoved"), Setbacks {}))
  expect report.lines().count(line => line.starts_with("Removed")) == 2
}

test "a player's name can't forge a row by holder" {
  report = by_holder(Account.of(traced("bob\neu ann 0 0 0 clear"), Setbacks {}))
  expect lines_under("By holder", report).size == 3
}

test "a long report leaves nobody out" {
  names = List.filled_by(300, i => "player{i}")
  var actions: List<history.Action> = [gain("ann/a", 1800, "ore")]
  for name in names {
    actions.extend([move("ann/a", 6, "{name}/a"), remove("{name}/a", 1), use_up("{name}/a", 2)])
  }

  var trail = Trail(["eu"], events.copied_ore(1800))
  trail.add("eu", 0, page("eu", actions))
  trail.follow()
  still_frozen = names.map(name => Freeze { server: "eu", holder: Name(name), id: "f" })
  report = text(Account.of(trail, Setbacks { still_frozen }))

  expect lines_under("Removed", report)
    == List.filled_by(300, i => "1 1 ore eu player{i} {3 * i + 3}")
  expect lines_under("Consumed", report)
    == List.filled_by(300, i => "2 2 ore eu player{i} {3 * i + 4}")
  expect lines_under("Outstanding", report)
    == names.map(name => "3 3 ore eu {name} not yet recalled")
  expect lines_under("May still be frozen, as the release wasn't confirmed", report)
    == names.map(name => "eu {name} f")
}

test "unexplained removals are sorted by server and then event, in the text and the JSON" {
  var trail = Trail(["us", "eu"], Map())
  trail.add("us", 0, page("us", [gain("cy/c", 1, "gem"), remove("cy/c", 1)]))
  gains = List.filled(8, gain("bob/b", 1, "ore"))
  trail.add("eu", 0, page("eu", gains + [remove("bob/b", 1), remove("bob/b", 2)]))
  trail.follow()
  account = Account.of(trail, Setbacks {})

  expect text(account).ends_with("""
    Outstanding  0

    Removals that the list doesn't explain, so copies may remain
    server  event  holder  item
    eu      9      bob     ore
    eu      10     bob     ore
    us      2      cy      gem

    No inventory was left frozen.

    """)
  expect json.encode(account).ends_with(`{"server":"us","event":2,"holder":"cy","item":"gem"}]}`)
}

test "a round that was given up is a problem where copies are left and the history is sound" {
  timeouts = given_up_on([("eu", :unanswered), ("us", :lagging)])
  report = text(Account.of(traced("bob"), Setbacks { timeouts }))
  expect lines_under("Servers with problems", report) == ["eu its freezes aren't being answered"]

  outages: Map<Text, Text> = Map.of_pairs([("eu", "it's down")])
  expect Account.of(traced("bob"), Setbacks { outages, timeouts }).server_problems == outages
}

test "unanswered freezes don't hide an unexplained removal, which is listed just before them" {
  var trail = Trail(["eu"], events.copied_ore(1))
  trail.add("eu", 0, page("eu", [
    gain("ann/a", 1, "ore"),
    gain("bob/b", 1, "ore"),
    remove("bob/b", 1),
  ]))
  trail.follow()
  setbacks = Setbacks { timeouts: given_up_on([("eu", :unanswered)]) }

  expect text(Account.of(trail, setbacks)).ends_with("""
    1       1      ore  eu      ann     not yet recalled

    Removals that the list doesn't explain, so copies may remain
    server  event  holder  item
    eu      3      bob     ore

    Servers with problems
    server  problem
    eu      its freezes aren't being answered

    No inventory was left frozen.

    """)
}
