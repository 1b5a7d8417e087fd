import ./copies { KnownCopies }
import ./events { Listed, copied_ore, gain, known_copies, move, page, refine, remove, use_up }
import ./history { Action, Page }
import ./setbacks { Setbacks }
import ./trail { Trail }

// The rows of a run that has read only these pages.
fn rows_after(known: KnownCopies, pages: [Page]) -> List<Row> {
  var trail = Trail(["eu", "us"], known)
  for each_page in pages { trail.add(each_page.server, 0, each_page) }
  trail.follow()
  rows(Account.of(trail, Setbacks {}))
}

test "ties go by server and then by holder, in byte order, with the unreached last" {
  known = known_copies([
    Listed { server: "us", event: 1, copies: 3 },
    Listed { server: "eu", event: 1, copies: 6 },
    Listed { server: "eu", event: 8, copies: 1 },
  ])
  gifts = ["émile", "ann", "?", "Zed", ""].map(name => move("zoe/a", 1, "{name}/a"))
  pages = [
    page("us", [gain("bob/a", 3, "ore"), move("bob/a", 1, "Al/a"), use_up("bob/a", 1)]),
    Page { ..page("eu", [gain("zoe/a", 6, "ore")] + gifts), head: 8 },
  ]

  expect rows_after(known, pages).map(row => "{row.server} {row.holder else "(unreached)"}") == [
    "us bob", "eu ", "eu ?", "eu Zed", "eu ann", "eu zoe", "eu émile", "eu (unreached)", "us Al",
  ]
}

test "units that stand for no copies give a holder a row only while they're outstanding" {
  actions: List<Action> = [
    gain("ann/a", 1, "ore"),
    refine("ann/a", 1, "ann/a", 4, "wire"),
    move("ann/a", 1, "bob/a"),
    move("ann/a", 1, "cy/a"),
    move("ann/a", 1, "dee/a"),
    use_up("bob/a", 1),
    remove("cy/a", 1),
    remove("ann/a", 1),
  ]

  expect rows_after(copied_ore(1), [page("eu", actions)]) == [
    Row { server: "eu", holder: "ann", removed: 1 },
    Row { server: "eu", holder: "dee", is_pending: true },
  ]
}
