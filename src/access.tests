import server/access_test { Customer }
import server/scenarios { anonymous }
import server/two_worlds
import ./account { signed_in }
import ./catalog { add_core }
import ./disposals { approval }
import ./imports { import_rows }
import ./main { play }
import ./people { id_of, invited }
import ./proposal { aim_for }
import ./voting { vote }

// Everyone works on the same collection, so what this tests is the roles. It finds each export by
// itself, and fails if a geologist can use one that's only for curators.
test "each route refuses those who may not use it" with scenarios {
  set_time_limit(5m)
  access_test.run(play, set_up_users, [:shared("/*")])
}

// This plays a scene twice, changing only a secret, and fails if any route then sends an outsider
// something different.
test "only a curator can tell what a geologist's email address is" with scenarios {
  set_time_limit(5m)
  two_worlds.run(play, worlds => {
    (curator, bo) = (signed_in("curator"), invited("bo"))
    _ = worlds.secretly_either(
      owner: curator,
      outsiders: [bo, anonymous()],
      () => curator.post_call(Server.people.invite("Ann", "ann@example.com", :geologist)),
      () => curator.post_call(Server.people.invite("Ann", "amy@example.com", :geologist)),
    )
    expect import_rows(bo, "Ash,3,Chalk") fails e and e.kind is :forbidden
    import_rows(curator, "Ash,3,Chalk")
    vote(bo, "Ash", :keep)
    expect bo.send(approval(bo)) fails e and e.kind is :forbidden
  })
}

// What a geologist may use is listed after `except`, so a route that's added later is refused too.
const only_for_curators = """
  /_calls/* except /_calls/account/* /_calls/reset/* /_calls/session /_calls/sign_out
  /_calls/cores/* /_calls/voting/* /_calls/proposal/current /_calls/history/*
  /_calls/formations/list /_calls/formations/records /_calls/remarks/*
  /_calls/rounds/phase /_calls/rounds/records
  """

// This is called for each of two users, on one server.
fn set_up_users(name: Str) -> Customer {
  (geologist, curator) = (invited(name), signed_in("curator"))
  leaver = invited("left-{name}", :curator)
  curator.send(Server.people.set_disabled(id_of(curator, "left-{name}"), true))
  _ = add_core(curator, "Core of {name}", 3, "Chalk")
  vote(geologist, "Core of {name}", :release)
  import_rows(curator, "Spare of {name},3,Chalk")
  aim_for(curator, 3)
  _ = curator.send(approval(curator))
  import_rows(curator, "Slip of {name},3,Peat")
  Customer {
    people: [copy geologist],
    staff: [curator],
    staff_only: ["/_calls/people/*"],
    refused: [(geologist, only_for_curators), (leaver, "/_calls/cores/* /_calls/people/*")],
  }
}
