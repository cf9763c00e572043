// A workshop in the middle of its work, for page tests and screenshots.
import server/scenarios { TestClient, wait }
import ../share/batch { Painting, Verdict }
import ../share/terms { Terms }
import ./account { signed_in }
import ./batches
import ./batches { look_at }
import ./people { invited }
import ./sets
import ./sets { id_of, march }
import ./sorting

pub data Workshop { master: TestClient, elif: TestClient, can: TestClient, tulips: Text }

// It's March 5 when this returns. The kiln has fired 120 tiles and lost 15, which rounds to 13%.
//
//     Painter  Motif         Target  Accepted  Faults  Kiln  Waiting
//     Elif     Çintemani     12      13        5       2     0        finished
//     Elif     Lale border   48      24        8       8     12
//     Elif     Karanfil      20      0         0       0     0
//     Can      Seljuk star   40      30        25      5     30       overdue
pub fn busy_workshop() -> Workshop {
  (master, (elif, _), (can, _)) = (signed_in("admin"), invited("Elif"), invited("Can"))
  pearls = assign(master, elif, Terms { pattern: :three_pearls, motif: "Çintemani", target: 12 })
  stars =
    assign(master, can, Terms { pattern: :star, motif: "Seljuk star", target: 40, due: march(4) })
  tulips = assign(master, elif, Terms {
    pattern: :tulip,
    motif: "Lale border",
    target: 48,
    due: march(26),
    instructions: "For the fountain wall. Lay the red on thickly, so that it stands proud of the glaze.",
  })

  _ = assign(master, elif, Terms { pattern: :carnation, motif: "Karanfil", target: 20 })
  _ = (paint(elif, pearls, 20, 1), paint(elif, tulips, 16, 1), paint(can, stars, 60, 1))
  wait(24h)
  sort(master, pearls, 1, Verdict { accepted: 13, faults: 5, kiln_losses: 2 })
  sort(master, stars, 1, Verdict { accepted: 30, faults: 25, kiln_losses: 5 })
  sort(master, tulips, 1, Verdict {
    accepted: 9,
    faults: 6,
    kiln_losses: 1,
    remark: "The red is too thin on the petals.",
  })

  _ = paint(elif, tulips, 24, 2)
  wait(48h)
  sort(master, tulips, 2, Verdict {
    accepted: 15,
    faults: 2,
    kiln_losses: 7,
    remark: "Much better. The top shelf cooled too fast.",
  })

  _ = paint(can, stars, 30, 3)
  wait(24h)
  _ = paint(elif, tulips, 12, 5, note: "On the second rack")
  Workshop { master, elif, can, tulips }
}

fn assign(master: TestClient, apprentice: TestClient, terms: Terms) -> Text {
  master.send(Server.sets.assign(id_of(apprentice), terms))
}

fn paint(painter: TestClient, set_id: Str, tiles: Int, day: Int, note: Str = "") -> Int {
  painter.send(Server.batches.log(set_id, Painting { tiles, day: march(day), note }))
}

fn sort(master: TestClient, set_id: Str, number: Int, verdict: Verdict) {
  master.send(Server.sorting.sort(look_at(master, set_id, number), verdict))
}
