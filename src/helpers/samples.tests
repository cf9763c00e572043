// Workshops in the middle of their work, for page tests and screenshots.
import server/scenarios { TestClient, wait }
import ../../share/batch { Verdict }
import ../../share/terms { Terms }
import ./accounts { invited, joined, signed_in }
import ./work { assign_set, assign_terms, log_batch, march, sort_batch }

pub data Workshop { master: TestClient, elif: TestClient, can: TestClient, tulips: Text }

// It's March 5 when this returns. The kiln has fired 120 tiles and lost 15, which rounds to 13%.
//
//     Painter  Motif         Target  Accepted  Faults  Kiln  Waiting
//     Elif     Çintemani     12      13        5       2     0        finished
//     Elif     Lale border   48      24        8       8     12
//     Elif     Karanfil      20      0         0       0     0
//     Can      Seljuk star   40      30        25      5     30       overdue
pub fn busy_workshop() -> Workshop {
  (master, (elif, _), (can, _)) = (signed_in("admin"), invited("Elif"), invited("Can"))
  pearls =
    assign_terms(master, elif, Terms { pattern: :three_pearls, motif: "Çintemani", target: 12 })
  stars = assign_terms(master, can, Terms {
    pattern: :star,
    motif: "Seljuk star",
    target: 40,
    due: march(4),
  })

  tulips = assign_terms(master, elif, Terms {
    pattern: :tulip,
    motif: "Lale border",
    target: 48,
    due: march(26),
    instructions: "For the fountain wall. Lay the red on thickly, so that it stands proud of the glaze.",
  })

  _ = assign_terms(master, elif, Terms { pattern: :carnation, motif: "Karanfil", target: 20 })
  _ = (log_batch(elif, pearls, 20), log_batch(elif, tulips, 16), log_batch(can, stars, 60))
  wait(24h)
  sort_batch(master, pearls, 1, Verdict { accepted: 13, faults: 5, kiln_losses: 2 })
  sort_batch(master, stars, 1, Verdict { accepted: 30, faults: 25, kiln_losses: 5 })
  sort_batch(master, tulips, 1, Verdict {
    accepted: 9,
    faults: 6,
    kiln_losses: 1,
    remark: "The red is too thin on the petals.",
  })

  _ = log_batch(elif, tulips, 24, day: 2)
  wait(48h)
  sort_batch(master, tulips, 2, Verdict {
    accepted: 15,
    faults: 2,
    kiln_losses: 7,
    remark: "Much better. The top shelf cooled too fast.",
  })

  _ = log_batch(can, stars, 30, day: 3)
  wait(24h)
  _ = log_batch(elif, tulips, 12, day: 5, note: "On the second rack")
  Workshop { master, elif, can, tulips }
}

pub data Pair { master: TestClient, elif: TestClient, can: TestClient, hers: Text, his: Text }

// It's March 5. Elif has 30 tiles waiting for a set of 48, and Can has 12 for a set of 20.
pub fn two_painters() -> Pair {
  (master, elif, can) = (signed_in("admin"), joined("Elif"), joined("Can"))
  (hers, his) = (assign_set(master, elif, 48), assign_set(master, can, 20))
  wait(96h)
  _ = log_batch(elif, hers, 30, day: 4, note: "Second rack")
  _ = log_batch(can, his, 12)
  Pair { master, elif, can, hers, his }
}
