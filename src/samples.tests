// Feeds for the tests to share.
import ./cooperative { Feed }

pub type Kind = pig | dairy | broiler | medicated

// Dairy may follow neither broiler nor medicated feed, and those two may not follow each other.
pub fn Kind.feed(self) -> Feed {
  match self {
    :pig => Feed { name: "pig", kg_per_m3: 500, never_after: [] }
    :dairy => Feed { name: "dairy", kg_per_m3: 650, never_after: ["broiler", "medicated"] }
    :broiler => Feed { name: "broiler", kg_per_m3: 613, never_after: ["medicated"] }
    :medicated => Feed { name: "medicated", kg_per_m3: 500, never_after: ["broiler"] }
  }
}
