// The route that shows what a claim would get.
import json { Json }
import time { Date }
import server/http { Request, SignedIn }
import server/verbs { Verbs }
import ./layouts { PlacementView }
import ./urgency
import /src/ganging { Terms }
import /src/left_out { LeftOut }
import /src/offering
import /src/state { database }
import /src/vinyl { Extent }

const most_left_out = 200

pub fn add_routes(edit router: http.Router<Text>) {
  // The compiler checks that a route which doesn't write saves nothing.
  claim before http.Router.adds(_, route, _) { not route.writes }

  router.read("GET /rolls/:id/preview", show)
}

data Asked is http.Query {
  urgent_through: Date? = none,
  max_length_mm: Extent? = none,
  urgent_only: Bool = false,
}

data PreviewView is Json {
  roll: Text,
  length_mm: Int,
  placements: List<PlacementView>,
  code: Text?,
  left_out: List<LeftOut>,
  left_out_count: Int,
}

fn show(_: SignedIn<Text>, request: Request, id: Str, asked: Asked) -> PreviewView {
  terms = Terms {
    urgent_through: urgency.last_date(asked.urgent_through, Clock.now()),
    max_length: asked.max_length_mm,
  }

  database.read(request, state => {
    offer = offering.offer(state, id, terms, asked.urgent_only)
    waiting = left_out.signs(state, offer, terms)
    PreviewView {
      roll: id,
      length_mm: offer.length,
      placements: offer.placements.map(placed => layouts.placement_view(state, placed)),
      code: offering.code_of(state, id, offer.placements),
      left_out: waiting.first_items(most_left_out),
      left_out_count: waiting.size,
    }
  })
}
