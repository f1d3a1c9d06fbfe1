// The routes that show which color to cut next, and which roll to load for it.
import json { Json }
import time { Date }
import server/http { Request, SignedIn }
import server/verbs { Verbs }
import ./paging { PageSize }
import ./urgency
import /src/board { Tally }
import /src/roll_choice { Ranking }
import /src/state { database }
import /src/vinyl { Extent, Name }

pub fn add_routes(edit router: http.Router<Text>) {
  // The compiler checks that a route which doesn't write saves nothing.
  claim before http.Router.adds(_, route, _) { not route.writes }

  router.read("GET /board", list_colors)
  router.read("GET /board/rolls", list_rolls)
}

data Wanted is http.Query { urgent_through: Date? = none, from: Text = "", limit: PageSize = 50 }
data ColorList is Json { colors: List<Tally>, next: Text? }

fn list_colors(_: SignedIn<Text>, request: Request, wanted: Wanted) -> ColorList {
  through = urgency.last_date(wanted.urgent_through, Clock.now())
  database.read(request, state => {
    colors = board.colors(state)
    page = colors.all().page(wanted.from, wanted.limit, ((due, color), jobs) => {
      some(board.tally(state, color, due, jobs, through))
    })

    ColorList { colors: page.items, next: page.next }
  })
}

data Asked is http.Query {
  color: Name,
  urgent_through: Date? = none,
  max_length_mm: Extent? = none,
}

fn list_rolls(_: SignedIn<Text>, request: Request, asked: Asked) -> Ranking {
  color = vinyl.color_named(asked.color)
  through = urgency.last_date(asked.urgent_through, Clock.now())
  database.read(request, state => roll_choice.rank(state, color, through, asked.max_length_mm))
}
