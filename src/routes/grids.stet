// An analyst lays out a grid. It never changes afterward, since its winds are kept square by
// square.
import error
import json { Json }
import sql { Row }
import server/db { Page, Tx }
import server/http { Created, SignedIn, Staff }
import server/owned
import server/row_ids { Id }
import server/verbs { Verbs }
import /src/access { Grids }
import /src/model/grid { Grid }
import ./inputs { Name }

pub fn add_routes(edit router: http.Router<Text>) {
  router.change("POST /grids", add_grid)
  router.read("GET /grids", list_grids)
}

data NewGrid is Json { name: Name, layout: Grid }
data SavedGrid is Json, Row { id: Id<Grids>, name: Text, layout: Grid }

fn add_grid(analyst: Staff<Text>, edit tx: Tx, new: NewGrid) -> Created<SavedGrid> {
  layout = new.layout
  saved = tx.execute_one<SavedGrid>("""
    insert into {access.grids_for_analyst(analyst)}
      (name, south, west, square_degrees, row_count, column_count)
    values ({new.name}, {layout.south}, {layout.west}, {layout.square_degrees},
      {layout.row_count}, {layout.column_count})
    on conflict (name) do nothing returning *
    """)

  Created(saved else fail error.conflict("a grid already has that name", code: "name_taken"))
}

fn list_grids(_: SignedIn<Text>, paging: owned.Wanted<100>) -> Page<SavedGrid> {
  db.page<SavedGrid>(access.grids(), "id", paging.page())
}

pub fn layout_of(edit tx: Tx, id: Int) -> Grid {
  saved = tx.find<SavedGrid>(access.grids(), id) else fail error.not_found("there's no such grid")
  saved.layout
}
