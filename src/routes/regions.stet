// An analyst names the regions of a grid. Only a region's squares are kept, and not its outline.
import error
import json { Json }
import sql { Row }
import server/db { Page, Tx }
import server/http { Created, SignedIn, Staff }
import server/owned
import server/row
import server/row_ids { Id }
import server/verbs { Verbs }
import /src/access { Regions }
import /src/model/grid { Index, Square }
import /src/model/outline { Outline }
import /src/model/territory { Region, Territory }
import ./grids
import ./inputs { Name, SentPlace }

pub fn add_routes(edit router: http.Router<Text>) {
  // A thousand places with all of their digits don't fit in the usual 64 KiB.
  router.with(http.Options { max_body: 1 << 20 }, group => {
    group.change("POST /grids/:id/regions", add_region)
  })

  router.query("GET /grids/:id/regions", list_regions)
  router.change("DELETE /regions/:id", remove_region)
}

const max_per_grid = 100

type Places = List<SentPlace> where 3 <= it.size <= 1000, "must have 3 to 1,000 places"
data NewRegion is Json { name: Name, outline: Places }

data SavedRegion is Row { id: Id<Regions>, name: Text }
data SavedSquare is Row { square_row: Index, square_column: Index }

fn add_region(analyst: Staff<Text>, edit tx: Tx, id: Int, new: NewRegion) -> Created<Region> {
  places = List.filled_by(new.outline.size, i => new.outline[i].checked("outline[{i}]"))
  squares = Outline { places }.squares_on(grids.layout_of(edit tx, id))
  if squares.is_empty() {
    fail error.with_field(error.bad_request("must enclose the center of a square"), "outline")
  }

  count = row.required(tx.one<Int>("select count(*) from {access.regions()} where grid_id = {id}"))
  if count >= max_per_grid {
    fail error.conflict("a grid can have {max_per_grid} regions", code: "over_quota")
  }

  saved = tx.execute_one<SavedRegion>("""
    insert into {access.regions_for_analyst(analyst)} (grid_id, name) values ({id}, {new.name})
    on conflict (grid_id, name) do nothing returning *
    """)
    else fail error.conflict("a region of that grid already has that name", code: "name_taken")

  (rows, columns) = (squares.map(square => square.row), squares.map(square => square.column))
  added = tx.execute_and_count("""
    insert into {access.region_squares_for_analyst(analyst)}
      (grid_id, region_id, square_row, square_column)
    select {id}, {saved.id}, square_row, square_column
    from unnest({rows}::integer[], {columns}::integer[]) as wanted (square_row, square_column)
    on conflict (grid_id, square_row, square_column) do nothing
    """)

  if added < squares.size {
    fail error.conflict("another region has one of those squares", code: "square_taken")
  }

  Created(Region { id: saved.id, name: saved.name, squares })
}

fn list_regions(
  _: SignedIn<Text>,
  edit tx: Tx,
  id: Int,
  paging: owned.Wanted<100>,
) -> Page<Region> {
  _ = grids.layout_of(edit tx, id)
  page = tx.page<SavedRegion>(access.regions().where("grid_id = {id}"), "id", paging.page())
  Page { items: with_squares(edit tx, page.items), next: page.next }
}

fn remove_region(analyst: Staff<Text>, edit tx: Tx, id: Int) {
  tx.must_change("delete from {access.regions_for_analyst(analyst)} where id = {id}")
}

pub fn load(edit tx: Tx, grid_id: Int) -> Territory {
  saved =
    tx.all<SavedRegion>("select * from {access.regions()} where grid_id = {grid_id} order by id")
  Territory(with_squares(edit tx, saved))
}

fn with_squares(edit tx: Tx, saved: [SavedRegion]) -> List<Region> {
  saved.map(region => {
    squares = tx.all<SavedSquare>("""
      select square_row, square_column from {access.region_squares()}
      where region_id = {region.id} order by 1, 2
      """)

    Region {
      id: region.id,
      name: region.name,
      squares: squares.map(each => Square { row: each.square_row, column: each.square_column }),
    }
  })
}
