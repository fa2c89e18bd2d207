// Refuses a query name that its route doesn't take. The server library would ignore it, and so
// answer another question than the one that was meant.
import error
import format
import url
import server/http
import server/owned
import ./comparisons
import ./inputs
import ./readings
import ./traces
import ./winds

// Every request but a health check comes through this, before its handler.
pub data Strict {}

pub Strict is http.Order<Text> {
  fn answer(self, edit arrived: http.Arrived<Text>, steps: http.OrderSteps<Text>) -> http.Response {
    arrived.require_path()
    route = arrived.require_route()
    method = if route.method == "HEAD" { "GET" } else { route.method }
    taken = names_taken_by("{method} {arrived.pattern(route)}")
    if first_stray(arrived.request().target(), taken) is some(name) {
      arrived.require_caller()
      fail error.with_field(error.bad_request("isn't a query name that this route takes"), name)
    }

    arrived.run(steps, route)
  }
}

fn first_stray(target: Str, taken: [Str]) -> Text? {
  (_, query) = target.cut('?')
  url.parse_query(try query).map(param => param.name).first_where(name => not taken.has(name))
}

// The names come from the records that each handler reads. A route that isn't here takes none.
fn names_taken_by(route: Str) -> List<Str> {
  match route {
    "GET /grids" | "GET /grids/:id/regions" | "GET /monitors" => names<Paging>
    "GET /monitors/:id/readings" | "GET /smoke-reports" => names<inputs.Period> + names<Paging>
    "DELETE /monitors/:id/readings" => names<readings.Stretch>
    "GET /grids/:id/links" => names<winds.LinksQuery>
    "GET /trace" => names<traces.TraceQuery>
    "GET /comparison" => names<comparisons.Question>
    else => []
  }
}

// Its names are the same for any size of page.
type Paging = owned.Wanted<100>

const names<T: http.Query>: List<Str> = format.names_of<T, http.InQuery>()
