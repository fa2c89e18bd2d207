// Adding, listing and removing monitors.
import keys
import sql
import tasks
import server/scenarios { anonymous }
import /src/main { with_server }
import ./helpers/scene { add_account, add_monitor, admin }

with scenarios
with Keys, keys.KeyChecks = scene.test_keys()

test "everyone sees a monitor, and only its volunteer or an analyst removes it" {
  with_server(() => {
    (ann, bo) = (add_account("ann", "volunteer"), add_account("bo", "volunteer"))
    cy = add_account("cy", "campaigner")
    expect add_monitor(cy).status() == 403
    expect add_monitor(ann).int_at("id") == 1 and add_monitor(ann).int_at("id") == 2
    expect cy.get("/monitors").json_at("items.0.place")
      == `{"latitude":28.646834,"longitude":77.125000}`
    expect anonymous().get("/monitors").status() == 401

    expect bo.delete("/monitors/1").status() == 403 and bo.delete("/monitors/9").status() == 404
    expect ann.delete("/monitors/1").status() == 204
      and admin().delete("/monitors/2").status() == 204
    expect cy.get("/monitors").int_at("items.size") == 0
  })
}

test "a monitor has to be on the globe" {
  with_server(() => {
    expect add_monitor(admin(), (91.0, 77.0)).text_at("field") == "place"
  })
}

test "two requests at once can't both take an account's last monitor" {
  rows: Sql = """
    insert into monitor (added_by, name, latitude, longitude)
    select 1, 'old', 28, 77 from generate_series(1, 999)
    """

  with_server(inserts: [rows], () => {
    statuses = tasks.map_index(2, _ => add_monitor(admin()).status())
    expect statuses.sorted() == [201, 409]
  })
}
