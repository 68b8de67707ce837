// README.md's table of who may use each route, tried as every role.
import keys
import server/scenarios { TestClient, anonymous }
import ./access { Role }
import ./scene { FoodBank, add_staff, admin, fake_keys, lot_body, pantry_body, with_server }

with scenarios
with Keys, keys.KeyChecks = fake_keys()

data Job { method: Text, path: Text, body: Text = "", roles: List<Role> }

const everyone: List<Role> = [:manager, :warehouse, :coordinator, :admin]
const staff: List<Role> = [:warehouse, :coordinator, :admin]

// In this order, each works for the roles that it lists. Account 5 is a spare.
fn jobs() -> List<Job> {
  [
    Job("GET /me", everyone),
    Job("GET /accounts", [:admin]),
    Job("POST /accounts", [:admin], `{"name":"a","role":"warehouse"}`),
    Job("POST /accounts/5/token", [:admin]),
    Job("DELETE /accounts/5/token", [:admin]),
    Job("GET /pantries", everyone),
    Job("GET /pantries/1", everyone),
    Job("POST /pantries", [:coordinator], pantry_body("South")),
    Job("PUT /pantries/1", [:coordinator], pantry_body("Northside")),
    Job("GET /pantries/1/share", everyone),
    Job("PUT /pantries/1/share", [:coordinator], `{"weekly_grams":8000}`),
    Job("GET /lots", everyone),
    Job("GET /lots/1", everyone),
    Job("POST /lots", [:warehouse], lot_body("Rice", 5, 1000)),
    Job("GET /claims", everyone),
    Job("GET /claims/1", everyone),
    Job("POST /claims", [:manager], `{"lot_id":1,"cases":1}`),
    Job("GET /claims/1/pickups", everyone),
    Job("POST /claims/1/pickups", [:warehouse], `{"cases":1}`),
    Job("POST /claims/1/cancel", everyone),
    Job("GET /lots/1/recipients", staff),
    Job("POST /lots/1/recall", staff, `{"reason":"Glass"}`),
  ]
}

fn Job.new(route: Str, roles: List<Role>, body: Str = "") -> Job {
  (method, path) = route.cut(' ')
  Job { method, path: path else panic("a route has a path"), body, roles }
}

fn Job.status_for(self, client: TestClient) -> Int { client.call(@method, @path, @body).status() }

test "each role can do its own job, and no other" {
  role = each(Role.all)
  with_server(() => {
    bank = FoodBank()
    north = bank.add_pantry("North", share: 9000)
    _ = add_staff("spare", "warehouse")
    _ = north.reserve(bank.add_lot(5), 2)
    client = match role {
      :manager => north.manager
      :warehouse => bank.warehouse
      :coordinator => bank.coordinator
      :admin => admin()
    }

    for job in jobs() {
      expect job.status_for(anonymous()) == 401
      if job.roles.has(role) {
        expect job.status_for(client) is 200 | 201 | 204
      } else {
        expect job.status_for(client) == 403
      }
    }
  })
}
