// corrections.tests and replacements.tests have the other two routes.
import server/scenarios
import ./scene { log_in, sign_up, with_server }

with scenarios

test "only an instructor withdraws a joint" {
  with_server(() => {
    head = log_in("head")
    joint = head.add_joint()
    expect sign_up("ann").withdraw(joint).status() == 403
    expect head.withdraw(joint).status() == 204
    expect head.status_of(joint) == "withdrawn"
  })
}
